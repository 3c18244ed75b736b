// Runs a million sheets through the package, and checks their curve of over three million points.
import traptally { Survey, Transcript }

type Count = Int where 0 <= it <= 99

data Pitfall { common: Count, scarce: Count, single: Count, absent: Count = 0 }

fn main() {
  var survey = Survey.of<Pitfall>()
  for number in 0..1_000_000 {
    counts: List<(Text, Int)> = [
      ("common", if number % 10 == 9 { 100 } else { 4 }),
      ("scarce", if number % 1000 == 0 { 1 } else { 0 }),
      ("single", if number == 0 { 1 } else { 0 }),
    ]

    _ = survey.submit(Transcript { label: "{number}", site: "fen", season: "spring", counts })
  }

  // Each of these repeats an aggregated sheet, so it has to find that one among all the others.
  for number in 0..1_000_000 by 10 {
    counts: List<(Text, Int)> = [("common", 1), ("scarce", 1), ("single", 1)]
    _ = survey.submit(Transcript { label: "{number}", site: "fen", season: "spring", counts })
    if survey.held_back.last()?.problems != [:repeated_sheet(number)] {
      panic("a repeat wasn't listed")
    }
  }

  fen = survey.sample("fen", "spring") else panic("most sheets were accepted")
  if survey.held_back.size != 200_000 or fen.totals != [3_600_000, 1000, 1, 0] {
    panic("the totals are wrong")
  }

  curve = fen.curve()
  if curve.size != 3_601_002 or not curve.is_sorted() or curve[1] != 1 or curve.last() != 3 {
    panic("the curve has the wrong shape")
  }

  // Half of the catch all but surely has the first two species, and has the third half the time.
  if curve[1_800_500] != 2.5 { panic("the middle of the curve is wrong") }
}
