// Submits one sheet with a million counts, which would take hours if each were compared with all
// those before it.
import traptally { Survey, Transcript }

data Pitfall { carabus: u8 }

fn main() {
  var counts = List<(Text, Int)>()
  for line in 0..500_000 {
    counts.push(("carabus", 256 + line / 2))
    counts.push(("unknown {line / 2}", 1))
  }

  var survey = Survey.of<Pitfall>()
  _ = survey.submit(Transcript { label: "week 18", site: "fen", season: "spring", counts })
  [held] = survey.held_back else panic("the sheet wasn't held back")
  if held.sheet.counts != counts { panic("the sheet's counts weren't kept") }

  // There's the repeat, and then one problem for each different count and each unknown name.
  if held.problems.size != 1 + 250_000 + 250_000 { panic("the problems are wrong") }
}
