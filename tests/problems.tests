// Reads the problems of sheets whose counts are faulty or repeated, as another program would.
import traptally { Survey }
import ./helpers { Beetles, held_back_in_words, written_sheet }

test "a count that fits doesn't hide an earlier one that's over its maximum" {
  var survey = Survey.of<Beetles>()
  slip = written_sheet([("carabus", 488), ("nebria", 25), ("carabus", 2)], "week 18")
  expect survey.submit(slip) == :held_back and survey.samples.is_empty()
  expect held_back_in_words(survey)
    == [(0, ["carabus is written more than once", "carabus is 488, over its maximum of 99"])]
  expect survey.held_back[0].sheet.counts == [("carabus", 488), ("nebria", 25), ("carabus", 2)]
}

test "a species that's written twice is held back, even if its counts fit or are equal" {
  var survey = Survey.of<Beetles>()
  expect survey.submit(written_sheet([("carabus", 5), ("nebria", 1), ("carabus", 5)], "week 18"))
    == :held_back
  expect survey.submit(written_sheet([("carabus", 61), ("nebria", 30), ("carabus", 1)], "week 19"))
    == :held_back

  expect survey.samples.is_empty()
  expect held_back_in_words(survey)
    == [(0, ["carabus is written more than once"]), (1, ["carabus is written more than once"])]
}

test "a sheet with repeats has each problem listed once, in the protocol's order" {
  var survey = Survey.of<Beetles>()
  slip = written_sheet(
    [("zz", 1), ("nebria", 100), ("zz", 2), ("nebria", -1), ("nebria", 100)],
    "week 18",
  )
  expect survey.submit(slip) == :held_back
  expect survey.held_back[0].problems.map(problem => "{problem}") == [
    "carabus is blank",
    "nebria is written more than once",
    "nebria is 100, over its maximum of 99",
    "nebria is -1, under its minimum of 0",
    "zz isn't a field of this protocol",
  ]
}

// There are few names and counts, so that they often repeat. The last two names aren't fields.
pub type Name = carabus | nebria | cychrus | zz | yy

pub table Count | value: Int {
  negative      | -1
  zero          | 0
  few           | 7
  full          | 99
  over          | 100
  far           | 488
}

// A slow model of the problems that a sheet's counts have, in the order that they're listed.
pub fn expected_problems(copied: [(Name, Count)]) -> List<Text> {
  var lines = List<Text>()
  for field in [Name.carabus, :nebria, :cychrus] {
    counts = copied.filter(((name, _)) => name == field).map(((_, count)) => count.value)
    if counts.is_empty() and field != :cychrus { lines.push("{field} is blank") }
    if counts.size > 1 { lines.push("{field} is written more than once") }
    for count in counts {
      if count > 99 {
        lines.push_unique("{field} is {count}, over its maximum of 99")
      }

      if count < 0 {
        lines.push_unique("{field} is {count}, under its minimum of 0")
      }
    }
  }

  for (name, _) in copied {
    if name is :zz | :yy { lines.push_unique("{name} isn't a field of this protocol") }
  }

  lines
}

test "no count is lost, whatever is copied" (drawn: List<(Name, Count)>, is_filled_in: Bool) {
  // Few sheets would be sound without a start that fills in the boxes.
  var copied = List<(Name, Count)>()
  if is_filled_in { copied = [(:nebria, :few), (:carabus, :full)] }
  copied.extend(drawn)

  var survey = Survey.of<Beetles>()
  counts = copied.map(((name, count)) => (Text(name.name), count.value))
  outcome = survey.submit(written_sheet(counts, "week 18"))
  if survey.sample("fen", "spring") is some(sample) {
    expect outcome == :aggregated and survey.held_back.is_empty()
    expect sample.individuals() == counts.sum(((_, count)) => count)
    for (name, count) in counts { expect sample.total_of(name) == count }
    expect expected_problems(copied) == []
  } else {
    expect outcome == :held_back and expected_problems(copied) != []
    expect held_back_in_words(survey) == [(0, expected_problems(copied))]
  }
}
