// Submits species and sheets that were copied twice, in the way that README.md shows.
import traptally { Survey, Transcript }
import ./helpers { OneVastBox, Word, held_back_in_words, sheet, written_sheet }

type TwoDigits = Int where 0 <= it <= 99

data Pitfall { carabus: TwoDigits, nebria: TwoDigits, cychrus: TwoDigits = 0 }

test "a count that fits doesn't hide an earlier one that's over its maximum" {
  var survey = Survey.of<Pitfall>()
  slip = written_sheet([("carabus", 488), ("nebria", 25), ("carabus", 2)], "week 18")
  expect survey.submit(slip) == :held_back and survey.samples.is_empty()
  expect held_back_in_words(survey)
    == [(0, ["carabus is written more than once", "carabus is 488, over its maximum of 99"])]
  expect survey.held_back[0].sheet.counts == [("carabus", 488), ("nebria", 25), ("carabus", 2)]
}

test "a species that's written twice is held back, even if its counts fit or are equal" {
  var survey = Survey.of<Pitfall>()
  expect survey.submit(written_sheet([("carabus", 5), ("nebria", 1), ("carabus", 5)], "week 18"))
    == :held_back
  expect survey.submit(written_sheet([("carabus", 61), ("nebria", 30), ("carabus", 1)], "week 19"))
    == :held_back

  expect survey.samples.is_empty()
  expect held_back_in_words(survey)
    == [(0, ["carabus is written more than once"]), (1, ["carabus is written more than once"])]
}

test "a sheet with repeats has each problem listed once, in the protocol's order" {
  var survey = Survey.of<Pitfall>()
  slip = written_sheet(
    [("zz", 1), ("nebria", 100), ("zz", 2), ("nebria", -1), ("nebria", 100)],
    "week 18",
  )
  expect survey.submit(slip) == :held_back
  expect survey.held_back[0].problems.map(problem => "{problem}") == [
    "carabus is blank",
    "nebria is written more than once",
    "nebria is 100, over its maximum of 99",
    "nebria is -1, under its minimum of 0",
    "zz isn't a field of this protocol",
  ]
}

// There are few names and counts, so that they often repeat. The last two names aren't fields.
type Name = carabus | nebria | cychrus | zz | yy

table Count | value: Int {
  negative  | -1
  zero      | 0
  few       | 7
  full      | 99
  over      | 100
  far       | 488
}

// A slow model of the problems that a sheet's counts have, in the order that they're listed.
fn expected_problems(copied: [(Name, Count)]) -> List<Text> {
  var lines = List<Text>()
  for field in [Name.carabus, :nebria, :cychrus] {
    counts = copied.filter(((name, _)) => name == field).map(((_, count)) => count.value)
    if counts.is_empty() and field != :cychrus { lines.push("{field} is blank") }
    if counts.size > 1 { lines.push("{field} is written more than once") }
    for count in counts {
      if count > 99 {
        lines.push_unique("{field} is {count}, over its maximum of 99")
      }

      if count < 0 {
        lines.push_unique("{field} is {count}, under its minimum of 0")
      }
    }
  }

  for (name, _) in copied {
    if name is :zz | :yy { lines.push_unique("{name} isn't a field of this protocol") }
  }

  lines
}

test "no count is lost, whatever is copied" (drawn: List<(Name, Count)>, is_filled_in: Bool) {
  // Few sheets would be sound without a start that fills in the boxes.
  var copied = List<(Name, Count)>()
  if is_filled_in { copied = [(:nebria, :few), (:carabus, :full)] }
  copied.extend(drawn)

  var survey = Survey.of<Pitfall>()
  counts = copied.map(((name, count)) => (Text(name.name), count.value))
  outcome = survey.submit(written_sheet(counts, "week 18"))
  if survey.sample("fen", "spring") is some(sample) {
    expect outcome == :aggregated and survey.held_back.is_empty()
    expect sample.individuals() == counts.sum(((_, count)) => count)
    for (name, count) in counts { expect sample.total_of(name) == count }
    expect expected_problems(copied) == []
  } else {
    expect outcome == :held_back and expected_problems(copied) != []
    expect held_back_in_words(survey) == [(0, expected_problems(copied))]
  }
}

test "a sheet that's entered twice counts once" {
  var survey = Survey.of<Pitfall>()
  week_19 = written_sheet([("carabus", 3), ("nebria", 9), ("cychrus", 2)], "week 19")
  expect survey.submit(written_sheet([("carabus", 40), ("nebria", 1)], "week 18")) == :aggregated
  expect survey.submit(week_19) == :aggregated
  expect survey.submit(week_19) == :held_back
  expect held_back_in_words(survey) == [(2, ["it repeats sheet 1"])]

  fen = survey.sample("fen", "spring") else panic("two sheets were accepted")
  expect fen.sheets == [0, 1] and fen.totals == [43, 10, 2]
  expect fen.expected_species(10) == 2.224262
}

test "a held-back sheet doesn't use up its label, and a repeat is listed after other problems" {
  var survey = Survey.of<Pitfall>()
  for carabus in [488, 48, 100] {
    _ = survey.submit(written_sheet([("nebria", 25), ("carabus", carabus)], "week 19"))
  }

  fen = survey.sample("fen", "spring") else panic("the corrected copy was accepted")
  expect fen.sheets == [1] and fen.totals == [48, 25, 0]
  expect held_back_in_words(survey) == [
    (0, ["carabus is 488, over its maximum of 99"]),
    (2, ["carabus is 100, over its maximum of 99", "it repeats sheet 1"]),
  ]
}

test "labels are compared exactly, within a site and season, and may be empty" {
  var survey = Survey.of<Pitfall>()
  headings = [
    ("week 18", "fen", "spring"),
    ("week 18", "wood", "spring"),
    ("week 18", "fen", "summer"),
    ("Week 18", "fen", "spring"),
    ("", "fen", "spring"),
    ("", "fen", "spring"),
  ]
  for (label, site, season) in headings {
    _ = survey.submit(Transcript { label, site, season, counts: [("carabus", 1), ("nebria", 1)] })
  }

  expect held_back_in_words(survey) == [(5, ["it repeats sheet 4"])]
  expect survey.sample("fen", "spring")?.totals == [3, 3, 0]
}

test "the limit on individuals isn't listed for a repeat, and doesn't use up a label" {
  var survey = Survey.of<OneVastBox>()
  expect survey.submit(sheet("fen", "spring", [1_000_000_000_000], "a")) == :aggregated
  expect survey.submit(sheet("fen", "spring", [1], "a")) == :held_back
  expect survey.submit(sheet("fen", "spring", [1], "b")) == :held_back
  expect survey.submit(sheet("fen", "spring", [0], "b")) == :aggregated
  expect held_back_in_words(survey) == [
    (1, ["it repeats sheet 0"]),
    (2, ["its site and season would have over 1000000000000 individuals"]),
  ]
}

data Entry { site: Word, season: Word, label: Word, carabus: Count }

test "each paper sheet is counted once, from its first sound copy" (entries: List<Entry>) {
  var survey = Survey.of<Pitfall>()
  var counted = List<(Int, Entry)>(), held = List<(Int, List<Text>)>()

  // The second pass makes sure that there are repeats.
  for number, entry in entries + entries {
    var problems = expected_problems([(:carabus, entry.carabus), (:nebria, :few)])
    for (earlier, other) in counted {
      if (other.site, other.season, other.label) == (entry.site, entry.season, entry.label) {
        problems.push("it repeats sheet {earlier}")
      }
    }

    outcome = survey.submit(Transcript {
      label: entry.label.text,
      site: entry.site.text,
      season: entry.season.text,
      counts: [("carabus", entry.carabus.value), ("nebria", 7)],
    })

    expect (outcome == :aggregated) == problems.is_empty()
    if problems.is_empty() { counted.push((number, entry)) } else { held.push((number, problems)) }
  }

  expect held_back_in_words(survey) == held
  expect survey.samples.values().sum(sample => sample.sheets.size) == counted.size
  for (site, season), sample in survey.samples {
    here = counted.filter(((_, entry)) => entry.site.text == site and entry.season.text == season)
    expect sample.sheets == here.map(((number, _)) => number)
    expect sample.totals == [here.sum(((_, entry)) => entry.carabus.value), 7 * here.size, 0]
  }
}
