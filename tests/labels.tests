// Submits sheets that share a label, as another program would.
import traptally { Survey, Transcript }
import ./helpers { Beetles, OneVastBox, Word, held_back_in_words, sheet, written_sheet }
import ./problems { Count, expected_problems }

test "a sheet that's entered twice counts once" {
  var survey = Survey.of<Beetles>()
  week_19 = written_sheet([("carabus", 3), ("nebria", 9), ("cychrus", 2)], "week 19")
  expect survey.submit(written_sheet([("carabus", 40), ("nebria", 1)], "week 18")) == :aggregated
  expect survey.submit(week_19) == :aggregated
  expect survey.submit(week_19) == :held_back
  expect held_back_in_words(survey) == [(2, ["it repeats sheet 1"])]

  fen = survey.sample("fen", "spring") else panic("two sheets were accepted")
  expect fen.sheets == [0, 1] and fen.totals == [43, 10, 2]
  expect fen.expected_species(10) == 2.224262
}

test "a held-back sheet doesn't use up its label, and a repeat is listed after other problems" {
  var survey = Survey.of<Beetles>()
  for carabus in [488, 48, 100] {
    _ = survey.submit(written_sheet([("nebria", 25), ("carabus", carabus)], "week 19"))
  }

  fen = survey.sample("fen", "spring") else panic("the corrected copy was accepted")
  expect fen.sheets == [1] and fen.totals == [48, 25, 0]
  expect held_back_in_words(survey) == [
    (0, ["carabus is 488, over its maximum of 99"]),
    (2, ["carabus is 100, over its maximum of 99", "it repeats sheet 1"]),
  ]
}

test "labels are compared exactly, within a site and season, and may be empty" {
  var survey = Survey.of<Beetles>()
  headings = [
    ("week 18", "fen", "spring"),
    ("week 18", "wood", "spring"),
    ("week 18", "fen", "summer"),
    ("Week 18", "fen", "spring"),
    ("", "fen", "spring"),
    ("", "fen", "spring"),
  ]
  for (label, site, season) in headings {
    _ = survey.submit(Transcript { label, site, season, counts: [("carabus", 1), ("nebria", 1)] })
  }

  expect held_back_in_words(survey) == [(5, ["it repeats sheet 4"])]
  expect survey.sample("fen", "spring")?.totals == [3, 3, 0]
}

test "the limit on individuals isn't listed for a repeat, and doesn't use up a label" {
  var survey = Survey.of<OneVastBox>()
  expect survey.submit(sheet("fen", "spring", [1_000_000_000_000], "a")) == :aggregated
  expect survey.submit(sheet("fen", "spring", [1], "a")) == :held_back
  expect survey.submit(sheet("fen", "spring", [1], "b")) == :held_back
  expect survey.submit(sheet("fen", "spring", [0], "b")) == :aggregated
  expect held_back_in_words(survey) == [
    (1, ["it repeats sheet 0"]),
    (2, ["its site and season would have over 1000000000000 individuals"]),
  ]
}

data Entry { site: Word, season: Word, label: Word, carabus: Count }

test "each paper sheet is counted once, from its first sound copy" (entries: List<Entry>) {
  var survey = Survey.of<Beetles>()
  var counted = List<(Int, Entry)>(), held = List<(Int, List<Text>)>()

  // The second pass makes sure that there are repeats.
  for number, entry in entries + entries {
    var problems = expected_problems([(:carabus, entry.carabus), (:nebria, :few)])
    for (earlier, other) in counted {
      if (other.site, other.season, other.label) == (entry.site, entry.season, entry.label) {
        problems.push("it repeats sheet {earlier}")
      }
    }

    outcome = survey.submit(Transcript {
      label: entry.label.text,
      site: entry.site.text,
      season: entry.season.text,
      counts: [("carabus", entry.carabus.value), ("nebria", 7)],
    })

    expect (outcome == :aggregated) == problems.is_empty()
    if problems.is_empty() { counted.push((number, entry)) } else { held.push((number, problems)) }
  }

  expect held_back_in_words(survey) == held
  expect survey.samples.values().sum(sample => sample.sheets.size) == counted.size
  for (site, season), sample in survey.samples {
    here = counted.filter(((_, entry)) => entry.site.text == site and entry.season.text == season)
    expect sample.sheets == here.map(((number, _)) => number)
    expect sample.totals == [here.sum(((_, entry)) => entry.carabus.value), 7 * here.size, 0]
  }
}
