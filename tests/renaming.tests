// Renames sites, as another program would.
import traptally { RefusedRename, Survey }
import ./helpers {
  OneVastBox, TenVastBoxes, left_out, ranking, sheet, survey_for, survey_of, written_sheet,
}

// Returns each sample's site and season, with its totals up to the last that isn't 0, and its
// sheets.
fn sample_rows(survey: Survey) -> List<(Text, Text, List<Int>, List<Int>)> {
  survey.samples.map((place, sample) => {
    last = sample.totals.find_last_where(total => total != 0) else -1
    (place.0, place.1, sample.totals[..last + 1], sample.sheets)
  })
}

// Returns the reason in words, once it's seen that nothing has changed.
fn refusal(survey: Survey, old_name: Str, new_name: Str) -> Text {
  var after = copy survey
  _ = after.rename_site(old_name, new_name) catch reason {
    expect after.samples == survey.samples and after.samples.keys() == survey.samples.keys()
    expect after.held_back == survey.held_back and after.submitted == survey.submitted
    return "{reason}"
  }

  panic("the rename should have been refused")
}

fn with_a_slip() -> Survey {
  survey_of([
    sheet("fen", "spring", [60, 30, 10]),
    sheet("Fen", "spring", [2, 0, 0, 1], "w2"),
    sheet("wood", "spring", [20, 10, 8, 5, 3, 2, 1, 1]),
    sheet("fen", "spring", [5, 5], "w3"),
  ])
}

test "a mistyped site joins the right one, and no longer sets the season's n" {
  var survey = with_a_slip()
  before = survey.compare("spring")
  expect before.n == 3 and before.compared.map(site => site.name) == ["wood", "Fen", "fen"]

  expect survey.rename_site("Fen", "fen") == 1
  expect survey.sample("Fen", "spring") is none
  fen = survey.sample("fen", "spring") else panic("three sheets are there")
  expect fen.totals == [67, 35, 10, 1, 0, 0, 0, 0, 0, 0] and fen.sheets == [0, 1, 3]
  expect fen.labels.keys() == ["w1", "w2", "w3"] and fen.labels.values() == [0, 1, 3]

  after = survey.compare("spring")
  expect after.n == 50 and after.left_out == []
  expect after.compared.map(site => site.name) == ["wood", "fen"]
  expect after.compared.map(site => site.estimate.expected) == [8, 3.440419]
  expect after.compared.map(site => site.clearly_richer_than) == [["fen"], []]
}

data OneBeetle { carabus: u8 }

test "a rename counts a held-back sheet among those that it moved, but not in the sample" {
  var survey = survey_for<OneBeetle>([
    written_sheet([("carabus", 61)], "week 18", "fen"),
    written_sheet([("carabus", 2)], "week 19", "Fen"),
    written_sheet([("carabus", 488)], "week 20", "Fen"),
  ])

  expect survey.rename_site("Fen", "fen") == 2
  expect refusal(survey, "FEN", "fen") == `no sheet has the site "FEN"`
  expect sample_rows(survey) == [("fen", "spring", [63], [0, 1])]
  expect survey.sample("fen", "spring")?.individuals() == 63
}

test "a later sheet with the old name starts that site afresh" {
  var survey = with_a_slip()
  _ = survey.rename_site("Fen", "fen")
  expect survey.submit(sheet("Fen", "spring", [4], "w9")) == :aggregated
  expect sample_rows(survey) == [
    ("fen", "spring", [67, 35, 10, 1], [0, 1, 3]),
    ("wood", "spring", [20, 10, 8, 5, 3, 2, 1, 1], [2]),
    ("Fen", "spring", [4], [4]),
  ]
}

test "a rename moves every season's sheets, held back or not" {
  var survey = survey_of([
    sheet("fen", "spring", [3]),
    sheet("wood", "spring", [4]),
    sheet("fen", "summer", [1, 1]),
    sheet("fen", "autumn", [1000]),
  ])
  expect survey.rename_site("fen", "marsh") == 3
  expect sample_rows(survey) == [
    ("marsh", "spring", [3], [0]),
    ("wood", "spring", [4], [1]),
    ("marsh", "summer", [1, 1], [2]),
  ]

  expect survey.held_back.map(held => (held.number, held.sheet, held.problems))
    == [(3, sheet("marsh", "autumn", [1000]), [:over_maximum("s0", 1000, 999)])]
  autumn = survey.compare("autumn")
  expect autumn.compared == []
  expect autumn.left_out.map(site => (site.name, site.missing_sheets)) == [("marsh", ["w1"])]
}

test "a merged sample is listed by its first sheet, whichever name is kept" {
  var survey = survey_of([
    sheet("Fen", "spring", [1]),
    sheet("wood", "spring", [2]),
    sheet("fen", "spring", [0, 3], "w2"),
  ])
  (old_name, new_name) = each(("Fen", "fen"), ("fen", "Fen"))
  expect survey.rename_site(old_name, new_name) == 1
  expect sample_rows(survey) == [(new_name, "spring", [1, 3], [0, 2]), ("wood", "spring", [2], [1])]
}

test "renaming back doesn't undo a merge" {
  var survey = survey_of([sheet("wood", "spring", [20]), sheet("Fen", "spring", [2, 1], "w2")])
  expect survey.rename_site("Fen", "wood") == 1
  expect survey.rename_site("wood", "Fen") == 2
  expect sample_rows(survey) == [("Fen", "spring", [22, 1], [0, 1])]

  spring = survey.compare("spring")
  expect ranking(spring) == ["Fen"] and left_out(spring) == []
}

test "held-back sheets keep their places, and the missing ones follow from both names" {
  var survey = survey_of([
    sheet("Fen", "spring", [1000], "w5"),
    sheet("fen", "spring", [-1], "w4"),
    sheet("Fen", "spring", [1000], "w2"),
    sheet("fen", "spring", [10], "w2"),
    sheet("Fen", "spring", [1000], "w6"),
  ])
  problems = survey.held_back.map(held => held.problems)
  expect survey.rename_site("Fen", "fen") == 3
  expect survey.held_back.map(held => (held.number, held.sheet.site))
    == [(0, "fen"), (1, "fen"), (2, "fen"), (4, "fen")]
  expect survey.held_back.map(held => held.problems) == problems

  spring = survey.compare("spring")
  expect spring.left_out == []
  expect spring.compared.map(site => (site.name, site.individuals, site.missing_sheets))
    == [("fen", 10, ["w5", "w4", "w6"])]
}

test "a rename is refused if no sheet has the old name, or if the names are the same" {
  var survey = with_a_slip()
  _ = survey.rename_site("Fen", "fen")
  expect refusal(survey, "Fen", "fen") == `no sheet has the site "Fen"`
  expect refusal(survey, "fen ", "fen") == `no sheet has the site "fen "`
  expect refusal(survey, "fen", "fen") == `the old name and the new one are both "fen"`
  expect survey.rename_site("bog", "bog") fails RefusedRename.same_name("bog")
}

test "a label that's aggregated under both names in one season stops the whole rename" {
  survey = survey_of([
    sheet("Fen", "spring", [1]),
    sheet("Fen", "spring", [1000], "w2"),
    sheet("Fen", "summer", [2], "w1"),
    sheet("Fen", "summer", [3], "w2"),
    sheet("fen", "summer", [3], "w2"),
  ])
  reason = `both sites have an aggregated sheet labeled "w2" in summer`
  expect refusal(survey, "Fen", "fen") == reason and refusal(survey, "fen", "Fen") == reason
}

test "a moved sheet's label is taken at the new name, and is free at the old one" {
  var survey = with_a_slip()
  _ = survey.rename_site("Fen", "fen")
  expect survey.submit(sheet("fen", "spring", [2, 0, 0, 1], "w2")) == :held_back
  expect survey.held_back[0].problems == [:repeated_sheet(1)]
  expect survey.submit(sheet("Fen", "spring", [2, 0, 0, 1], "w2")) == :aggregated
}

test "a rename can fill a sample to its limit on individuals, and no further" {
  var survey = Survey.of<OneVastBox>()
  _ = survey.submit(sheet("fen", "spring", [999_999_999_999]))
  _ = survey.submit(sheet("Fen", "spring", [1], "w2"))
  _ = survey.submit(sheet("FEN", "summer", [1], "w3"))
  _ = survey.submit(sheet("FEN", "spring", [1], "w3"))

  expect survey.rename_site("Fen", "fen") == 1
  expect survey.sample("fen", "spring")?.totals == [1_000_000_000_000]
  expect refusal(survey, "FEN", "fen")
    == "the two sites together would have over 1000000000000 individuals in spring"
}

test "a refusal is about the first of the old name's samples that can't be merged" {
  survey = survey_for<TenVastBoxes>([
    sheet("Fen", "spring", [1_000_000_000_000]),
    sheet("Fen", "summer", [1]),
    sheet("fen", "summer", [1]),
    sheet("fen", "spring", [1], "w2"),
  ])

  expect refusal(survey, "Fen", "fen")
    == "the two sites together would have over 1000000000000 individuals in spring"
  expect refusal(survey, "fen", "Fen")
    == `both sites have an aggregated sheet labeled "w1" in summer`
}
