// Reads a comparison's missing and doubtful sheets, as another program would.
import traptally { Comparison, Survey }
import ./helpers {
  TenVastBoxes, figures, held_back_in_words, left_out, ranking, sheet, survey_for, survey_of,
  written_sheet,
}

fn with_slips() -> Survey {
  survey_of([
    sheet("fen", "spring", [1000], "w3"),
    sheet("fen", "spring", [1000], "w1"),
    sheet("fen", "spring", [10], "w1"),
    sheet("fen", "spring", [-1], "w2"),
    sheet("fen", "spring", [2000], "w3"),
    sheet("fen", "spring", [5, 5], "w4"),
    sheet("fen", "spring", [5, 5], "w4"),
    sheet("moor", "spring", [1000], "w1"),
    sheet("fen", "summer", [7], "w2"),
  ])
}

test "a sheet is missing if it was held back and has no aggregated copy at its site and season" {
  spring = with_slips().compare("spring")
  expect spring.n == 20 and ranking(spring) == ["fen"] and left_out(spring) == [("moor", 0)]

  fen = spring.compared[0]
  expect fen.observed_species == 2 and fen.individuals == 20 and fen.missing_sheets == ["w3", "w2"]
  expect spring.left_out[0].missing_sheets == ["w1"]
  expect with_slips().compare("spring", 21).left_out[0].missing_sheets == ["w3", "w2"]
  expect with_slips().compare("summer").compared[0].missing_sheets.is_empty()
}

test "a corrected sheet is no longer missing" {
  var survey = with_slips()
  _ = survey.submit(sheet("fen", "spring", [0, 0, 4], "w3"))

  spring = survey.compare("spring")
  fen = spring.compared[0]
  expect spring.n == 24 and fen.observed_species == 3 and fen.individuals == 24
  expect fen.missing_sheets == ["w2"]
}

// Returns each site's name, catch, missing sheets and doubtful sheets, with the compared ones
// first.
fn warnings(comparison: Comparison) -> List<(Text, Int, List<Text>, List<Text>)> {
  comparison.compared.map(
    site => (site.name, site.individuals, site.missing_sheets, site.doubtful_sheets)
  )
    + comparison.left_out.map(
      site => (site.name, site.individuals, site.missing_sheets, site.doubtful_sheets)
    )
}

test "a sheet is doubtful if a later one with its label was held back" {
  survey = survey_of([sheet("fen", "spring", [61, 3]), sheet("fen", "spring", [16, 3])])
  expect survey.held_back.map(held => held.problems) == [[:repeated_sheet(0)]]

  spring = survey.compare("spring")
  expect ranking(spring) == ["fen"] and warnings(spring) == [("fen", 64, [], ["w1"])]
}

test "a rename makes a missing sheet doubtful if it came after the aggregated one" {
  var survey = survey_of([sheet("fen", "spring", [10]), sheet("Fen", "spring", [1000, 9])])
  before = survey.compare("spring")
  expect left_out(before) == [("Fen", 0)]
  expect warnings(before) == [("fen", 10, [], []), ("Fen", 0, ["w1"], [])]

  _ = survey.rename_site("Fen", "fen")
  expect warnings(survey.compare("spring")) == [("fen", 10, [], ["w1"])]
}

test "a rename takes a missing sheet as corrected if it came before the aggregated one" {
  var survey = survey_of([sheet("Fen", "spring", [1000, 9]), sheet("fen", "spring", [10])])
  _ = survey.rename_site("Fen", "fen")
  expect warnings(survey.compare("spring")) == [("fen", 10, [], [])]
}

test "doubtful sheets are listed once, in the order of the later sheets, even at a left-out site" {
  survey = survey_of([
    sheet("fen", "spring", [1000], "w2"),
    sheet("fen", "spring", [10], "w2"),
    sheet("fen", "spring", [5], "w1"),
    sheet("fen", "spring", [1000], "w3"),
    sheet("fen", "spring", [5], "w1"),
    sheet("fen", "spring", [7], "w2"),
    sheet("fen", "spring", [-1], "w1"),
    sheet("fen", "summer", [4], "w1"),
    sheet("wood", "spring", [20], "w1"),
  ])

  spring = survey.compare("spring", 20)
  expect left_out(spring) == [("fen", 15)]
  expect warnings(spring) == [("wood", 20, [], []), ("fen", 15, ["w3"], ["w1", "w2"])]
  expect warnings(survey.compare("summer")) == [("fen", 4, [], [])]
}

test "a sheet with a mistyped season is left out of the right one, with no warning" {
  survey = survey_of([sheet("fen", "spring", [60]), sheet("fen", "Spring", [5, 5, 5], "w2")])
  spring = survey.compare("spring")
  expect warnings(spring) == [("fen", 60, [], [])] and spring.compared[0].observed_species == 1

  mistyped = survey.compare("Spring")
  expect warnings(mistyped) == [("fen", 15, [], [])] and mistyped.compared[0].observed_species == 3
}

test "a sheet with no counts uses up its label, and one with only zeros can be missing" {
  survey = survey_of([
    sheet("fen", "spring", []),
    sheet("fen", "spring", [5, 3]),
    written_sheet([("s0", 0), ("zz", 0)], "w2"),
  ])

  expect survey.sample("fen", "spring")?.sheets == [0]
  expect held_back_in_words(survey)
    == [(1, ["it repeats sheet 0"]), (2, ["zz isn't a field of this protocol"])]

  spring = survey.compare("spring")
  expect spring.n is none and left_out(spring) == [("fen", 0)]
  expect warnings(spring) == [("fen", 0, ["w2"], ["w1"])]
}

test "a sheet that's held back for the limit on individuals is missing" {
  survey = survey_for<TenVastBoxes>([
    sheet("fen", "spring", [1_000_000_000_000]),
    sheet("fen", "spring", [1], "w2"),
  ])

  expect survey.held_back.map(held => held.problems) == [[:too_many_individuals(1_000_000_000_000)]]

  spring = survey.compare("spring", 2)
  expect warnings(spring) == [("fen", 1_000_000_000_000, ["w2"], [])]
  expect figures(spring.compared[0].estimate) == [1, 0, 1, 1.5]
}
