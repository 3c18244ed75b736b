// Reads a sample's curve and its estimates, as another program would.
import traptally { Survey }
import ./helpers { Beetles, Insects, held_back_in_words, survey_for, written_sheet }

test "a curve comes from the accepted sheets alone" {
  var survey = Survey.of<Insects>()
  _ = survey.submit(written_sheet([("ants", 1), ("bees", 1)]))
  _ = survey.submit(written_sheet([("ants", 100), ("moths", 1)], "trap 2"))
  _ = survey.submit(written_sheet([("ants", 1)], "trap 3"))

  fen = survey.sample("fen", "spring") else panic("two sheets were accepted")
  expect fen.curve() == [0, 1, 1.666667, 2]
  expect fen.expected_species(2) == 1.666667 and fen.expected_species(3) == 2
  expect fen.expected_species(each(-1, 4)) is none
}

test "a curve prints to six places, and a sheet that it leaves out says why" {
  survey = survey_for<Beetles>([
    written_sheet([("carabus", 2), ("nebria", 1)], "week 18"),
    written_sheet([("carabus", 488), ("nebria", 25)], "week 19"),
  ])

  expect held_back_in_words(survey) == [(1, ["carabus is 488, over its maximum of 99"])]
  expect survey.samples.map((place, sample) => "{place.0}, {place.1}: {sample.curve()}")
    == ["fen, spring: [0.000000, 1.000000, 1.666667, 2.000000]"]
}

test "an empty trap is aggregated, and has no point at one individual" {
  var survey = Survey.of<Insects>()
  expect survey.submit(written_sheet([("ants", 0)])) == :aggregated

  fen = survey.sample("fen", "spring") else panic("the sheet was accepted")
  expect fen.curve() == [0] and fen.expected_species(1) is none
}

test "a sample has an estimate for each point of its curve, and for no other" {
  var survey = Survey.of<Insects>()
  _ = survey.submit(written_sheet([("ants", 9), ("bees", 1), ("moths", 1)]))

  fen = survey.sample("fen", "spring") else panic("the sheet was accepted")
  for n, point in fen.curve() { expect fen.estimate(n)?.expected == point }
  expect fen.estimate(each(-1, 12, Int.min_value(), Int.max_value())) is none
}
