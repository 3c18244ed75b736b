// Reads a sample's curve and its estimates, as another program would.
import traptally { Survey }
import ./helpers { Insects, written_sheet }

test "a curve comes from the accepted sheets alone" {
  var survey = Survey.of<Insects>()
  _ = survey.submit(written_sheet([("ants", 1), ("bees", 1)]))
  _ = survey.submit(written_sheet([("ants", 100), ("moths", 1)], "trap 2"))
  _ = survey.submit(written_sheet([("ants", 1)], "trap 3"))

  fen = survey.sample("fen", "spring") else panic("two sheets were accepted")
  expect fen.curve() == [0, 1, 1.666667, 2]
  expect fen.expected_species(2) == 1.666667 and fen.expected_species(3) == 2
  expect fen.expected_species(each(-1, 4)) is none
}

test "an empty trap is aggregated, and has no point at one individual" {
  var survey = Survey.of<Insects>()
  expect survey.submit(written_sheet([("ants", 0)])) == :aggregated

  fen = survey.sample("fen", "spring") else panic("the sheet was accepted")
  expect fen.curve() == [0] and fen.expected_species(1) is none
}

test "a sample has an estimate for each point of its curve, and for no other" {
  var survey = Survey.of<Insects>()
  _ = survey.submit(written_sheet([("ants", 9), ("bees", 1), ("moths", 1)]))

  fen = survey.sample("fen", "spring") else panic("the sheet was accepted")
  for n, point in fen.curve() { expect fen.estimate(n)?.expected == point }
  expect fen.estimate(each(-1, 12, Int.min_value(), Int.max_value())) is none
}
