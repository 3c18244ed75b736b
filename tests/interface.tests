// Uses the package as another program would.
import traptally { Sheet, Survey }
import ./helpers { written_sheet }

type TwoDigits = Int where 0 <= it <= 99

data Pitfall { ants: TwoDigits, bees: TwoDigits = 0, moths: TwoDigits = 0 }

test "a curve comes from the accepted sheets alone" {
  var survey = Survey.of<Pitfall>()
  _ = survey.submit(written_sheet([("ants", 1), ("bees", 1)]))
  _ = survey.submit(written_sheet([("ants", 100), ("moths", 1)], "trap 2"))
  _ = survey.submit(written_sheet([("ants", 1)], "trap 3"))

  fen = survey.sample("fen", "spring") else panic("two sheets were accepted")
  expect fen.curve() == [0, 1, 1.666667, 2]
  expect fen.expected_species(2) == 1.666667 and fen.expected_species(3) == 2
  expect fen.expected_species(each(-1, 4)) is none
}

test "an empty trap is aggregated, and has no point at one individual" {
  var survey = Survey.of<Pitfall>()
  expect survey.submit(written_sheet([("ants", 0)])) == :aggregated

  fen = survey.sample("fen", "spring") else panic("the sheet was accepted")
  expect fen.curve() == [0] and fen.expected_species(1) is none
}

type Malaise { collector: Text = "", ants: u8 } where ants <= 20
Malaise is Sheet { skip collector }

test "each protocol enforces its own maxima" {
  var pitfalls = Survey.of<Pitfall>(), tents = Survey.of<Malaise>()
  expect pitfalls.submit(written_sheet([("ants", 21)])) == :aggregated
  expect tents.submit(written_sheet([("ants", 21)])) == :held_back
  expect tents.held_back[0].problems == [:over_maximum("ants", 21, 20)]
}

type Week = Int where 1 <= it <= 53

data Weekly { week: Week = 1, carabus: u8 }

Weekly is Sheet {
  may read, build
  skip week
}

test "a skipped heading isn't a species, and can't be among a sheet's counts" {
  var survey = Survey.of<Weekly>()
  expect survey.submit(written_sheet([("week", 18), ("carabus", 5)], "a")) == :held_back
  expect survey.held_back[0].problems.map(problem => "{problem}")
    == ["week isn't a field of this protocol"]
  expect survey.submit(written_sheet([("carabus", 5)], "b")) == :aggregated

  fen = survey.sample("fen", "spring") else panic("the second sheet was accepted")
  expect fen.observed_species() == 1 and fen.individuals() == 5
}

data Unskipped { week: Week = 1, carabus: u8 }

test "a bounded whole number that isn't skipped is counted as a species" {
  var survey = Survey.of<Unskipped>()
  expect survey.submit(written_sheet([("week", 18), ("carabus", 5)], "a")) == :aggregated

  fen = survey.sample("fen", "spring") else panic("the sheet was accepted")
  expect fen.observed_species() == 2 and fen.individuals() == 23
}

data Wide { carabus: u8 }
type Narrowed = Wide where it.carabus <= 7

test "a sheet type that narrows another enforces its own maximum" {
  var survey = Survey.of<Narrowed>()
  expect survey.submit(written_sheet([("carabus", 8)])) == :held_back and survey.samples.is_empty()
  expect survey.held_back[0].problems == [:over_maximum("carabus", 8, 7)]
  expect survey.submit(written_sheet([("carabus", 7)])) == :aggregated
}

data Unbaited { carabus: u8 = 0, nebria: u8 = 0 }
type Baited = Unbaited where it.carabus >= 1

test "a blank box whose default doesn't fit is listed as blank" {
  var survey = Survey.of<Baited>()
  expect survey.submit(written_sheet([("nebria", 1)])) == :held_back
  expect survey.held_back[0].problems == [:blank("carabus")]
}

type Joined = Wide where 1 <= it.carabus and it.carabus <= 7

test "a sheet type that narrows another can join its limits with `and`" {
  expect Survey.of<Joined>().fields.map(field => (field.minimum, field.maximum)) == [(1, 7)]
}

data ForJavaScript { carabus: WideInt } where carabus <= 99

test "a WideInt can be given a maximum" {
  expect Survey.of<ForJavaScript>().fields[0].maximum == 99
}

test "a sample has an estimate for each point of its curve, and for no other" {
  var survey = Survey.of<Pitfall>()
  _ = survey.submit(written_sheet([("ants", 9), ("bees", 1), ("moths", 1)]))

  fen = survey.sample("fen", "spring") else panic("the sheet was accepted")
  for n, point in fen.curve() { expect fen.estimate(n)?.expected == point }
  expect fen.estimate(each(-1, 12, Int.min_value(), Int.max_value())) is none
}
