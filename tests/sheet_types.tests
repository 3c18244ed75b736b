// Declares sheet types, as another program would, and submits sheets to see what each allows.
import traptally { Sheet, Survey }
import ./helpers { Insects, written_sheet }

type Malaise { collector: Text = "", ants: u8 } where ants <= 20
Malaise is Sheet { skip collector }

test "each protocol enforces its own maxima" {
  var pitfalls = Survey.of<Insects>(), tents = Survey.of<Malaise>()
  expect pitfalls.submit(written_sheet([("ants", 21)])) == :aggregated
  expect tents.submit(written_sheet([("ants", 21)])) == :held_back
  expect tents.held_back[0].problems == [:over_maximum("ants", 21, 20)]
}

type Week = Int where 1 <= it <= 53

data Weekly { week: Week = 1, carabus: u8 }

Weekly is Sheet {
  may read, build
  skip week
}

test "a skipped heading isn't a species, and can't be among a sheet's counts" {
  var survey = Survey.of<Weekly>()
  expect survey.submit(written_sheet([("week", 18), ("carabus", 5)], "a")) == :held_back
  expect survey.held_back[0].problems.map(problem => "{problem}")
    == ["week isn't a field of this protocol"]
  expect survey.submit(written_sheet([("carabus", 5)], "b")) == :aggregated

  fen = survey.sample("fen", "spring") else panic("the second sheet was accepted")
  expect fen.observed_species() == 1 and fen.individuals() == 5
}

data Unskipped { week: Week = 1, carabus: u8 }

test "a bounded whole number that isn't skipped is counted as a species" {
  var survey = Survey.of<Unskipped>()
  expect survey.submit(written_sheet([("week", 18), ("carabus", 5)], "a")) == :aggregated

  fen = survey.sample("fen", "spring") else panic("the sheet was accepted")
  expect fen.observed_species() == 2 and fen.individuals() == 23
}

data Wide { carabus: u8 }
type Narrowed = Wide where it.carabus <= 7

test "a sheet type that narrows another enforces its own maximum" {
  var survey = Survey.of<Narrowed>()
  expect survey.submit(written_sheet([("carabus", 8)])) == :held_back and survey.samples.is_empty()
  expect survey.held_back[0].problems == [:over_maximum("carabus", 8, 7)]
  expect survey.submit(written_sheet([("carabus", 7)])) == :aggregated
}

data Unbaited { carabus: u8 = 0, nebria: u8 = 0 }
type Baited = Unbaited where it.carabus >= 1

test "a blank box whose default doesn't fit is listed as blank" {
  var survey = Survey.of<Baited>()
  expect survey.submit(written_sheet([("nebria", 1)])) == :held_back
  expect survey.held_back[0].problems == [:blank("carabus")]
}

type Joined = Wide where 1 <= it.carabus and it.carabus <= 7

test "a sheet type that narrows another can join its limits with `and`" {
  expect Survey.of<Joined>().fields.map(field => (field.minimum, field.maximum)) == [(1, 7)]
}

data ForJavaScript { carabus: WideInt } where carabus <= 99

test "a WideInt can be given a maximum" {
  expect Survey.of<ForJavaScript>().fields[0].maximum == 99
}
