import ./tests/helpers { written_sheet }

type Digit = Int where 0 <= it <= 9

data Pitfall { ants: Int, bees: Digit, moths: Digit = 0 } where 0 <= ants <= 99

fn Survey.totals(self, site: Str, season: Str) -> List<Int>? { @sample(site, season)?.totals }

test "sheets are added up by site and season" {
  var survey = Survey.of<Pitfall>()
  expect survey.submit(written_sheet([("ants", 99), ("bees", 1)])) == :aggregated
  expect survey.submit(written_sheet([("ants", 5), ("bees", 0)], season: "summer")) == :aggregated
  expect survey.submit(written_sheet([("moths", 2), ("bees", 3), ("ants", 4)], site: "wood"))
    == :aggregated
  expect survey.submit(written_sheet([("ants", 99), ("bees", 2)], "trap 2")) == :aggregated

  expect survey.samples.keys() == [("fen", "spring"), ("fen", "summer"), ("wood", "spring")]
  expect survey.totals("fen", "summer") == [5, 0, 0]
    and survey.totals("wood", "spring") == [4, 3, 2]

  // A total may pass the maximum, which only limits one sheet.
  fen = survey.sample("fen", "spring") else panic("two sheets came from there")
  expect fen.sheets == [0, 3] and fen.individuals() == 201 and fen.observed_species() == 2
  expect fen.total_of("ants") == 198
    and fen.total_of("moths") == 0
    and fen.total_of("wasps") is none
}

test "an overflowing sheet adds nothing, not even its good counts" {
  var survey = Survey.of<Pitfall>()
  slip = written_sheet([("ants", 100), ("bees", 1), ("moths", 44)])
  expect survey.submit(slip) == :held_back and survey.samples.is_empty()
  expect survey.submit(written_sheet([("ants", 10), ("bees", 1)], "trap 2")) == :aggregated
  expect survey.submit(slip) == :held_back and survey.totals("fen", "spring") == [10, 1, 0]

  problems: List<Problem> = [:over_maximum("ants", 100, 99), :over_maximum("moths", 44, 9)]
  expect survey.held_back == [
    HeldBack { number: 0, sheet: slip, problems },
    HeldBack { number: 2, sheet: slip, problems },
  ]
}

test "sites and seasons are told apart exactly" {
  places = [
    ("fen", "spring"),
    ("Fen", "spring"),
    ("fen", "spring "),
    ("spring", "fen"),
    ("fens", "pring"),
  ]
  var survey = Survey.of<Pitfall>()
  for ants, (site, season) in places {
    _ = survey.submit(written_sheet([("ants", ants), ("bees", 0)], site: site, season: season))
  }

  for ants, (site, season) in places { expect survey.totals(site, season) == [ants, 0, 0] }
}

data Usual { ants: Digit, bees: Digit = 8 }
type Scarce = Usual where it.bees <= 7

test "a blank box counts as its default, which has to fit too" {
  var usual = Survey.of<Usual>(), scarce = Survey.of<Scarce>()
  blank = written_sheet([("ants", 1)])
  expect usual.submit(blank) == :aggregated and usual.totals("fen", "spring") == [1, 8]
  expect scarce.submit(blank) == :held_back
  expect scarce.held_back[0].problems == [:blank("bees")]
}

data Vast { ants: Int, bees: Int } where ants < 1 << 62, bees <= 9_223_372_036_854_775_807

test "a sheet that would overfill its sample is held back" {
  var survey = Survey.of<Vast>()
  expect survey.submit(written_sheet([("ants", 9), ("bees", Int.max_value())])) == :held_back
  expect survey.submit(written_sheet([("ants", 999_999_999_999), ("bees", 1)])) == :aggregated
  expect survey.submit(written_sheet([("ants", 0), ("bees", 1)], "trap 2")) == :held_back
  expect survey.submit(written_sheet([("ants", 0), ("bees", 1)], site: "wood")) == :aggregated

  expect survey.totals("fen", "spring") == [999_999_999_999, 1]
  expect "{survey.held_back[1].problems[0]}"
    == "its site and season would have over 1000000000000 individuals"
}

type Site = fen | wood
type Season = spring | summer
type Ants = Int where -1 <= it <= 101
type Bees = Int where -1 <= it <= 11
data Visit { site: Site, season: Season, ants: Ants, bees: Bees }

fn Visit.is_good(self) -> Bool { 0 <= @ants <= 99 and 0 <= @bees <= 9 }

test "a survey agrees with filtering and summing a list" (visits: List<Visit>) {
  var survey = Survey.of<Pitfall>()
  for number, visit in visits {
    counts =
      [("ants", Int(visit.ants)), ("bees", Int(visit.bees))].map(((name, n)) => (Text(name), n))
    outcome = survey.submit(
      written_sheet(counts, "trap {number}", site: visit.site.name, season: visit.season.name)
    )
    expect (outcome == :aggregated) == visit.is_good()
  }

  numbers = List.filled_by(visits.size, number => number)
  expect survey.held_back.map(held => held.number) == numbers.filter(n => not visits[n].is_good())

  var places = List<(Text, Text)>()
  for visit in visits {
    if visit.is_good() { _ = places.push_unique((visit.site.name, visit.season.name)) }
  }

  expect survey.samples.keys() == places
  for site in Site.all {
    for season in Season.all {
      here = numbers.filter(
        n => visits[n].is_good() and visits[n].site == site and visits[n].season == season
      )
      if survey.sample(site.name, season.name) is some(sample) {
        expect not here.is_empty() and sample.sheets == here
        expect sample.totals == [here.sum(n => visits[n].ants), here.sum(n => visits[n].bees), 0]
      } else {
        expect here.is_empty()
      }
    }
  }
}
