// Compares a season's sites, as another program would.
import random
import traptally { Comparison, InvalidEffort, Survey }
import ./helpers { figures, sheet, survey_of }

fn ranking(comparison: Comparison) -> List<Text> { comparison.compared.map(site => site.name) }

fn left_out(comparison: Comparison) -> List<(Text, Int)> {
  comparison.left_out.map(site => (site.name, site.individuals))
}

fn four_sites() -> Survey {
  survey_of([
    sheet("fen", "spring", [120, 60, 30, 15, 8, 4, 2, 1, 1]),
    sheet("wood", "spring", [20, 10, 8, 5, 3, 2, 1, 1]),
    sheet("heath", "spring", [70, 9, 1]),
    sheet("bog", "spring", [0, 0, 0]),
    sheet("dune", "summer", [2, 1]),
  ])
}

test "a site is compared at any n up to its catch, with its own sample's estimate" {
  survey = survey_of([sheet("fen", "spring", [5, 3, 1, 1, 1])])
  fen = survey.sample("fen", "spring") else panic("the sheet was accepted")
  n = each(1..=11)
  expect fen.estimate(n) == survey.compare("spring", n).compared[0].estimate
  expect fen.estimate(12) is none and fen.estimate(-1) is none
}

test "without an n, sites are compared at the season's smallest catch that isn't 0" {
  spring = four_sites().compare("spring")
  expect spring.n == 50 and left_out(spring) == [("bog", 0)]
  expect spring.compared.map(site => (site.name, site.observed_species, site.individuals))
    == [("wood", 8, 50), ("fen", 9, 241), ("heath", 3, 80)]
  expect spring.compared.map(site => figures(site.estimate)) == [
    [8, 0.685994, 6.628012, 9.371988],
    [6.217043, 1.092001, 4.033041, 8.401045],
    [2.624938, 0.306161, 2.012616, 3.237260],
  ]
}

test "a site that caught fewer than n is left out" {
  survey = four_sites()
  at_80 = survey.compare("spring", 80)
  expect at_80.n == 80 and ranking(at_80) == ["fen", "heath"]
  expect at_80.compared.map(site => figures(site.estimate))
    == [[6.982572, 0.981796, 5.018980, 8.946164], [3, 0, 2.5, 3.5]]
  expect left_out(at_80) == [("bog", 0), ("wood", 50)]
  expect ranking(survey.compare("spring", 81)) == ["fen"]

  beyond = survey.compare("spring", each(242, Int.max_value()))
  expect beyond.compared.is_empty()
  expect left_out(beyond) == [("bog", 0), ("fen", 241), ("heath", 80), ("wood", 50)]
}

test "an n under 1 is refused" {
  n = each(0, -1, Int.min_value())
  expect four_sites().compare(each("spring", "winter"), n) fails InvalidEffort { .. }
  expect "{InvalidEffort { n: 0 }}"
    == "sites can't be compared at 0 individuals, since n must be at least 1"
}

fn even_sites() -> Survey {
  survey_of([
    sheet("wood", "spring", [5, 5]),
    sheet("fen", "spring", [4, 3, 3]),
    sheet("moor", "spring", [3, 3, 2, 2]),
    sheet("Heath", "spring", [3, 3, 4]),
  ])
}

test "sites that tie go by name" {
  spring = even_sites().compare("spring")
  expect spring.n == 10 and spring.compared.all(site => site.estimate.spread == 0)
  expect spring.compared.map(site => (site.name, site.estimate.expected))
    == [("moor", 4), ("Heath", 3), ("fen", 3), ("wood", 2)]
}

test "sites tie if their expected species are equal to six places" {
  // At 100, wood expects exactly 2, and fen less than a billionth under that.
  survey = survey_of([sheet("wood", "spring", [50, 50]), sheet("fen", "spring", [810, 180])])
  expect ranking(survey.compare("spring")) == ["fen", "wood"]
}

test "names are in code point order" {
  // UTF-16 would put the last two the other way around.
  names: List<Text> = ["", "Z", "fen", "fen 10", "fen 9", "z", "é", "～", "🐞"]
  survey = survey_of(names.reversed().map(name => sheet(name, "spring", [1])))
  expect ranking(survey.compare("spring")) == names
  expect survey.compare("spring", 2).left_out.map(site => site.name) == names
}

test "a season in which nothing was caught has no n unless one is given" {
  survey = survey_of([
    sheet("moor", "autumn", [1000]),
    sheet("bog", "autumn", [0, 0]),
    sheet("fen", "spring", [1]),
  ])

  for n in [none, some(5)] {
    autumn = survey.compare("autumn", n)
    expect autumn.n == n and autumn.compared.is_empty()
    expect left_out(autumn) == [("bog", 0), ("moor", 0)]
    expect survey.compare("winter", n) == Comparison { n, compared: [], left_out: [] }
  }
}

fn poorer(comparison: Comparison) -> List<(Text, List<Text>)> {
  comparison.compared.map(site => (site.name, site.clearly_richer_than))
}

test "a site is clearly richer when its range is more than a species above the other's" {
  // At 50, fen's range is above heath's, but by less than a species.
  expect poorer(four_sites().compare("spring")) == [("wood", ["heath"]), ("fen", []), ("heath", [])]
  expect poorer(four_sites().compare("spring", 80)) == [("fen", ["heath"]), ("heath", [])]
}

test "a gap of exactly one species isn't clear" {
  var survey = even_sites()
  _ = survey.submit(sheet("dune", "spring", [2, 2, 2, 2, 2]))

  // Dune's range starts at 4.5, and those of Heath and fen end at 3.5.
  expect poorer(survey.compare("spring"))
    == [("dune", ["wood"]), ("moor", []), ("Heath", []), ("fen", []), ("wood", [])]
}

test "a site with no spread isn't clearly richer for two more species" {
  spring = survey_of([
    sheet("fen", "spring", [26, 10, 7, 4, 2, 1]),
    sheet("wood", "spring", [25, 16, 8, 1]),
    sheet("heath", "spring", [30, 19, 1]),
  ]).compare("spring", 50)

  expect poorer(spring) == [("fen", ["heath"]), ("wood", []), ("heath", [])]
  expect spring.compared.map(site => figures(site.estimate))
    == [[6, 0, 5.5, 6.5], [4, 0, 3.5, 4.5], [3, 0, 2.5, 3.5]]
}

// Draws from a community of ten species, in which each is half as common as the last.
fn lucky_catch(edit rng: random.Rng, individuals: Int) -> List<Int> {
  weights = List.filled_by(10, at => F64(512 >> at))
  var counts = List.filled(10, 0)
  for _ in 0..individuals {
    counts[rng.weighted(weights) else panic("they're positive")] += 1
  }

  counts
}

test "under 4% of pairs of catches from one community are called clearly different" {
  individuals = each(20, 50, 200)
  var rng = random.new(1), different = 0
  for _ in 0..1000 {
    fen = sheet("fen", "spring", lucky_catch(edit rng, individuals))
    wood = sheet("wood", "spring", lucky_catch(edit rng, individuals))
    spring = survey_of([fen, wood]).compare("spring")
    different += spring.compared.sum(site => site.clearly_richer_than.size)
  }

  expect different < 40
}

test "poorer sites are named in ranked order" {
  survey = survey_of([
    sheet("bog", "spring", [14]),
    sheet("moor", "spring", [2, 2, 2, 2, 2, 2, 2]),
    sheet("wood", "spring", [4, 4, 3, 3]),
  ])

  expect poorer(survey.compare("spring"))
    == [("moor", ["wood", "bog"]), ("wood", ["bog"]), ("bog", [])]
}

test "a site with a wide range names fewer than one ranked below it" {
  survey = survey_of([
    sheet("fen", "spring", [19, 1, 1, 1, 1, 1]),
    sheet("moor", "spring", [5, 5, 5, 5, 4]),
    sheet("wood", "spring", [12, 12]),
    sheet("bog", "spring", [24]),
  ])

  expect poorer(survey.compare("spring"))
    == [("fen", ["bog"]), ("moor", ["wood", "bog"]), ("wood", []), ("bog", [])]
}

// Species that were caught once widen a range, so these sites' ends aren't in ranked order.
data Catch { common: Int, once: Int } where 1 <= common <= 7, 0 <= once <= 3

test "each of many sites names just its poorer ones, in ranked order" (catches: List<Catch>) {
  sheets = List.filled_by(catches.size, at => {
    counts = List.filled(catches[at].common, 20) + List.filled(catches[at].once, 1)
    sheet("site {at}", "spring", counts)
  })

  sites = survey_of(sheets).compare("spring").compared
  for site in sites {
    expect site.clearly_richer_than
      == sites.filter(other => site.estimate.low > other.estimate.high + 1).map(other => other.name)
  }
}

fn with_slips() -> Survey {
  survey_of([
    sheet("fen", "spring", [1000], "w3"),
    sheet("fen", "spring", [1000], "w1"),
    sheet("fen", "spring", [10], "w1"),
    sheet("fen", "spring", [-1], "w2"),
    sheet("fen", "spring", [2000], "w3"),
    sheet("fen", "spring", [5, 5], "w4"),
    sheet("fen", "spring", [5, 5], "w4"),
    sheet("moor", "spring", [1000], "w1"),
    sheet("fen", "summer", [7], "w2"),
  ])
}

test "a sheet is missing if it was held back and has no aggregated copy at its site and season" {
  spring = with_slips().compare("spring")
  expect spring.n == 20 and ranking(spring) == ["fen"] and left_out(spring) == [("moor", 0)]

  fen = spring.compared[0]
  expect fen.observed_species == 2 and fen.individuals == 20 and fen.missing_sheets == ["w3", "w2"]
  expect spring.left_out[0].missing_sheets == ["w1"]
  expect with_slips().compare("spring", 21).left_out[0].missing_sheets == ["w3", "w2"]
  expect with_slips().compare("summer").compared[0].missing_sheets.is_empty()
}

test "a corrected sheet is no longer missing" {
  var survey = with_slips()
  _ = survey.submit(sheet("fen", "spring", [0, 0, 4], "w3"))

  spring = survey.compare("spring")
  fen = spring.compared[0]
  expect spring.n == 24 and fen.observed_species == 3 and fen.individuals == 24
  expect fen.missing_sheets == ["w2"]
}

// Returns each site's name, catch, missing sheets and doubtful sheets, with the compared ones
// first.
fn warnings(comparison: Comparison) -> List<(Text, Int, List<Text>, List<Text>)> {
  comparison.compared.map(
    site => (site.name, site.individuals, site.missing_sheets, site.doubtful_sheets)
  )
    + comparison.left_out.map(
      site => (site.name, site.individuals, site.missing_sheets, site.doubtful_sheets)
    )
}

test "a sheet is doubtful if a later one with its label was held back" {
  survey = survey_of([sheet("fen", "spring", [61, 3]), sheet("fen", "spring", [16, 3])])
  expect survey.held_back.map(held => held.problems) == [[:repeated_sheet(0)]]

  spring = survey.compare("spring")
  expect ranking(spring) == ["fen"] and warnings(spring) == [("fen", 64, [], ["w1"])]
}

test "a rename makes a missing sheet doubtful if it came after the aggregated one" {
  var survey = survey_of([sheet("fen", "spring", [10]), sheet("Fen", "spring", [1000, 9])])
  before = survey.compare("spring")
  expect left_out(before) == [("Fen", 0)]
  expect warnings(before) == [("fen", 10, [], []), ("Fen", 0, ["w1"], [])]

  _ = survey.rename_site("Fen", "fen")
  expect warnings(survey.compare("spring")) == [("fen", 10, [], ["w1"])]
}

test "a rename takes a missing sheet as corrected if it came before the aggregated one" {
  var survey = survey_of([sheet("Fen", "spring", [1000, 9]), sheet("fen", "spring", [10])])
  _ = survey.rename_site("Fen", "fen")
  expect warnings(survey.compare("spring")) == [("fen", 10, [], [])]
}

test "doubtful sheets are listed once, in the order of the later sheets, even at a left-out site" {
  survey = survey_of([
    sheet("fen", "spring", [1000], "w2"),
    sheet("fen", "spring", [10], "w2"),
    sheet("fen", "spring", [5], "w1"),
    sheet("fen", "spring", [1000], "w3"),
    sheet("fen", "spring", [5], "w1"),
    sheet("fen", "spring", [7], "w2"),
    sheet("fen", "spring", [-1], "w1"),
    sheet("fen", "summer", [4], "w1"),
    sheet("wood", "spring", [20], "w1"),
  ])

  spring = survey.compare("spring", 20)
  expect left_out(spring) == [("fen", 15)]
  expect warnings(spring) == [("wood", 20, [], []), ("fen", 15, ["w3"], ["w1", "w2"])]
  expect warnings(survey.compare("summer")) == [("fen", 4, [], [])]
}
