// Reads the order of a comparison's sites, and which are clearly richer, as another program would.
import random
import traptally { Comparison, Survey }
import ./helpers { UpTo999, figures, four_sites, left_out, ranking, sheet, survey_for, survey_of }

fn even_sites() -> Survey {
  survey_of([
    sheet("wood", "spring", [5, 5]),
    sheet("fen", "spring", [4, 3, 3]),
    sheet("moor", "spring", [3, 3, 2, 2]),
    sheet("Heath", "spring", [3, 3, 4]),
  ])
}

test "sites that tie go by name" {
  spring = even_sites().compare("spring")
  expect spring.n == 10 and spring.compared.all(site => site.estimate.spread == 0)
  expect spring.compared.map(site => (site.name, site.estimate.expected))
    == [("moor", 4), ("Heath", 3), ("fen", 3), ("wood", 2)]
}

test "sites tie if their expected species are equal to six places" {
  // At 100, wood expects exactly 2, and fen less than a billionth under that.
  survey = survey_of([sheet("wood", "spring", [50, 50]), sheet("fen", "spring", [810, 180])])
  expect ranking(survey.compare("spring")) == ["fen", "wood"]
}

test "names are in code point order" {
  // UTF-16 would put the last two the other way around.
  names: List<Text> = ["", "Z", "fen", "fen 10", "fen 9", "z", "é", "～", "🐞"]
  survey = survey_of(names.reversed().map(name => sheet(name, "spring", [1])))
  expect ranking(survey.compare("spring")) == names
  expect survey.compare("spring", 2).left_out.map(site => site.name) == names
}

fn poorer(comparison: Comparison) -> List<(Text, List<Text>)> {
  comparison.compared.map(site => (site.name, site.clearly_richer_than))
}

test "a site is clearly richer when its range is more than a species above the other's" {
  // At 50, fen's range is above heath's, but by less than a species.
  expect poorer(four_sites().compare("spring")) == [("wood", ["heath"]), ("fen", []), ("heath", [])]
  expect poorer(four_sites().compare("spring", 80)) == [("fen", ["heath"]), ("heath", [])]
}

test "a gap of exactly one species isn't clear" {
  var survey = even_sites()
  _ = survey.submit(sheet("dune", "spring", [2, 2, 2, 2, 2]))

  // Dune's range starts at 4.5, and those of Heath and fen end at 3.5.
  expect poorer(survey.compare("spring"))
    == [("dune", ["wood"]), ("moor", []), ("Heath", []), ("fen", []), ("wood", [])]
}

test "a site with no spread isn't clearly richer for two more species" {
  spring = survey_of([
    sheet("fen", "spring", [26, 10, 7, 4, 2, 1]),
    sheet("wood", "spring", [25, 16, 8, 1]),
    sheet("heath", "spring", [30, 19, 1]),
  ]).compare("spring", 50)

  expect poorer(spring) == [("fen", ["heath"]), ("wood", []), ("heath", [])]
  expect spring.compared.map(site => figures(site.estimate))
    == [[6, 0, 5.5, 6.5], [4, 0, 3.5, 4.5], [3, 0, 2.5, 3.5]]
}

data ThreeSpecies { s0: UpTo999 = 0, s1: UpTo999 = 0, s2: UpTo999 = 0 }

test "no site is clearly richer in a protocol of three species" {
  sheets = [sheet("fen", "spring", [10, 10, 10]), sheet("wood", "spring", [30])]
  spring = survey_for<ThreeSpecies>(sheets).compare("spring", 30)
  expect poorer(spring) == [("fen", []), ("wood", [])]
  expect spring.compared.map(site => figures(site.estimate)) == [[3, 0, 2.5, 3], [1, 0, 1, 1.5]]
}

test "no site is clearly richer at an n of 3, which one tiny catch can set" {
  survey = survey_of([
    sheet("fen", "spring", List.filled(10, 10)),
    sheet("wood", "spring", [100]),
    sheet("ditch", "spring", [2, 1]),
  ])

  at_3 = survey.compare("spring")
  expect at_3.n == 3 and poorer(at_3) == [("fen", []), ("ditch", []), ("wood", [])]
  expect figures(at_3.compared[0].estimate) == [2.734694, 0, 2.234694, 3]

  at_4 = survey.compare("spring", 4)
  expect left_out(at_4) == [("ditch", 3)] and poorer(at_4) == [("fen", ["wood"]), ("wood", [])]
  expect figures(at_4.compared[0].estimate) == [3.483695, 0, 2.983695, 3.983695]
}

// Draws from a community of ten species, in which each is half as common as the last.
fn lucky_catch(edit rng: random.Rng, individuals: Int) -> List<Int> {
  weights = List.filled_by(10, at => F64(512 >> at))
  var counts = List.filled(10, 0)
  for _ in 0..individuals {
    counts[rng.weighted(weights) else panic("they're positive")] += 1
  }

  counts
}

test "under 4% of pairs of catches from one community are called clearly different" {
  individuals = each(20, 50, 200)
  var rng = random.new(1), different = 0
  for _ in 0..1000 {
    fen = sheet("fen", "spring", lucky_catch(edit rng, individuals))
    wood = sheet("wood", "spring", lucky_catch(edit rng, individuals))
    spring = survey_of([fen, wood]).compare("spring")
    different += spring.compared.sum(site => site.clearly_richer_than.size)
  }

  expect different < 40
}

test "poorer sites are named in ranked order" {
  survey = survey_of([
    sheet("bog", "spring", [14]),
    sheet("moor", "spring", [2, 2, 2, 2, 2, 2, 2]),
    sheet("wood", "spring", [4, 4, 3, 3]),
  ])

  expect poorer(survey.compare("spring"))
    == [("moor", ["wood", "bog"]), ("wood", ["bog"]), ("bog", [])]
}

test "a site with a wide range names fewer than one ranked below it" {
  survey = survey_of([
    sheet("fen", "spring", [19, 1, 1, 1, 1, 1]),
    sheet("moor", "spring", [5, 5, 5, 5, 4]),
    sheet("wood", "spring", [12, 12]),
    sheet("bog", "spring", [24]),
  ])

  expect poorer(survey.compare("spring"))
    == [("fen", ["bog"]), ("moor", ["wood", "bog"]), ("wood", []), ("bog", [])]
}

// Species that were caught once widen a range, so these sites' ends aren't in ranked order.
data Catch { common: Int, once: Int } where 1 <= common <= 7, 0 <= once <= 3

test "each of many sites names just its poorer ones, in ranked order" (catches: List<Catch>) {
  sheets = List.filled_by(catches.size, at => {
    counts = List.filled(catches[at].common, 20) + List.filled(catches[at].once, 1)
    sheet("site {at}", "spring", counts)
  })

  sites = survey_of(sheets).compare("spring").compared
  for site in sites {
    expect site.clearly_richer_than
      == sites.filter(other => site.estimate.low > other.estimate.high + 1).map(other => other.name)
  }
}
