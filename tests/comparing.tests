// Reads which of a season's sites are compared, and at what n, as another program would.
import traptally { Comparison, InvalidEffort }
import ./helpers { figures, four_sites, left_out, ranking, sheet, survey_of }

test "a site is compared at any n up to its catch, with its own sample's estimate" {
  survey = survey_of([sheet("fen", "spring", [5, 3, 1, 1, 1])])
  fen = survey.sample("fen", "spring") else panic("the sheet was accepted")
  n = each(1..=11)
  expect fen.estimate(n) == survey.compare("spring", n).compared[0].estimate
  expect fen.estimate(12) is none and fen.estimate(-1) is none
}

test "without an n, sites are compared at the season's smallest catch that isn't 0" {
  spring = four_sites().compare("spring")
  expect spring.n == 50 and left_out(spring) == [("bog", 0)]
  expect spring.compared.map(site => (site.name, site.observed_species, site.individuals))
    == [("wood", 8, 50), ("fen", 9, 241), ("heath", 3, 80)]
  expect spring.compared.map(site => figures(site.estimate)) == [
    [8, 0.685994, 6.628012, 9.371988],
    [6.217043, 1.092001, 4.033041, 8.401045],
    [2.624938, 0.306161, 2.012616, 3.237260],
  ]
}

test "a site that caught fewer than n is left out" {
  survey = four_sites()
  at_80 = survey.compare("spring", 80)
  expect at_80.n == 80 and ranking(at_80) == ["fen", "heath"]
  expect at_80.compared.map(site => figures(site.estimate))
    == [[6.982572, 0.981796, 5.018980, 8.946164], [3, 0, 2.5, 3.5]]
  expect left_out(at_80) == [("bog", 0), ("wood", 50)]
  expect ranking(survey.compare("spring", 81)) == ["fen"]

  beyond = survey.compare("spring", each(242, Int.max_value()))
  expect beyond.compared.is_empty()
  expect left_out(beyond) == [("bog", 0), ("fen", 241), ("heath", 80), ("wood", 50)]
}

test "an n under 1 is refused" {
  n = each(0, -1, Int.min_value())
  expect four_sites().compare(each("spring", "winter"), n) fails InvalidEffort { .. }
  expect "{InvalidEffort { n: 0 }}"
    == "sites can't be compared at 0 individuals, since n must be at least 1"
}

test "a season in which nothing was caught has no n unless one is given" {
  survey = survey_of([
    sheet("moor", "autumn", [1000]),
    sheet("bog", "autumn", [0, 0]),
    sheet("fen", "spring", [1]),
  ])

  for n in [none, some(5)] {
    autumn = survey.compare("autumn", n)
    expect autumn.n == n and autumn.compared.is_empty()
    expect left_out(autumn) == [("bog", 0), ("moor", 0)]
    expect survey.compare("winter", n) == Comparison { n, compared: [], left_out: [] }
  }
}
