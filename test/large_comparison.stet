// Compares 100,000 sites, which has to take under 5 seconds in any season whose answer lists only
// a few names for each.
import traptally { Comparison, Estimate, Richness, Survey, Transcript }

type Count = Int where 0 <= it <= 999

data Pitfall {
  s0: Count = 0,
  s1: Count = 0,
  s2: Count = 0,
  s3: Count = 0,
  s4: Count = 0,
  s5: Count = 0,
  s6: Count = 0,
  s7: Count = 0,
  s8: Count = 0,
  s9: Count = 0,
}

const ten_species: List<Int> = [10, 9, 8, 7, 6, 5, 4, 3, 2, 1]

// `first` has the counts of the protocol's first species, in order.
fn submit(edit survey: Survey, site: Str, first: [Int]) {
  counts = List.filled_by(first.size, at => ("s{at}", first[at]))
  _ = survey.submit(Transcript { label: "w1", site, season: "spring", counts })
}

fn timed_comparison(shape: Str, survey: Survey) -> Comparison {
  started = Clock.monotonic()
  spring = survey.compare("spring", 55)
  took = Clock.monotonic() - started
  Console.print("With {shape}, the comparison took {took}.")
  if took >= 5s { panic("the comparison is too slow") }
  spring
}

fn has_figures(estimate: Estimate, figures: [Richness]) -> Bool {
  [estimate.expected, estimate.spread, estimate.low, estimate.high] == figures
}

fn check_one_poor_site() {
  var survey = Survey.of<Pitfall>()
  for number in 0..100_000 { submit(edit survey, "site {number}", ten_species) }
  submit(edit survey, "poor", [55])

  sites = timed_comparison("one poor site", survey).compared
  if sites.size != 100_001 { panic("sites were lost") }
  poor = sites[100_000]
  if poor.name != "poor" or not has_figures(poor.estimate, [1, 0, 1, 1.5]) {
    panic("the last site is wrong")
  }

  for site in sites[..100_000] {
    if not has_figures(site.estimate, [10, 0, 9.5, 10]) { panic("an estimate is wrong") }
    if site.clearly_richer_than != ["poor"] { panic("the poorer sites are wrong") }
  }
}

// Deals catches out to 100,000 sites in turn, adds one odd site, and counts the names that the
// answer lists. A site that's dealt several catches has a sheet for each, with the same label.
fn check_names(shape: Str, deals: [List<List<Int>>], odd: [Int], names: Int) {
  var survey = Survey.of<Pitfall>()
  for number in 0..100_000 {
    for counts in deals[number % deals.size] { submit(edit survey, "site {number}", counts) }
  }

  submit(edit survey, "odd", odd)

  spring = timed_comparison(shape, survey)
  if spring.compared.size + spring.left_out.size != 100_001 { panic("sites were lost") }
  listed = spring.compared.sum(
    site => site.clearly_richer_than.size + site.missing_sheets.size + site.doubtful_sheets.size
  ) + spring.left_out.sum(site => site.missing_sheets.size + site.doubtful_sheets.size)
  if listed != names { panic("the answer lists {listed} names") }
}

fn main() {
  check_one_poor_site()
  check_names("every site tied", [[ten_species]], odd: ten_species, names: 0)
  check_names("one rich site", [[[55]]], odd: ten_species, names: 100_000)

  // The odd site is ranked between the two kinds. Those below it have ranges too wide to be named.
  check_names(
    "the poor site in the middle",
    [[ten_species], [[50, 1, 1, 1, 1, 1]]],
    odd: [8, 8, 8, 8, 8, 8, 7],
    names: 50_000,
  )

  check_names(
    "a missing or doubtful sheet at each site",
    [[[1000]], [[5], [5]], [ten_species, [1000]]],
    odd: ten_species,
    names: 100_000,
  )
}
