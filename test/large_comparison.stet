// Compares 100,000 sites, which has to take under 5 seconds in any season whose answer lists only
// a few names for each.
import traptally { Comparison, Survey }
import /tests/helpers { TenSpecies, figures, sheet }

const ten_species: List<Int> = [10, 9, 8, 7, 6, 5, 4, 3, 2, 1]

fn timed_comparison(shape: Str, survey: Survey) -> Comparison {
  started = Clock.monotonic()
  spring = survey.compare("spring", 55)
  took = Clock.monotonic() - started
  Console.print("With {shape}, the comparison took {took}.")
  if took >= 5s { panic("the comparison is too slow") }
  spring
}

fn check_one_poor_site() {
  var survey = Survey.of<TenSpecies>()
  for number in 0..100_000 {
    _ = survey.submit(sheet("site {number}", "spring", ten_species))
  }

  _ = survey.submit(sheet("poor", "spring", [55]))

  sites = timed_comparison("one poor site", survey).compared
  if sites.size != 100_001 { panic("sites were lost") }
  poor = sites[100_000]
  if poor.name != "poor" or figures(poor.estimate) != [1, 0, 1, 1.5] {
    panic("the last site is wrong")
  }

  for site in sites[..100_000] {
    if figures(site.estimate) != [10, 0, 9.5, 10] { panic("an estimate is wrong") }
    if site.clearly_richer_than != ["poor"] { panic("the poorer sites are wrong") }
  }
}

// Deals catches out to 100,000 sites in turn, adds one odd site, and counts the names that the
// answer lists. A site that's dealt several catches has a sheet for each, with the same label.
fn check_names(shape: Str, deals: [List<List<Int>>], odd: [Int], names: Int) {
  var survey = Survey.of<TenSpecies>()
  for number in 0..100_000 {
    for counts in deals[number % deals.size] {
      _ = survey.submit(sheet("site {number}", "spring", counts))
    }
  }

  _ = survey.submit(sheet("odd", "spring", odd))

  spring = timed_comparison(shape, survey)
  if spring.compared.size + spring.left_out.size != 100_001 { panic("sites were lost") }
  listed = spring.compared.sum(
    site => site.clearly_richer_than.size + site.missing_sheets.size + site.doubtful_sheets.size
  ) + spring.left_out.sum(site => site.missing_sheets.size + site.doubtful_sheets.size)
  if listed != names { panic("the answer lists {listed} names") }
}

fn main() {
  check_one_poor_site()
  check_names("every site tied", [[ten_species]], odd: ten_species, names: 0)
  check_names("one rich site", [[[55]]], odd: ten_species, names: 100_000)

  // The odd site is ranked between the two kinds. Those below it have ranges too wide to be named.
  check_names(
    "the poor site in the middle",
    [[ten_species], [[50, 1, 1, 1, 1, 1]]],
    odd: [8, 8, 8, 8, 8, 8, 7],
    names: 50_000,
  )

  check_names(
    "a missing or doubtful sheet at each site",
    [[[1000]], [[5], [5]], [ten_species, [1000]]],
    odd: ten_species,
    names: 100_000,
  )
}
