// Makes an entry for each of a season's sites, as either compared or left out.
part of survey

// Returns a comparison whose sites aren't yet in order, and don't yet name any poorer ones.
fn list_sites(survey: Survey, season: Str, n: Int?) -> Comparison {
  proved require if n is some(size) { size >= 1 }
  claim never panics
  claim result.n == n
  claim lists_each_site_once(result, survey, season) and has_right_entries(result, survey, season)

  var comparison = Comparison { n, compared: [], left_out: [] }
  sites = warnings_by_site(survey, season)
  for name, warnings in sites {
    invariant has_right_entries(comparison, survey, season)
    invariant every other: Text {
      times_listed(comparison, other)
        == if sites.has(other) and not _rest.has(other) { 1 } else { 0 }
    }

    match take entry_for(survey, name, season, n, warnings) {
      :compared(site) => comparison.compared.push(site)
      :left_out(site) => comparison.left_out.push(site)
    }
  }

  comparison
}

type Entry = compared(ComparedSite) | left_out(LeftOutSite)

// A site is compared if there's an n and it caught at least that many.
fn entry_for(survey: Survey, name: Str, season: Str, n: Int?, warnings: Warnings) -> Entry {
  proved require if n is some(size) { size >= 1 }
  proved require are_warnings_for(warnings, survey, name, season)
  claim never panics
  claim match result {
    :compared(site) => site.name == name and is_compared(site, survey, season, n)
    :left_out(site) => site.name == name and is_left_out(site, survey, season, n)
  }

  missing_sheets = warnings.missing.keys()
  doubtful_sheets = warnings.doubtful.keys()
  found = survey.sample(name, season)
  individuals = found?.individuals() else 0
  if found is some(sample) and n is some(size) and sample.estimate(size) is some(estimate) {
    return :compared(ComparedSite {
      name,
      individuals,
      observed_species: sample.observed_species(),
      estimate,
      clearly_richer_than: [],
      missing_sheets,
      doubtful_sheets,
    })
  }

  :left_out(LeftOutSite { name, individuals, missing_sheets, doubtful_sheets })
}

// The claims are written in terms of these definitions.

// Every site with a sheet in the season is listed exactly once, and no other is.
spec fn lists_each_site_once(comparison: Comparison, survey: Survey, season: Str) -> Bool {
  every name: Text {
    times_listed(comparison, name) == if has_sheet_in_season(survey, name, season) { 1 } else { 0 }
  }
}

spec fn times_listed(comparison: Comparison, name: Str) -> Int {
  comparison.compared.count(site => site.name == name)
    + comparison.left_out.count(site => site.name == name)
}

// Each site is in the right one of the two lists, with its own figures and warnings.
spec fn has_right_entries(comparison: Comparison, survey: Survey, season: Str) -> Bool {
  (every site in comparison.compared { is_compared(site, survey, season, comparison.n) })
    and every site in comparison.left_out { is_left_out(site, survey, season, comparison.n) }
}

spec fn is_compared(site: ComparedSite, survey: Survey, season: Str, n: Int?) -> Bool {
  survey.samples.get((site.name, season)) is some(sample)
    and n is some(size)
    and site.individuals == sample.totals.sum()
    and site.individuals >= size
    and site.observed_species == sample.totals.count(total => total > 0)
    and is_estimate(site.estimate, sample.totals, size)
    and lists_missing(site.missing_sheets, survey, site.name, season)
    and lists_doubtful(site.doubtful_sheets, survey, site.name, season)
}

spec fn is_left_out(site: LeftOutSite, survey: Survey, season: Str, n: Int?) -> Bool {
  site.individuals == catch_at(survey, site.name, season)
    and (if n is some(size) { site.individuals < size })
    and lists_missing(site.missing_sheets, survey, site.name, season)
    and lists_doubtful(site.doubtful_sheets, survey, site.name, season)
}

spec fn catch_at(survey: Survey, site: Str, season: Str) -> Int {
  if survey.samples.get((site, season)) is some(sample) { sample.totals.sum() } else { 0 }
}
