// Compares one season's sites at the same number of individuals.
part of survey

// Ranks the sites that caught at least n individuals in a season, and lists its other sites apart.
// Without an n, it uses the smallest catch that isn't 0. Fails if n is under 1.
pub fn Survey.compare(self, season: Str, n: Int? = none) -> Comparison fails InvalidEffort {
  claim never panics
  claim fails == (n is some(given) and given < 1)
  claim if succeeds {
    if n is none { is_smallest_catch(result.n, self, season) } else { result.n == n }
  }

  // Every site with a sheet in the season is listed exactly once, and no other is.
  claim if succeeds {
    every name: Text {
      result.compared.count(site => site.name == name)
          + result.left_out.count(site => site.name == name)
        == if has_sheet(self, name, season) { 1 } else { 0 }
    }
  }

  claim if succeeds {
    (every site in result.compared { is_compared(site, self, season, result.n) })
      and every site in result.left_out { is_left_out(site, self, season, result.n) }
  }

  // No held-back sheet drops out in silence, unless a later one was aggregated in its place.
  claim if succeeds {
    every held in @held_back {
      if held.sheet.season == season and not is_corrected(self, held) {
        warns_once(result, held.sheet)
      }
    }
  }

  claim if succeeds { is_ranked(result.compared) and names_poorer(result.compared) }
  claim if succeeds {
    every at in 1..result.left_out.size { result.left_out[at - 1].name <= result.left_out[at].name }
  }

  // A site is never clearly richer than itself, or than one ranked above it.
  claim if succeeds {
    every rank, site in result.compared {
      every above in 0..=rank {
        not site.clearly_richer_than.has(result.compared[above].name)
      }
    }
  }

  // A lead of two species or less is never called clear, however small the spreads are.
  claim if succeeds {
    every site in result.compared {
      every other in result.compared {
        if site.clearly_richer_than.has(other.name) {
          site.estimate.expected.units > other.estimate.expected.units + 2_000_000
        }
      }
    }
  }

  if n is some(given) and given < 1 { fail InvalidEffort { n: given } }
  effort = n else smallest_catch(self, season)

  var compared = List<ComparedSite>(), left_out = List<LeftOutSite>()
  sites = warnings_by_site(self, season)
  for name, warnings in sites {
    invariant every other: Text {
      compared.count(site => site.name == other) + left_out.count(site => site.name == other)
        == if sites.has(other) and not _rest.has(other) { 1 } else { 0 }
    }

    invariant every site in compared { is_compared(site, self, season, effort) }
    invariant every site in left_out { is_left_out(site, self, season, effort) }

    missing_sheets = warnings.missing.keys()
    doubtful_sheets = warnings.doubtful.keys()
    prove every label: Text { missing_sheets.has(label) == warnings.missing.has(label) }
    prove every label: Text { doubtful_sheets.has(label) == warnings.doubtful.has(label) }
    prove lists_missing(missing_sheets, self, name, season)
    prove lists_doubtful(doubtful_sheets, self, name, season)
    found = @sample(name, season)
    individuals = found?.individuals() else 0
    if found is some(sample) and effort is some(size) and sample.estimate(size) is some(estimate) {
      compared.push(ComparedSite {
        name,
        individuals,
        observed_species: sample.observed_species(),
        estimate,
        clearly_richer_than: [],
        missing_sheets,
        doubtful_sheets,
      })

      prove is_compared(compared[compared.size - 1], self, season, effort)
    } else {
      left_out.push(LeftOutSite { name, individuals, missing_sheets, doubtful_sheets })
      prove is_left_out(left_out[left_out.size - 1], self, season, effort)
    }
  }

  left_out.sort_by(site => site.name[..])
  compared = ranked(compared)
  proof only_names_lower_ranks(compared)
  proof only_names_distant_sites(compared, self, season, effort)
  comparison = Comparison { n: effort, compared, left_out }
  proof warns_of_each(comparison, self, season)
  comparison
}

// Returns none if no site caught anything.
fn smallest_catch(survey: Survey, season: Str) -> Int? {
  claim never panics
  claim is_smallest_catch(result, survey, season)

  var smallest: Int? = none
  for place, sample in survey.samples {
    individuals = sample.individuals()
    if place.1 == season and individuals > 0 {
      smallest = min(smallest else individuals, individuals)
    }
  }

  smallest
}

// The claims are written in terms of these definitions.

spec fn catch_at(survey: Survey, site: Str, season: Str) -> Int {
  if survey.samples.get((site, season)) is some(sample) { sample.totals.sum() } else { 0 }
}

spec fn is_smallest_catch(n: Int?, survey: Survey, season: Str) -> Bool {
  (every place, sample in survey.samples {
    if place.1 == season and sample.totals.sum() > 0 {
      n is some(size) and size <= sample.totals.sum()
    }
  })
    and if n is some(size) {
      size > 0 and any place, sample in survey.samples {
        place.1 == season and sample.totals.sum() == size
      }
    }
}

spec fn is_compared(site: ComparedSite, survey: Survey, season: Str, n: Int?) -> Bool {
  survey.samples.get((site.name, season)) is some(sample)
    and n is some(size)
    and site.individuals == sample.totals.sum()
    and site.individuals >= size
    and site.observed_species == sample.totals.count(total => total > 0)
    and is_estimate(site.estimate, sample.totals, size)
    and lists_missing(site.missing_sheets, survey, site.name, season)
    and lists_doubtful(site.doubtful_sheets, survey, site.name, season)
}

spec fn is_left_out(site: LeftOutSite, survey: Survey, season: Str, n: Int?) -> Bool {
  site.individuals == catch_at(survey, site.name, season)
    and (if n is some(size) { site.individuals < size })
    and lists_missing(site.missing_sheets, survey, site.name, season)
    and lists_doubtful(site.doubtful_sheets, survey, site.name, season)
}
