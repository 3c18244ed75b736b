// Compares one season's sites at the same number of individuals.
part of survey

// Ranks the sites that caught at least n individuals in a season, and lists its other sites apart.
// Without an n, it uses the smallest catch that isn't 0. Fails if n is under 1.
pub fn Survey.compare(self, season: Str, n: Int? = none) -> Comparison fails InvalidEffort {
  claim never panics
  claim fails == (n is some(given) and given < 1)
  claim if succeeds {
    if n is none { is_smallest_catch(result.n, self, season) } else { result.n == n }
  }

  claim if succeeds { lists_each_site_once(result, self, season) }
  claim if succeeds { has_right_entries(result, self, season) }

  // No held-back sheet drops out in silence, unless a later one was aggregated in its place.
  claim if succeeds {
    every held in @held_back {
      if held.sheet.season == season and not is_corrected(self, held) {
        warns_once(result, held.sheet)
      }
    }
  }

  claim if succeeds {
    is_ranked(result.compared)
      and every site in result.compared { lists_poorer(site, result.compared) }
  }

  claim if succeeds {
    every at in 1..result.left_out.size { result.left_out[at - 1].name <= result.left_out[at].name }
  }

  // A site is never clearly richer than itself, or than one ranked above it.
  claim if succeeds {
    every rank, site in result.compared {
      every above in 0..=rank {
        not site.clearly_richer_than.has(result.compared[above].name)
      }
    }
  }

  // A lead of two species or less is never called clear, however small the spreads are.
  claim if succeeds {
    every site in result.compared {
      every other in result.compared {
        if site.clearly_richer_than.has(other.name) {
          site.estimate.expected.units > other.estimate.expected.units + 2 * promised.one_species
        }
      }
    }
  }

  if n is some(given) and given < 1 { fail InvalidEffort { n: given } }
  effort = n else smallest_catch(self, season)

  var comparison = list_sites(self, season, effort)
  comparison.left_out.sort_by(site => site.name[..])
  comparison.compared = ranked(take comparison.compared)

  proof only_names_distant_sites(comparison.compared, self, season, effort)
  proof warns_of_each(comparison, self, season)
  comparison
}

// Returns none if no site caught anything.
fn smallest_catch(survey: Survey, season: Str) -> Int? {
  claim never panics
  claim is_smallest_catch(result, survey, season)

  var smallest: Int? = none
  for place, sample in survey.samples {
    individuals = sample.individuals()
    if place.1 == season and individuals > 0 {
      smallest = min(smallest else individuals, individuals)
    }
  }

  smallest
}

// The claims are written in terms of these definitions.

spec fn is_smallest_catch(n: Int?, survey: Survey, season: Str) -> Bool {
  (every place, sample in survey.samples {
    if place.1 == season and sample.totals.sum() > 0 {
      n is some(size) and size <= sample.totals.sum()
    }
  })
    and if n is some(size) {
      size > 0 and any place, sample in survey.samples {
        place.1 == season and sample.totals.sum() == size
      }
    }
}
