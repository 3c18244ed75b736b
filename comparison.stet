// Compares one season's sites at the same number of individuals.
part of survey

// `n` is the number of individuals that the sites are compared at. `compared` is in ranked order,
// and `left_out` is in order of name.
pub data Comparison { n: Int?, compared: List<ComparedSite>, left_out: List<LeftOutSite> }

// `clearly_richer_than` has other sites' names, in ranked order. `missing_sheets` has the labels
// that were held back and have no aggregated sheet, in the order first submitted.
pub data ComparedSite {
  name: Text,
  individuals: Int,
  observed_species: Int,
  estimate: Estimate,
  clearly_richer_than: List<Text>,
  missing_sheets: List<Text>,
}

// A site that caught too few to be compared.
pub data LeftOutSite { name: Text, individuals: Int, missing_sheets: List<Text> }

pub data InvalidEffort { n: Int }

InvalidEffort is Shown {
  fn text(self) -> Text {
    "sites can't be compared at {@n} individuals, since n must be at least 1"
  }
}

// Ranks the sites that caught at least n individuals in a season, and lists its other sites apart.
// Without an n, it uses the smallest catch that isn't 0. Fails if n is under 1.
pub fn Survey.compare(self, season: Str, n: Int? = none) -> Comparison fails InvalidEffort {
  if n is some(given) and given < 1 { fail InvalidEffort { n: given } }
  effort = n else smallest_catch(self, season)

  var compared = List<ComparedSite>(), left_out = List<LeftOutSite>()
  for name, labels in missing_by_site(self, season) {
    missing_sheets = labels.keys()
    found = @sample(name, season)
    individuals = found?.individuals() else 0
    if found is some(sample) and effort is some(size) and sample.estimate(size) is some(estimate) {
      compared.push(ComparedSite {
        name,
        individuals,
        observed_species: sample.observed_species(),
        estimate,
        clearly_richer_than: [],
        missing_sheets,
      })
    } else {
      left_out.push(LeftOutSite { name, individuals, missing_sheets })
    }
  }

  left_out.sort_by(site => site.name[..])
  Comparison { n: effort, compared: ranked(compared), left_out }
}

// Puts the sites in order, and fills in which others each one is clearly richer than.
fn ranked(take sites: List<ComparedSite>) -> List<ComparedSite> {
  in_order = sites.sorted_by(site => (-site.estimate.expected, site.name[..]))
  in_order.map(site => ComparedSite {
    ..site,
    clearly_richer_than: clearly_poorer(site.estimate, in_order),
  })
}

// Returns the names of the sites whose ranges end more than one whole species below this one's.
fn clearly_poorer(estimate: Estimate, sites: [ComparedSite]) -> List<Text> {
  sites.filter_map(other => if estimate.low - other.estimate.high > 1 { other.name } else { none })
}

// Returns none if no site caught anything.
fn smallest_catch(survey: Survey, season: Str) -> Int? {
  var smallest: Int? = none
  for place, sample in survey.samples {
    individuals = sample.individuals()
    if place.1 == season and individuals > 0 {
      smallest = min(smallest else individuals, individuals)
    }
  }

  smallest
}

// Returns the labels of the missing sheets at each of a season's sites. That includes a site with
// none missing, and one that has no sample because its sheets were all held back.
fn missing_by_site(survey: Survey, season: Str) -> Map<Text, Set<Text>> {
  var sites = Map<Text, Set<Text>>()
  for place, _ in survey.samples {
    if place.1 == season { sites[place.0] = Set() }
  }

  for held in survey.held_back {
    sheet = held.sheet
    if sheet.season == season
        and survey.sample(sheet.site, season)?.labels.get(sheet.label) is none {
      sites.get_or_insert(sheet.site, Set()).add(sheet.label)
    }
  }

  sites
}
