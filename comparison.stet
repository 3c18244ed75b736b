// Compares one season's sites at the same number of individuals.
part of survey

// `n` is the number of individuals that the sites are compared at. `compared` is in ranked order,
// and `left_out` is in order of name.
pub data Comparison { n: Int?, compared: List<ComparedSite>, left_out: List<LeftOutSite> }

// `clearly_richer_than` has other sites' names, in ranked order. `missing_sheets` has the labels
// that were held back and have no aggregated sheet, in the order first submitted. `doubtful_sheets`
// has those that were held back after one was aggregated, in the order of those later sheets.
pub data ComparedSite {
  name: Text,
  individuals: Int,
  observed_species: Int,
  estimate: Estimate,
  clearly_richer_than: List<Text>,
  missing_sheets: List<Text>,
  doubtful_sheets: List<Text>,
}

// A site that caught too few to be compared.
pub data LeftOutSite {
  name: Text,
  individuals: Int,
  missing_sheets: List<Text>,
  doubtful_sheets: List<Text>,
}

pub data InvalidEffort { n: Int }

InvalidEffort is Shown {
  fn text(self) -> Text {
    "sites can't be compared at {@n} individuals, since n must be at least 1"
  }
}

// Ranks the sites that caught at least n individuals in a season, and lists its other sites apart.
// Without an n, it uses the smallest catch that isn't 0. Fails if n is under 1.
pub fn Survey.compare(self, season: Str, n: Int? = none) -> Comparison fails InvalidEffort {
  claim never panics
  claim fails == (n is some(given) and given < 1)
  claim if succeeds {
    if n is none { is_smallest_catch(result.n, self, season) } else { result.n == n }
  }

  // Every site with a sheet in the season is listed exactly once, and no other is.
  claim if succeeds {
    every name: Text {
      result.compared.count(site => site.name == name)
          + result.left_out.count(site => site.name == name)
        == if has_sheet(self, name, season) { 1 } else { 0 }
    }
  }

  claim if succeeds {
    (every site in result.compared { is_compared(site, self, season, result.n) })
      and every site in result.left_out { is_left_out(site, self, season, result.n) }
  }

  // No held-back sheet drops out in silence, unless a later one was aggregated in its place.
  claim if succeeds {
    every held in @held_back {
      if held.sheet.season == season and not is_corrected(self, held) {
        warns_once(result, held.sheet)
      }
    }
  }

  claim if succeeds { is_ranked(result.compared) and names_poorer(result.compared) }
  claim if succeeds {
    every at in 1..result.left_out.size { result.left_out[at - 1].name <= result.left_out[at].name }
  }

  // A site is never clearly richer than itself, or than one ranked above it.
  claim if succeeds {
    every rank, site in result.compared {
      every above in 0..=rank {
        not site.clearly_richer_than.has(result.compared[above].name)
      }
    }
  }

  // A lead of two species or less is never called clear, however small the spreads are.
  claim if succeeds {
    every site in result.compared {
      every other in result.compared {
        if site.clearly_richer_than.has(other.name) {
          site.estimate.expected.units > other.estimate.expected.units + 2_000_000
        }
      }
    }
  }

  if n is some(given) and given < 1 { fail InvalidEffort { n: given } }
  effort = n else smallest_catch(self, season)

  var compared = List<ComparedSite>(), left_out = List<LeftOutSite>()
  sites = warnings_by_site(self, season)
  for name, warnings in sites {
    invariant every other: Text {
      compared.count(site => site.name == other) + left_out.count(site => site.name == other)
        == if sites.has(other) and not _rest.has(other) { 1 } else { 0 }
    }

    invariant every site in compared { is_compared(site, self, season, effort) }
    invariant every site in left_out { is_left_out(site, self, season, effort) }

    missing_sheets = warnings.missing.keys()
    doubtful_sheets = warnings.doubtful.keys()
    prove every label: Text { missing_sheets.has(label) == warnings.missing.has(label) }
    prove every label: Text { doubtful_sheets.has(label) == warnings.doubtful.has(label) }
    prove lists_missing(missing_sheets, self, name, season)
    prove lists_doubtful(doubtful_sheets, self, name, season)
    found = @sample(name, season)
    individuals = found?.individuals() else 0
    if found is some(sample) and effort is some(size) and sample.estimate(size) is some(estimate) {
      compared.push(ComparedSite {
        name,
        individuals,
        observed_species: sample.observed_species(),
        estimate,
        clearly_richer_than: [],
        missing_sheets,
        doubtful_sheets,
      })

      prove is_compared(compared[compared.size - 1], self, season, effort)
    } else {
      left_out.push(LeftOutSite { name, individuals, missing_sheets, doubtful_sheets })
      prove is_left_out(left_out[left_out.size - 1], self, season, effort)
    }
  }

  left_out.sort_by(site => site.name[..])
  compared = ranked(compared)
  proof only_names_lower_ranks(compared)
  proof only_names_distant_sites(compared, self, season, effort)
  comparison = Comparison { n: effort, compared, left_out }
  proof warns_of_each(comparison, self, season)
  comparison
}

// Puts the sites in order, and fills in which others each one is clearly richer than.
fn ranked(take sites: List<ComparedSite>) -> List<ComparedSite> {
  proved require every site in sites { has_ordered_range(site.estimate) }
  claim never panics
  claim is_ranked(result) and names_poorer(result)
  claim every name: Text {
    result.count(site => site.name == name) == (old sites).count(site => site.name == name)
  }

  claim every site in result {
    any before in old sites {
      identical(site, ComparedSite { ..before, clearly_richer_than: site.clearly_richer_than })
    }
  }

  sites.sort_by(site => (-site.estimate.expected, site.name[..]))
  name_poorer_sites(edit sites)
  sites
}

// Gives each site the names of those whose ranges end more than one whole species below its own.
//
// Trying every pair would take too long. So this goes from the highest low end to the lowest, since
// each site's poorer ones are then among those of the site before. Every pass but the first only
// looks at as many sites as the last one named.
fn name_poorer_sites(edit sites: List<ComparedSite>) {
  proved require every site in sites { has_ordered_range(site.estimate) }
  claim never panics
  claim names_poorer(sites)
  claim has_same_figures(sites, old sites)

  var poorer = List.filled_by(sites.size, rank => rank)
  by_low_end = poorer.sorted_by(rank => -sites[rank].estimate.low)
  for at, rank in by_low_end {
    invariant has_same_figures(sites, old sites)
    invariant every other in poorer { 0 <= other < sites.size }
    invariant every later in by_low_end[at..] {
      every other, site in old sites {
        if is_clearly_richer((old sites)[later], site) { poorer.has(other) }
      }
    }

    invariant every done in by_low_end[..at] { lists_poorer(sites[done], old sites) }

    low = sites[rank].estimate.low
    poorer.retain(other => low - sites[other].estimate.high > 1)
    sites[rank].clearly_richer_than = poorer.map(other => sites[other].name)
  }
}

// Returns none if no site caught anything.
fn smallest_catch(survey: Survey, season: Str) -> Int? {
  claim never panics
  claim is_smallest_catch(result, survey, season)

  var smallest: Int? = none
  for place, sample in survey.samples {
    individuals = sample.individuals()
    if place.1 == season and individuals > 0 {
      smallest = min(smallest else individuals, individuals)
    }
  }

  smallest
}

// The labels at one site whose held-back sheets a comparison warns of.
data Warnings { missing: Set<Text> = Set(), doubtful: Set<Text> = Set() }

// Returns the warnings for each of a season's sites. That includes a site with none, and one that
// has no sample because its sheets were all held back.
fn warnings_by_site(survey: Survey, season: Str) -> Map<Text, Warnings> {
  claim never panics
  claim every name: Text { result.has(name) == has_sheet(survey, name, season) }
  claim every name, warnings in result {
    every label: Text {
      warnings.missing.has(label) == is_missing(survey, name, season, label)
        and warnings.doubtful.has(label) == is_doubtful(survey, name, season, label)
    }
  }

  var sites = Map<Text, Warnings>()
  for place, _ in survey.samples {
    invariant every name: Text {
      sites.has(name) == (survey.samples.has((name, season)) and not _rest.has((name, season)))
    }

    invariant every _, warnings in sites {
      warnings.missing.is_empty() and warnings.doubtful.is_empty()
    }

    if place.1 == season { sites[place.0] = Warnings {} }
  }

  for at, held in survey.held_back {
    invariant every name: Text {
      sites.has(name)
        == (survey.samples.has((name, season)) or has_site(survey.held_back[..at], name, season))
    }

    invariant every name, warnings in sites {
      every label: Text {
        warnings.missing.has(label)
          == (not is_aggregated(survey, name, season, label)
            and has_label(survey.held_back[..at], name, season, label))
      }
    }

    invariant every name, warnings in sites {
      every label: Text {
        warnings.doubtful.has(label)
          == (number_of(survey.samples.get((name, season)), label) is some(aggregated)
            and has_label_after(aggregated, survey.held_back[..at], name, season, label))
      }
    }

    sheet = held.sheet
    if sheet.season != season { continue }
    edit warnings = sites.get_or_insert(sheet.site, Warnings {})

    // This goes by the numbers and not by the sheet's problems, which a rename doesn't update.
    match survey.sample(sheet.site, season)?.labels.get(sheet.label) {
      none => warnings.missing.add(sheet.label)
      some(aggregated) if aggregated < held.number => warnings.doubtful.add(sheet.label)
      some(_) => {}  // The later sheet is taken as its corrected copy.
    }
  }

  sites
}

// The claims are written in terms of these definitions.

spec fn has_site(held_back: [HeldBack], site: Str, season: Str) -> Bool {
  any held in held_back { held.sheet.site == site and held.sheet.season == season }
}

spec fn has_label(held_back: [HeldBack], site: Str, season: Str, label: Str) -> Bool {
  any held in held_back {
    held.sheet.site == site and held.sheet.season == season and held.sheet.label == label
  }
}

spec fn has_label_after(
  number: Int,
  held_back: [HeldBack],
  site: Str,
  season: Str,
  label: Str,
) -> Bool {
  any held in held_back {
    held.sheet.site == site
      and held.sheet.season == season
      and held.sheet.label == label
      and held.number > number
  }
}

spec fn has_sheet(survey: Survey, site: Str, season: Str) -> Bool {
  survey.samples.has((site, season)) or has_site(survey.held_back, site, season)
}

spec fn catch_at(survey: Survey, site: Str, season: Str) -> Int {
  if survey.samples.get((site, season)) is some(sample) { sample.totals.sum() } else { 0 }
}

spec fn is_smallest_catch(n: Int?, survey: Survey, season: Str) -> Bool {
  (every place, sample in survey.samples {
    if place.1 == season and sample.totals.sum() > 0 {
      n is some(size) and size <= sample.totals.sum()
    }
  })
    and if n is some(size) {
      size > 0 and any place, sample in survey.samples {
        place.1 == season and sample.totals.sum() == size
      }
    }
}

spec fn is_aggregated(survey: Survey, site: Str, season: Str, label: Str) -> Bool {
  survey.samples.get((site, season)) is some(sample) and sample.labels.has(label)
}

spec fn is_missing(survey: Survey, site: Str, season: Str, label: Str) -> Bool {
  not is_aggregated(survey, site, season, label)
    and has_label(survey.held_back, site, season, label)
}

spec fn lists_missing(labels: [Text], survey: Survey, site: Str, season: Str) -> Bool {
  every label: Text { labels.has(label) == is_missing(survey, site, season, label) }
}

spec fn is_doubtful(survey: Survey, site: Str, season: Str, label: Str) -> Bool {
  number_of(survey.samples.get((site, season)), label) is some(aggregated)
    and has_label_after(aggregated, survey.held_back, site, season, label)
}

spec fn lists_doubtful(labels: [Text], survey: Survey, site: Str, season: Str) -> Bool {
  every label: Text {
    labels.has(label) == is_doubtful(survey, site, season, label)
  }
}

spec fn is_corrected(survey: Survey, held: HeldBack) -> Bool {
  survey.samples.get((held.sheet.site, held.sheet.season)) is some(sample)
    and sample.labels.get(held.sheet.label) is some(aggregated)
    and aggregated > held.number
}

// The sheet's site lists its label as missing or as doubtful, and not as both.
spec fn warns_once(comparison: Comparison, sheet: Transcript) -> Bool {
  (any site in comparison.compared {
    site.name == sheet.site
      and site.missing_sheets.has(sheet.label) != site.doubtful_sheets.has(sheet.label)
  })
    or any site in comparison.left_out {
      site.name == sheet.site
        and site.missing_sheets.has(sheet.label) != site.doubtful_sheets.has(sheet.label)
    }
}

spec fn is_compared(site: ComparedSite, survey: Survey, season: Str, n: Int?) -> Bool {
  survey.samples.get((site.name, season)) is some(sample)
    and n is some(size)
    and site.individuals == sample.totals.sum()
    and site.individuals >= size
    and site.observed_species == sample.totals.count(total => total > 0)
    and is_estimate(site.estimate, sample.totals, size)
    and lists_missing(site.missing_sheets, survey, site.name, season)
    and lists_doubtful(site.doubtful_sheets, survey, site.name, season)
}

spec fn is_left_out(site: LeftOutSite, survey: Survey, season: Str, n: Int?) -> Bool {
  site.individuals == catch_at(survey, site.name, season)
    and (if n is some(size) { site.individuals < size })
    and lists_missing(site.missing_sheets, survey, site.name, season)
    and lists_doubtful(site.doubtful_sheets, survey, site.name, season)
}

spec fn is_ranked(sites: [ComparedSite]) -> Bool {
  every rank, site in sites {
    every above in sites[..rank] {
      above.estimate.expected > site.estimate.expected
        or (above.estimate.expected == site.estimate.expected and above.name <= site.name)
    }
  }
}

spec fn is_clearly_richer(site: ComparedSite, other: ComparedSite) -> Bool {
  site.estimate.low.units > other.estimate.high.units + 1_000_000
}

spec fn lists_poorer(site: ComparedSite, sites: [ComparedSite]) -> Bool {
  every name: Text {
    site.clearly_richer_than.has(name)
      == any other in sites { other.name == name and is_clearly_richer(site, other) }
  }
}

spec fn names_poorer(sites: [ComparedSite]) -> Bool {
  every site in sites { lists_poorer(site, sites) }
}

// The sites are in the same order, and only differ in which others they name.
spec fn has_same_figures(after: [ComparedSite], before: [ComparedSite]) -> Bool {
  after.size == before.size and every rank, site in after {
    identical(site, ComparedSite { ..before[rank], clearly_richer_than: site.clearly_richer_than })
  }
}

spec fn has_ordered_range(estimate: Estimate) -> Bool {
  0 <= estimate.low <= estimate.expected <= estimate.high
}

proof fn only_names_lower_ranks(sites: [ComparedSite]) {
  require is_ranked(sites), names_poorer(sites)
  require every site in sites { has_ordered_range(site.estimate) }
  require every name: Text { sites.count(site => site.name == name) <= 1 }
  claim every rank, site in sites {
    every above in 0..=rank { not site.clearly_richer_than.has(sites[above].name) }
  }

  has_distinct_sites(sites)
}

proof fn has_distinct_sites(sites: [ComparedSite]) {
  require every name: Text { sites.count(site => site.name == name) <= 1 }
  claim every i, site in sites {
    every j, other in sites { i == j or site.name != other.name }
  } by {
    prove sites.count(each => each.name == site.name) <= 1
  }
}

// If one range is over a species above another, the ends that face each other weren't cut off.
proof fn only_names_distant_sites(sites: [ComparedSite], survey: Survey, season: Str, n: Int?) {
  require names_poorer(sites), every site in sites { is_compared(site, survey, season, n) }
  require every name: Text { sites.count(site => site.name == name) <= 1 }
  require n is not some(0)
  claim every site in sites {
    every other in sites {
      if site.clearly_richer_than.has(other.name) {
        site.estimate.expected.units > other.estimate.expected.units + 2_000_000
      }
    }
  }

  has_distinct_sites(sites)
  prove every site in sites {
    n is some(size) and has_reach(site.estimate, min(size, survey.fields.size))
  }
}

spec fn has_reach(estimate: Estimate, most_species: Int) -> Bool {
  expected = estimate.expected.units
  1_000_000 <= estimate.low.units <= max(expected - 500_000, 1_000_000)
    and estimate.low <= estimate.high
    and min(expected + 500_000, most_species * 1_000_000)
      <= estimate.high.units
      <= most_species * 1_000_000
}

proof fn warns_of_each(comparison: Comparison, survey: Survey, season: Str) {
  require every name: Text {
    comparison.compared.count(site => site.name == name)
        + comparison.left_out.count(site => site.name == name)
      == if has_sheet(survey, name, season) { 1 } else { 0 }
  }

  require every site in comparison.compared { is_compared(site, survey, season, comparison.n) }
  require every site in comparison.left_out { is_left_out(site, survey, season, comparison.n) }
  claim every held in survey.held_back {
    if held.sheet.season == season and not is_corrected(survey, held) {
      warns_once(comparison, held.sheet)
    }
  }

  prove every held in survey.held_back {
    if held.sheet.season == season and not is_corrected(survey, held) {
      warns_once(comparison, held.sheet)
    }
  } by {
    is_not_also_aggregated(survey, held)
    prove has_sheet(survey, held.sheet.site, held.sheet.season)
    prove is_corrected(survey, held)
      or is_missing(survey, held.sheet.site, held.sheet.season, held.sheet.label)
        != is_doubtful(survey, held.sheet.site, held.sheet.season, held.sheet.label)
  }
}

// No number is in two places, so an aggregated sheet is either before or after a held-back one.
proof fn is_not_also_aggregated(survey: Survey, held: HeldBack) {
  require any other in survey.held_back { other.number == held.number }
  claim number_of(survey.samples.get((held.sheet.site, held.sheet.season)), held.sheet.label)
    != held.number

  prove survey.held_back.count(other => other.number == held.number) >= 1

  if survey.samples.get((held.sheet.site, held.sheet.season)) is some(sample) {
    prove not sample.labels.values().has(held.number)
  }
}
