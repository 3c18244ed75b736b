// Ranks the compared sites, and finds which others each one is clearly richer than.
part of survey

// Puts the sites in order, and fills in which others each one is clearly richer than.
fn ranked(take sites: List<ComparedSite>) -> List<ComparedSite> {
  proved require every site in sites { has_ordered_range(site.estimate) }
  claim never panics
  claim is_ranked(result) and every site in result { lists_poorer(site, result) }
  claim every name: Text {
    result.count(site => site.name == name) == (old sites).count(site => site.name == name)
  }

  claim every site in result {
    any before in old sites {
      identical(site, ComparedSite { ..before, clearly_richer_than: site.clearly_richer_than })
    }
  }

  sites.sort_by(site => (-site.estimate.expected, site.name[..]))
  fill_in_clearly_richer_than(edit sites)
  sites
}

// Gives each site the names of those whose ranges end more than one whole species below its own.
//
// Trying every pair would take too long. So this goes from the highest low end to the lowest, since
// each site's poorer ones are then among those of the site before. Every pass but the first only
// looks at as many sites as the last one named.
fn fill_in_clearly_richer_than(edit sites: List<ComparedSite>) {
  proved require every site in sites { has_ordered_range(site.estimate) }
  claim never panics
  claim every site in sites { lists_poorer(site, sites) }
  claim has_same_figures(sites, old sites)

  var poorer = List.filled_by(sites.size, rank => rank)
  by_low_end = poorer.sorted_by(rank => -sites[rank].estimate.low)
  for at, rank in by_low_end {
    invariant has_same_figures(sites, old sites)
    invariant every other in poorer { 0 <= other < sites.size }
    invariant every later in by_low_end[at..] {
      every other, site in old sites {
        if is_clearly_richer((old sites)[later], site) { poorer.has(other) }
      }
    }

    invariant every done in by_low_end[..at] { lists_poorer(sites[done], old sites) }

    low = sites[rank].estimate.low
    poorer.retain(other => low - sites[other].estimate.high > 1)
    sites[rank].clearly_richer_than = poorer.map(other => sites[other].name)
  }
}

// The claims are written in terms of these definitions.

spec fn is_ranked(sites: [ComparedSite]) -> Bool {
  every rank, site in sites {
    every above in sites[..rank] {
      above.estimate.expected > site.estimate.expected
        or (above.estimate.expected == site.estimate.expected and above.name <= site.name)
    }
  }
}

spec fn is_clearly_richer(site: ComparedSite, other: ComparedSite) -> Bool {
  site.estimate.low.units > other.estimate.high.units + promised.one_species
}

// The site names exactly those of `sites` that it's clearly richer than.
spec fn lists_poorer(site: ComparedSite, sites: [ComparedSite]) -> Bool {
  every name: Text {
    site.clearly_richer_than.has(name)
      == any other in sites { other.name == name and is_clearly_richer(site, other) }
  }
}

// The sites are in the same order, and only differ in which others they name.
spec fn has_same_figures(after: [ComparedSite], before: [ComparedSite]) -> Bool {
  after.size == before.size and every rank, site in after {
    identical(site, ComparedSite { ..before[rank], clearly_richer_than: site.clearly_richer_than })
  }
}

spec fn has_ordered_range(estimate: Estimate) -> Bool {
  0 <= estimate.low <= estimate.expected <= estimate.high
}

spec fn has_reach(estimate: Estimate, most_species: Int) -> Bool {
  expected = estimate.expected.units
  promised.one_species
      <= estimate.low.units
      <= max(expected - promised.half_a_species, promised.one_species)
    and estimate.low <= estimate.high
    and min(expected + promised.half_a_species, most_species * promised.one_species)
      <= estimate.high.units
      <= most_species * promised.one_species
}

// If one range is over a species above another, the ends that face each other weren't cut off.
proof fn only_names_distant_sites(sites: [ComparedSite], survey: Survey, season: Str, n: Int?) {
  require every site in sites { lists_poorer(site, sites) }
  require every site in sites { is_compared(site, survey, season, n) }
  require every name: Text { sites.count(site => site.name == name) <= 1 }
  require n is not some(0)
  claim every site in sites {
    every other in sites {
      if site.clearly_richer_than.has(other.name) {
        site.estimate.expected.units > other.estimate.expected.units + 2 * promised.one_species
      }
    }
  }

  has_distinct_sites(sites)
  prove every site in sites {
    n is some(size) and has_reach(site.estimate, min(size, survey.fields.size))
  }
}

proof fn has_distinct_sites(sites: [ComparedSite]) {
  require every name: Text { sites.count(site => site.name == name) <= 1 }
  claim every i, site in sites {
    every j, other in sites { i == j or site.name != other.name }
  } by {
    prove sites.count(each => each.name == site.name) <= 1
  }
}
