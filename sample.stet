// The aggregate of the accepted sheets from one site in one season.
import ./curve_laws { is_expected_richness }
import ./promised
import ./rarefaction { Richness, is_catch, max_individuals, richness_units }
import ./spread { Estimate, is_estimate }

// `species` has the protocol's field names, and `totals` has how many of each were caught. `sheets`
// has the numbers of the sheets that were added up, and `labels` finds one of those by its label.
// Callers read both as fields, so both are stored, though `sheets` is just the values of `labels`.
pub type Sample {
  pub readonly species: List<Text>,
  pub readonly totals: List<Int>,
  pub readonly sheets: List<Int>,
  pub readonly labels: Map<Text, Int>,
}
  claim @totals.size == @species.size and is_catch(@totals)

  // Each sheet has a label that no other sheet here has.
  claim @labels.values() == @sheets

internal fn Sample.empty(take species: List<Text>) -> Sample {
  Sample { totals: List.filled(species.size, 0), species, sheets: [], labels: Map() }
}

// Adds a sheet's counts, which are in the order of `species`.
internal fn Sample.add(edit self, sheet_number: Int, label: Str, counts: [Int]) {
  proved require not @labels.has(label)
  proved require counts.size == @totals.size, every count in counts { count >= 0 }
  proved require @totals.sum() + counts.sum() <= max_individuals
  claim @species == old @species and @sheets == old @sheets + [sheet_number]
  claim every at, total in @totals { total == (old @totals)[at] + counts[at] }
  claim every other: Text {
    @labels.get(other) == if other == label { sheet_number } else { (old @labels).get(other) }
  }

  add_counts(edit @totals, counts)
  @list_sheet(sheet_number, label)
}

// Adds all of another sample's sheets, and lists the sheets of both by number.
internal fn Sample.merge(edit self, take other: Sample) {
  proved require @species == other.species and can_merge(self, other)
  claim never panics
  claim is_merged(self, old self, old other)

  add_counts(edit @totals, other.totals)

  sheets = by_number(replace(edit @labels, Map()), take other.labels)
  @sheets.clear()
  @labels.reserve(sheets.size)
  spec all = sheets
  for at, (label, number) in take sheets {
    invariant @sheets == all[..at].map(pair => pair.1)
    invariant @labels.keys() == all[..at].map(pair => pair.0)

    @list_sheet(number, label)
  }
}

fn add_counts(edit totals: List<Int>, counts: [Int]) {
  proved require is_catch(totals), counts.size == totals.size, every count in counts { count >= 0 }
  proved require totals.sum() + counts.sum() <= max_individuals
  claim never panics
  claim totals.size == counts.size and is_catch(totals)
  claim every at, total in totals { total == (old totals)[at] + counts[at] }

  for at, count in counts {
    invariant totals.sum() == (old totals).sum() + counts[..at].sum()

    totals[at] += count
  }
}

// Puts a sheet last in both `sheets` and `labels`. Nothing else adds to either, so they stay in
// step.
fn Sample.list_sheet(edit self, number: Int, take label: Text) {
  proved require not @labels.has(label)

  @sheets.push(number)
  @labels.put(label, number)
}

// Returns the labels and numbers of both samples' sheets, in order of number.
fn by_number(take a: Map<Text, Int>, take b: Map<Text, Int>) -> List<(Text, Int)> {
  proved require every label: Text { not (a.has(label) and b.has(label)) }
  claim result.all_distinct(pair => pair.0)
  claim result.map(pair => pair.1).is_sorted()
  claim is_permutation(result.map(pair => pair.1), (old a).values() + (old b).values())
  claim every (label, number) in result { number == ((old a).get(label) else (old b).get(label)) }
  claim every label: Text {
    ((old a).has(label) or (old b).has(label)) == any pair in result { pair.0 == label }
  }

  var pairs = a.into_list()
  prove pairs.map(pair => pair.1) == (old a).values()
  more = b.into_list()
  prove more.map(pair => pair.1) == (old b).values()
  pairs.append(more)
  pairs.sort_by_int(((_, number)) => number)
  pairs
}

// Returns how many of a species were caught, or none if the protocol has no such field.
pub fn Sample.total_of(self, species: Str) -> Int? {
  claim (result is none) == every name in @species { name != species }
  claim if result is some(total) {
    any at, name in @species { name == species and @totals[at] == total }
  }

  @totals[try @species.find_where(name => name == species)]
}

pub fn Sample.individuals(self) -> Int {
  claim never panics

  @totals.sum()
}

// Returns the number of species that were caught at least once.
pub fn Sample.observed_species(self) -> Int {
  claim result == @species.size - @totals.count_of(0)

  @totals.count(total => total > 0)
}

// Returns the rarefied richness curve. The point at index n is the expected number of species among
// n individuals drawn at random, for each n from 0 to `individuals()`.
pub fn Sample.curve(self) -> List<Richness> {
  spec total = @totals.sum()

  claim never panics
  claim result.size == total + 1 and result[0] == 0
  claim every n in 0..total { result[n] <= result[n + 1] }
  claim if total > 0 { result[1] == 1 }
  claim result[total].units == @totals.count(count => count > 0) * promised.one_species
  claim every n, point in result { point.units == richness_units(@totals, n) }
  claim if @totals.size <= promised.max_accurate_species {
    every n, point in result { is_expected_richness(point.units, @totals, n) }
  }

  // The same ends, by the methods that a caller would compare them with.
  claim result.size == @individuals() + 1
  claim if @individuals() > 0 { result[1] == 1 }
  claim result[@individuals()].units == @observed_species() * promised.one_species

  // Nobody is told to expect more species than were caught.
  claim every point in result {
    0 <= point.units <= @observed_species() * promised.one_species
  }

  proof curve_laws.is_zero_at_zero(@totals)
  proof curve_laws.ends_at_observed(@totals)
  prove if total > 0 { richness_units(@totals, 1) == promised.one_species } by {
    curve_laws.is_one_at_one(@totals)
  }

  prove every n in 0..total { richness_units(@totals, n) <= richness_units(@totals, n + 1) } by {
    curve_laws.never_decreases(@totals, n)
  }

  prove every n in 0..=total {
    if @totals.size <= promised.max_accurate_species {
      is_expected_richness(richness_units(@totals, n), @totals, n)
    }
  } by {
    if @totals.size <= promised.max_accurate_species { curve_laws.is_accurate(@totals, n) }
  }

  rarefaction.curve(@totals)
}

// Returns one point of the curve, for comparing sites at the same effort. Returns none if n is
// negative or more than were caught, since rarefaction can't extrapolate.
pub fn Sample.expected_species(self, n: Int) -> Richness? {
  claim never panics
  claim (result is not none) == (0 <= n <= @totals.sum())
  claim if result is some(point) { point.units == richness_units(@totals, n) }
  claim if n == @individuals() {
    result is some(point) and point.units == @observed_species() * promised.one_species
  }

  proof curve_laws.ends_at_observed(@totals)
  if not (0 <= n <= @individuals()) { return none }
  rarefaction.expected_species(@totals, n)
}

// Returns one point of the curve, with its spread and its likely range. Returns none if n is
// negative or more than were caught.
pub fn Sample.estimate(self, n: Int) -> Estimate? {
  claim never panics
  claim (result is not none) == (0 <= n <= @individuals())
  claim if result is some(figures) { is_estimate(figures, @totals, n) }

  // A range always contains its expected species, which is the curve's own point.
  claim if result is some(figures) {
    figures.low <= figures.expected <= figures.high and figures.expected == @curve()[n]
  }

  // Until it's cut off, a range reaches at least half a species to each side.
  claim if n > 0 and result is some(figures) {
    figures.low.units <= max(figures.expected.units - promised.half_a_species, promised.one_species)
      and figures.high.units >= min(
        figures.expected.units + promised.half_a_species,
        min(n, @species.size) * promised.one_species,
      )
  }

  if not (0 <= n <= @individuals()) { return none }
  spread.estimate(@totals, n)
}

// The claims are written in terms of these definitions.

internal spec fn can_merge(a: Sample, b: Sample) -> Bool {
  (every label: Text { not (a.labels.has(label) and b.labels.has(label)) })
    and a.totals.sum() + b.totals.sum() <= promised.max_individuals
}

internal spec fn is_merged(merged: Sample, a: Sample, b: Sample) -> Bool {
  merged.species == a.species
    and merged.species == b.species
    and (every at, total in merged.totals { total == a.totals[at] + b.totals[at] })
    and merged.sheets.size == a.sheets.size + b.sheets.size
    and merged.sheets.is_sorted()
    and (every number: Int {
      merged.sheets.count_of(number) == a.sheets.count_of(number) + b.sheets.count_of(number)
    })
    and every label: Text {
      merged.labels.get(label) == (a.labels.get(label) else b.labels.get(label))
    }
}
