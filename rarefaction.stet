// Computes how many species to expect in a random subsample, drawn without replacement (Hurlbert,
// 1971). That's the sum, over the species, of the chance that the subsample has each one.
//
// The chances are integers and not floats, so that a curve's ends are exact and rounding can't make
// it dip. Certainty is `total * resolution`. The first draw divides by the total, so it's exact.
// Each later draw loses less than one unit, and there are at most `total` draws, so a chance is
// never off by more than 1 / resolution.

import ./curve_laws

pub const resolution = 1_000_000_000_000

// With this many individuals, certainty times the total still fits in an i128.
pub const max_individuals = 1_000_000_000_000

// An expected number of species.
pub type Richness = Decimal(6)

pub const units_per_species = 1_000_000

// Returns the expected number of species among 0, 1, 2 and so on up to all of the individuals.
// `counts` has the number that were caught of each species.
pub fn curve(counts: [Int]) -> List<Richness> {
  proved require is_catch(counts)
  claim result.size == counts.sum() + 1
  claim every n, point in result { point.units == richness_units(counts, n) }

  total = counts.sum()
  var missed = List.filled(counts.size, certainty(total))
  proof chances_fit(missed, counts, 0)
  var points: List<Richness> = [richness(missed, total)]
  for drawn in 0..total {
    invariant are_chances(missed, counts, drawn) and points.size == drawn + 1
    invariant every n, point in points { point.units == richness_units(counts, n) }

    draw_one(edit missed, counts, total, drawn)
    proof chances_fit(missed, counts, drawn + 1)
    points.push(richness(missed, total))
  }

  points
}

// Returns one point of the curve, without keeping those before it.
pub fn expected_species(counts: [Int], n: Int) -> Richness {
  proved require is_catch(counts), 0 <= n <= counts.sum()
  claim result.units == richness_units(counts, n)

  draw(counts, n).expected
}

// One point of the curve, with the chances that it adds up. There's a chance for each species that
// was caught, in units of 1 / resolution.
pub data Subsample { expected: Richness, chances: List<Int> }

pub fn subsample(counts: [Int], n: Int) -> Subsample {
  proved require is_catch(counts), 1 <= n <= counts.sum()
  claim result.expected.units == richness_units(counts, n)
  claim result.chances.size == counts.count(count => count > 0)
  claim every chance in result.chances { 0 <= chance <= resolution }

  total = counts.sum()
  drawn = draw(counts, n)
  var chances = List<Int>()
  for at, count in counts {
    if count > 0 {
      chances.push(Int((certainty(total) - drawn.missed[at]) / total))
    }
  }

  Subsample { expected: drawn.expected, chances }
}

// One point of the curve, with each species' chance of being absent from that many individuals.
data Draw { expected: Richness, missed: List<i128> }

fn draw(counts: [Int], n: Int) -> Draw {
  proved require is_catch(counts), 0 <= n <= counts.sum()
  claim result.expected.units == richness_units(counts, n)
  claim are_chances(result.missed, counts, n)

  total = counts.sum()
  var missed = List.filled(counts.size, certainty(total))
  for drawn in 0..n {
    invariant are_chances(missed, counts, drawn)

    draw_one(edit missed, counts, total, drawn)
  }

  proof chances_fit(missed, counts, n)
  Draw { expected: richness(missed, total), missed }
}

fn certainty(total: Int) -> i128 { i128(total) * resolution }

// `missed` has each species' chance of being absent from `drawn` individuals. This draws one more.
fn draw_one(edit missed: List<i128>, counts: [Int], total: Int, drawn: Int) {
  proved require is_catch(counts), total == counts.sum(), 0 <= drawn < total
  proved require are_chances(missed, counts, drawn)
  claim are_chances(missed, counts, drawn + 1)

  left = total - drawn
  for at, count in counts {
    // The division is slow, and changes nothing for a species that's absent or surely found.
    if count > 0 and missed[at] > 0 { missed[at] = missed[at] * max(left - count, 0) / left }
  }
}

// Adds up the chances of finding each species, to the nearest millionth.
fn richness(missed: [i128], total: Int) -> Richness {
  proved require 0 <= total <= max_individuals and has_room_to_add(missed, total)
  claim never panics

  if total == 0 { return 0 }
  found = missed.sum(chance => certainty(total) - chance)
  unit = certainty(total) / units_per_species
  Richness.units(Int((found + unit / 2) / unit))
}

// The claims are written in terms of these definitions.

pub spec fn is_catch(counts: [Int]) -> Bool {
  (every count in counts { count >= 0 }) and counts.sum() <= max_individuals
}

spec fn are_chances(missed: [i128], counts: [Int], n: Int) -> Bool {
  missed.size == counts.size
    and every i, chance in missed { chance == missed_chance(counts.sum(), counts[i], n) }
}

// No more species can be found than there are individuals, so the chances' sum fits in an i128.
spec fn has_room_to_add(missed: [i128], total: Int) -> Bool {
  (every chance in missed { 0 <= chance <= total * resolution })
    and missed.sum(chance => total * resolution - chance) <= total * total * resolution
}

proof fn chances_fit(missed: [i128], counts: [Int], n: Int) {
  require is_catch(counts), are_chances(missed, counts, n)
  claim has_room_to_add(missed, counts.sum())

  total = counts.sum()
  prove every count in counts { found_chance(total, count, n) <= count * total * resolution } by {
    curve_laws.absent_is_never_found(total, n)
  }

  sum_scaled(counts, total * resolution, count => count, count => count * total * resolution)
}

pub spec fn missed_chance(total: Int, count: Int, n: Int) -> Int {
  claim if total >= 0 and count >= 0 { 0 <= result <= total * resolution }

  if n <= 0 or n > total { return total * resolution }
  missed_chance(total, count, n - 1) * max(total - n + 1 - count, 0) / (total - n + 1)
}

pub spec fn found_chance(total: Int, count: Int, n: Int) -> Int {
  total * resolution - missed_chance(total, count, n)
}

// A millionth of a species, in units of 1 / resolution. `richness` works that out for itself, and
// the claims have their own number so that a slip there would show.
pub const rounding_step = 1_000_000

// The sum of the species' chances, rounded to the nearest step.
pub spec fn richness_units(counts: [Int], n: Int) -> Int {
  total = counts.sum()
  if total <= 0 { return 0 }
  found = counts.sum(count => found_chance(total, count, n))
  (found + total * (rounding_step / 2)) / (total * rounding_step)
}
