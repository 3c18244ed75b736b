// Proves what's true of every richness curve. Nothing here is compiled.
//
// The lemmas follow the code's own arithmetic, so they use its `resolution`. What they conclude
// about a curve is in promised.stet's numbers, which a wrong resolution wouldn't meet.
import ./promised
import ./rarefaction {
  found_chance, is_catch, missed_chance, resolution, richness_units, rounding_step,
}

pub proof fn never_decreases(counts: [Int], n: Int) {
  require is_catch(counts), 0 <= n < counts.sum()
  claim richness_units(counts, n) <= richness_units(counts, n + 1)

  total = counts.sum()
  sum_le(counts, count => found_chance(total, count, n), count => found_chance(total, count, n + 1))
}

pub proof fn is_zero_at_zero(counts: [Int]) {
  require is_catch(counts)
  claim richness_units(counts, 0) == 0
}

pub proof fn is_one_at_one(counts: [Int]) {
  require is_catch(counts), counts.sum() > 0
  claim richness_units(counts, 1) == promised.one_species

  total = counts.sum()
  sum_scaled(counts, resolution, count => count, count => found_chance(total, count, 1))
}

pub proof fn ends_at_observed(counts: [Int]) {
  require is_catch(counts)
  claim richness_units(counts, counts.sum())
    == counts.count(count => count > 0) * promised.one_species

  total = counts.sum()
  prove every count in counts {
    found_chance(total, count, total) == if count > 0 { total * resolution } else { 0 }
  } by {
    absent_is_never_found(total, total)
  }

  found_at_end(counts, total)
}

proof fn found_at_end(counts: [Int], total: Int) {
  require every count in counts {
    found_chance(total, count, total) == if count > 0 { total * resolution } else { 0 }
  }

  claim counts.sum(count => found_chance(total, count, total))
    == counts.count(count => count > 0) * total * resolution
}

pub proof fn absent_is_never_found(total: Int, n: Int) {
  claim missed_chance(total, 0, n) == total * resolution
}

// Rounding never takes a point outside the limits that a likely range is cut off at.
pub proof fn is_within_limits(counts: [Int], n: Int) {
  require is_catch(counts), 1 <= n <= counts.sum()
  claim promised.one_species
    <= richness_units(counts, n)
    <= min(n, counts.size) * promised.one_species

  total = counts.sum()
  is_at_least_one(counts, n)
  prove every count in counts { found_chance(total, count, n) <= count * n * resolution } by {
    chance_grows_slowly(total, count, n)
  }

  sum_scaled(counts, n * resolution, count => count, count => count * n * resolution)
  sum_bounds(counts, count => found_chance(total, count, n), 0, total * resolution)
}

proof fn is_at_least_one(counts: [Int], n: Int) {
  require is_catch(counts), 1 <= n <= counts.sum()
  claim richness_units(counts, n) >= promised.one_species

  if n == 1 {
    is_one_at_one(counts)
  } else {
    is_at_least_one(counts, n - 1)
    never_decreases(counts, n - 1)
  }
}

// No draw adds more to a species' chance than the first one does.
proof fn chance_grows_slowly(total: Int, count: Int, n: Int) {
  require 0 <= count <= total, 0 <= n <= total
  claim found_chance(total, count, n) <= count * n * resolution

  if count > 0 and n > 0 {
    chance_grows_slowly(total, count, n - 1)
    draw_adds_little(
      missed_chance(total, count, n - 1),
      total - count * (n - 1),
      count,
      total - n + 1,
    )
  }
}

proof fn draw_adds_little(missed: Int, least: Int, count: Int, left: Int) {
  require missed >= 0, missed >= least * resolution, count > 0, least <= left, left > 0
  claim missed * max(left - count, 0) / left >= (least - count) * resolution
}

// The number of ways to draw n individuals, one after another, from a pool.
spec fn ways(pool: Int, n: Int) -> Int {
  claim result >= 0
  claim if n <= pool { result > 0 }

  if n <= 0 { 1 } else { ways(pool, n - 1) * max(pool - n + 1, 0) }
}

// The number of ways that draw at least one of a species.
spec fn ways_with(total: Int, count: Int, n: Int) -> Int { ways(total, n) - ways(total - count, n) }

// Hurlbert's expectation is exactly `found / all`. This says that `units` millionths of a species
// are within one millionth of it.
pub spec fn is_expected_richness(units: Int, counts: [Int], n: Int) -> Bool {
  total = counts.sum()
  all = ways(total, n)
  found = counts.sum(count => ways_with(total, count, n))
  (units - 1) * all <= found * promised.one_species <= (units + 1) * all
}

pub proof fn is_accurate(counts: [Int], n: Int) {
  require is_catch(counts), counts.size <= promised.max_accurate_species, 0 <= n <= counts.sum()
  claim is_expected_richness(richness_units(counts, n), counts, n)

  total = counts.sum()
  if total > 0 {
    sum_is_close(counts, total, n)
    rounding_is_close(
      counts.sum(count => found_chance(total, count, n)),
      counts.sum(count => ways_with(total, count, n)),
      ways(total, n),
      total,
      counts.size * n,
      richness_units(counts, n),
    )
  }
}

proof fn rounding_is_close(found: Int, exact: Int, all: Int, total: Int, error: Int, units: Int) {
  require all > 0, total > 0, found >= 0, 0 <= error <= total * promised.max_accurate_species
  require (found - error) * all <= total * resolution * exact <= found * all
  require units == (found + total * (rounding_step / 2)) / (total * rounding_step)
  claim (units - 1) * all <= exact * promised.one_species <= (units + 1) * all

  unit = total * rounding_step
  prove (units - 1) * unit <= found - error and found <= (units + 1) * unit
}

proof fn sum_is_close(counts: [Int], total: Int, n: Int) {
  require (every count in counts { 0 <= count <= total }), 0 <= n <= total

  spec found = counts.sum(count => found_chance(total, count, n))
  spec exact = total * resolution * counts.sum(count => ways_with(total, count, n))
  claim found >= 0
  claim (found - counts.size * n) * ways(total, n) <= exact <= found * ways(total, n)

  if counts.last() is some(last) {
    sum_is_close(counts[..counts.size - 1], total, n)
    chance_is_close(total, last, n)
  }
}

// Each draw rounds a chance down by less than one unit.
proof fn chance_is_close(total: Int, count: Int, n: Int) {
  require 0 <= count <= total, 0 <= n <= total

  spec missed = missed_chance(total, count, n)
  spec exact = total * resolution * ways(total - count, n)
  claim missed * ways(total, n) <= exact <= (missed + n) * ways(total, n)

  if n > 0 {
    chance_is_close(total, count, n - 1)
    draw_is_close(
      missed_chance(total, count, n - 1),
      total * resolution * ways(total - count, n - 1),
      ways(total, n - 1),
      n - 1,
      max(total - n + 1 - count, 0),
      total - n + 1,
    )
  }
}

proof fn draw_is_close(missed: Int, exact: Int, all: Int, error: Int, others: Int, left: Int) {
  require missed >= 0, all > 0, error >= 0, 0 <= others <= left, left > 0
  require missed * all <= exact <= (missed + error) * all

  spec next = missed * others / left
  claim next * (all * left) <= exact * others <= (next + error + 1) * (all * left)

  prove next * left <= missed * others
  prove (missed + error) * others <= (next + error + 1) * left
}
