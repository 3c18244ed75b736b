// Proves what's true of every richness curve. Nothing here is compiled.
import ./rarefaction { found_chance, is_catch, missed_chance, richness_units }

pub proof fn never_decreases(counts: [Int], n: Int) {
  require is_catch(counts), 0 <= n < counts.sum()
  claim richness_units(counts, n) <= richness_units(counts, n + 1)

  total = counts.sum()
  sum_le(counts, count => found_chance(total, count, n), count => found_chance(total, count, n + 1))
}

pub proof fn is_zero_at_zero(counts: [Int]) {
  require is_catch(counts)
  claim richness_units(counts, 0) == 0
}

pub proof fn is_one_at_one(counts: [Int]) {
  require is_catch(counts), counts.sum() > 0
  claim richness_units(counts, 1) == 1_000_000

  total = counts.sum()
  sum_scaled(counts, 1_000_000_000_000, count => count, count => found_chance(total, count, 1))
}

pub proof fn ends_at_observed(counts: [Int]) {
  require is_catch(counts)
  claim richness_units(counts, counts.sum()) == counts.count(count => count > 0) * 1_000_000

  total = counts.sum()
  prove every count in counts {
    found_chance(total, count, total) == if count > 0 { total * 1_000_000_000_000 } else { 0 }
  } by {
    absent_is_never_found(total, total)
  }

  found_at_end(counts, total)
}

proof fn found_at_end(counts: [Int], total: Int) {
  require every count in counts {
    found_chance(total, count, total) == if count > 0 { total * 1_000_000_000_000 } else { 0 }
  }

  claim counts.sum(count => found_chance(total, count, total))
    == counts.count(count => count > 0) * total * 1_000_000_000_000
}

proof fn absent_is_never_found(total: Int, n: Int) {
  claim missed_chance(total, 0, n) == total * 1_000_000_000_000
}
