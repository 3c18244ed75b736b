// Says how sure a point of the curve is, by the standard deviation of Colwell and others (2012).
import ./rarefaction { Richness, is_catch, resolution, subsample, units_per_species }

// The expected number of species in a subsample, its standard deviation, and its likely range.
pub data Estimate { expected: Richness, spread: Richness, low: Richness, high: Richness }

// `counts` has the number that were caught of each of the protocol's species.
pub fn estimate(counts: [Int], n: Int) -> Estimate {
  proved require is_catch(counts), 0 <= n <= counts.sum()

  if n == 0 { return Estimate { expected: 0, spread: 0, low: 0, high: 0 } }
  drawn = subsample(counts, n)
  spread = standard_deviation(drawn.chances, unseen_species(counts))
  Estimate {
    expected: drawn.expected,
    spread,
    low: max(drawn.expected - spread * 2, 1),
    high: min(drawn.expected + spread * 2, Richness(min(n, counts.size))),
  }
}

data Fraction { numerator: i128, denominator: i128 }

// Estimates how many of the protocol's species live at the site but weren't caught. With those that
// were, that makes T, the bias-corrected Chao1 estimate.
fn unseen_species(counts: [Int]) -> Fraction {
  never_caught = i128(counts.count(count => count == 0))
  once = i128(counts.count(count => count == 1))
  twice = i128(counts.count(count => count == 2))
  denominator = 2 * (twice + 1)
  Fraction { numerator: min(once * (once - 1), never_caught * denominator), denominator }
}

// The variance is the sum of p² minus E²/T. Those two can be all but equal, and the square root
// would then magnify any rounding in either. So this adds up the same amount with no cancellation,
// as the squares of how far each of the T species' chances is from their mean, E/T. An unseen
// species' chance is 0.
fn standard_deviation(chances: [Int], unseen: Fraction) -> Richness {
  all_species = chances.size * unseen.denominator + unseen.numerator
  mean = chances.sum(chance => i128(chance)) * unseen.denominator / all_species
  variance = chances.sum(chance => (chance - mean) * (chance - mean))
    + unseen.numerator * mean / unseen.denominator * mean

  unit = resolution / units_per_species
  Richness.units((square_root(variance) + unit / 2) / unit)
}

// Rounds down. An i128 has no `isqrt`.
fn square_root(square: i128) -> Int {
  var low = 0, high = 1 << 62
  while high - low > 1 {
    middle = low + (high - low) / 2
    if i128(middle) * middle <= square { low = middle } else { high = middle }
  }

  low
}
