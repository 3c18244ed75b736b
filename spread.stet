// Says how sure a point of the curve is, by the standard deviation of Colwell and others (2012).
import ./curve_laws
import ./promised
import ./rarefaction {
  Richness, is_catch, max_individuals, resolution, richness_units, subsample, units_per_species,
}

// The expected number of species in a subsample, its standard deviation, and its likely range.
pub data Estimate { expected: Richness, spread: Richness, low: Richness, high: Richness }

// The least that a range reaches to each side. This is our own rule, and isn't Colwell's. A spread
// is 0 at a full catch with fewer than two species caught once, though another catch could differ.
const least_reach: Richness = 0.5

// `counts` has the number that were caught of each of the protocol's species.
pub fn estimate(counts: [Int], n: Int) -> Estimate {
  proved require is_catch(counts), 0 <= n <= counts.sum()
  claim never panics
  claim is_estimate(result, counts, n)

  if n == 0 { return Estimate { expected: 0, spread: 0, low: 0, high: 0 } }
  proof curve_laws.is_within_limits(counts, n)
  drawn = subsample(counts, n)
  spread = standard_deviation(drawn.chances, unseen_species(counts))
  reach = max(spread * 2, least_reach)
  Estimate {
    expected: drawn.expected,
    spread,
    low: max(drawn.expected - reach, 1),
    high: min(drawn.expected + reach, Richness(min(n, counts.size))),
  }
}

data Fraction { numerator: i128, denominator: i128 }

// Estimates how many of the protocol's species live at the site but weren't caught. With those that
// were, that makes T, the bias-corrected Chao1 estimate.
fn unseen_species(counts: [Int]) -> Fraction {
  proved require is_catch(counts)
  claim never panics
  claim fits(result)

  never_caught = i128(counts.count(count => count == 0))
  once = i128(counts.count(count => count == 1))
  twice = i128(counts.count(count => count == 2))
  denominator = 2 * (twice + 1)
  Fraction { numerator: min(once * (once - 1), never_caught * denominator), denominator }
}

// The variance is the sum of p² minus E²/T. Those two can be all but equal, and the square root
// would then magnify any rounding in either. So this adds up the same amount with no cancellation,
// as the squares of how far each of the T species' chances is from their mean, E/T. An unseen
// species' chance is 0.
fn standard_deviation(chances: [Int], unseen: Fraction) -> Richness {
  proved require 1 <= chances.size <= max_individuals, fits(unseen)
  proved require every chance in chances { 0 <= chance <= resolution }
  claim never panics
  claim 0 <= result.units <= 1 << 43

  all_species = chances.size * unseen.denominator + unseen.numerator
  mean = chances.sum(chance => i128(chance)) * unseen.denominator / all_species
  proof variance_fits(chances, unseen, mean)
  variance = chances.sum(chance => (chance - mean) * (chance - mean))
    + unseen.numerator * mean / unseen.denominator * mean

  unit = resolution / units_per_species
  Richness.units((square_root(variance) + unit / 2) / unit)
}

// Rounds down. An i128 has no `isqrt`.
fn square_root(square: i128) -> Int {
  proved require 0 <= square < 1 << 124
  claim never panics
  claim 0 <= result < 1 << 62 and result * result <= square < (result + 1) * (result + 1)

  var low = 0, high = 1 << 62
  while high - low > 1 {
    // The root is at least `low`, and less than `high`.
    invariant 0 <= low < high <= 1 << 62 and low * low <= square < high * high
    decreases high - low

    middle = low + (high - low) / 2
    if i128(middle) * middle <= square { low = middle } else { high = middle }
  }

  low
}

// The claims are written in terms of these definitions.

// This leaves the spread's value to the tests, and says what the other figures are, given that.
pub spec fn is_estimate(figures: Estimate, counts: [Int], n: Int) -> Bool {
  expected = figures.expected.units
  spread = figures.spread.units
  reach = max(2 * spread, promised.half_a_species)
  expected == richness_units(counts, n)
    and figures.low.units <= expected <= figures.high.units
    and if n == 0 {
      expected == 0 and spread == 0 and figures.low == 0 and figures.high == 0
    } else {
      spread >= 0
        and figures.low.units == max(expected - reach, promised.one_species)
        and figures.high.units == min(expected + reach, min(n, counts.size) * promised.one_species)
    }
}

spec fn fits(unseen: Fraction) -> Bool {
  0 <= unseen.numerator <= max_individuals * max_individuals
    and 1 <= unseen.denominator <= 2 * (max_individuals + 1)
}

// Each of the variance's two parts is at most 1 for each species that was caught.
proof fn variance_fits(chances: [Int], unseen: Fraction, mean: Int) {
  spec all_species = chances.size * unseen.denominator + unseen.numerator
  spec most = max_individuals * resolution * resolution

  require 1 <= chances.size <= max_individuals, fits(unseen)
  require every chance in chances { 0 <= chance <= resolution }
  require mean == chances.sum() * unseen.denominator / all_species

  claim 0 <= mean <= resolution
  claim 0 <= chances.sum(chance => (chance - mean) * (chance - mean)) <= most
  claim 0 <= unseen.numerator * mean / unseen.denominator * mean <= most

  prove 0 <= chances.sum() <= chances.size * resolution
  prove mean <= resolution
  sum_bounds(chances, chance => (chance - mean) * (chance - mean), 0, resolution * resolution)
}
