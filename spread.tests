import big { Integer }

fn figures(counts: [Int], n: Int) -> List<Richness> {
  point = estimate(counts, n)
  [point.expected, point.spread, point.low, point.high]
}

fn of_ten_species(first: [Int]) -> List<Int> { first + List.filled(10 - first.size, 0) }

test "a range is twice the spread each way, and stays between 1 and n" {
  counts = of_ten_species([5, 3, 1, 1, 1])
  expect figures(counts, 5) == [3.229437, 1.030844, 1.167749, 5]
  expect figures(counts, 11) == [5, 1.369306, 2.261388, 7.738612]
  expect figures(counts, 1) == [1, 0.425188, 1, 1]
}

test "a range reaches half a species each way if twice the spread is less" {
  expect figures(of_ten_species([61, 30, 9]), 25) == [2.933948, 0.053899, 2.433948, 3.433948]
}

test "half a species is cut off at 1, at n and at the number of species in the protocol" {
  expect figures(of_ten_species([5, 5]), 0) == [0, 0, 0, 0]
  expect figures(of_ten_species([5, 5]), 1) == [1, 0, 1, 1]
  expect figures(of_ten_species([5, 5]), 2) == [1.555556, 0, 1.055556, 2]
  expect figures(of_ten_species([25]), 25) == [1, 0, 1, 1.5]
  expect figures(List.filled(10, 3), 30) == [10, 0, 9.5, 10]
}

test "every figure is 0 for no individuals" {
  expect figures(of_ten_species([5, 3, 1, 1, 1]), 0) == [0, 0, 0, 0]
  expect figures(of_ten_species([]), 0) == [0, 0, 0, 0]
}

test "a site's estimated species are cut back to the protocol's, and aren't rounded" {
  expect figures(of_ten_species([1, 1, 1, 1, 1, 1]), 6) == [6, 1.549193, 2.901614, 6]
  expect figures(of_ten_species([6, 2, 2, 1, 1]), 12) == [5, 0.559017, 3.881966, 6.118034]
}

test "a range stops at the number of species in the protocol" {
  expect figures([9, 1, 1, 0], 11) == [3, 0.866025, 1.267950, 4]
}

test "an even catch has no spread, however its expected species are rounded" {
  expect estimate([3, 3, 3, 0], each(0..=9)).spread == 0
  expect estimate(List.filled(20_000, 7), each(2, 11)).spread == 0
  expect estimate([333_333_333_333, 333_333_333_333, 333_333_333_333], 5).spread == 0
}

// These values come from the formula, worked out in exact fractions with Python.
test "large catches match the exact formula" {
  uneven = [40_000, 9000, 700, 250, 40, 6, 2, 1, 1, 0]
  expect [2, 1000, 25_000, 50_000].map(n => estimate(uneven, n).spread)
    == [0.918878, 1.394027, 0.857085, 0.688247]
  expect estimate([999_999_999_998, 1, 1, 0], 1000).spread == 0.866025
}

// The number of ways to draw n individuals, one after another, from a pool.
fn ways(pool: Int, n: Int) -> Integer {
  var product = Integer.from_int(1)
  for drawn in 0..n { product = product.mul_int(max(pool - drawn, 0)) }
  product
}

// Works out the sum of p² minus E²/T in exact fractions, and only then takes a float's square root.
fn exact_spread(counts: [Int], n: Int) -> F64 {
  all = ways(counts.sum(), n)
  var sum = Integer.from_int(0), squares = Integer.from_int(0)
  for count in counts {
    found = all.sub(ways(counts.sum() - count, n))
    sum = sum.add(found)
    squares = squares.add(found.mul(found))
  }

  f1 = counts.count(count => count == 1)
  f2 = counts.count(count => count == 2)
  t_below = 2 * (f2 + 1)
  t_above = min(counts.count(count => count > 0) * t_below + f1 * (f1 - 1), counts.size * t_below)
  above = squares.mul_int(t_above).sub(sum.mul(sum).mul_int(t_below))
  variance = above.divide_to_float(all.mul(all).mul_int(t_above)) else panic("it's a small number")
  variance.sqrt()
}

type Rare = Int where 0 <= it <= 3
type Common = Int where 0 <= it <= 30
type RareSpecies = List<Rare> where it.size <= 10
type CommonSpecies = List<Common> where it.size <= 3

test "each spread is the exact one, to six places" (rare: RareSpecies, common: CommonSpecies) {
  counts = rare.map(count => Int(count)) + common.map(count => Int(count))
  for n in 1..=counts.sum() {
    expect (F64(estimate(counts, n).spread) - exact_spread(counts, n)).abs() < 0.000_000_501
  }
}
