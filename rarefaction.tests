type Few = Int where 0 <= it <= 3
type Tiny = List<Few> where it.size <= 4
type Many = Int where 0 <= it <= 300
type Ordinary = List<Many> where it.size <= 20

test "a small curve has the values that are worked out by hand" {
  expect curve([2, 1]) == [0, 1, 1.666667, 2]
  expect curve([1, 1, 1]) == [0, 1, 2, 3]
  expect curve([0, 3, 0]) == [0, 1, 1, 1]
}

test "an empty catch has only the point for no individuals" {
  expect curve([]) == [0] and curve([0, 0]) == [0]
}

// Averages the number of species over every subsample of n individuals.
fn mean_of_all_subsamples(counts: [Int], n: Int) -> Richness {
  var species_of = List<Int>()
  for species, count in counts { species_of.grow_by(count, species) }

  var subsamples = 0, found = 0
  for members in 0..(1 << species_of.size) {
    var size = 0, seen = Set<Int>()
    for individual, species in species_of {
      if ((members >> individual) & 1) == 1 {
        size += 1
        _ = seen.add(species)
      }
    }

    if size == n {
      subsamples += 1
      found += seen.size
    }
  }

  Richness.from_ratio(found, subsamples, :half_up) else panic("a small ratio fits")
}

test "each point is the mean over every possible subsample" (tiny: Tiny) {
  counts = tiny.map(count => Int(count))
  for n, point in curve(counts) {
    expect point == mean_of_all_subsamples(counts, n)
    expect point == expected_species(counts, n)
  }
}

test "a curve rises from 1 to the observed species count" (ordinary: Ordinary) {
  counts = ordinary.map(count => Int(count))
  points = curve(counts)
  expect points.size == counts.sum() + 1 and points.is_sorted()
  expect points.last() == Richness(counts.count(count => count > 0))
  if counts.sum() > 0 { expect points[1] == 1 }
}

// These values come from Hurlbert's formula, worked out in exact fractions with Python.
test "an uneven catch matches the exact formula" {
  points = curve([40_000, 9000, 700, 250, 40, 6, 2, 1, 1, 0])
  expect [1, 2, 10, 1000, 25_000, 49_999, 50_000].map(n => points[n])
    == [1, 1.327385, 2.052957, 4.741880, 7.734385, 8.999960, 9]
}

test "the largest catch matches the exact formula" {
  counts = [999_000_000_000, 999_999_999, 1]
  expect counts.sum() == max_individuals
  expect [1, 2, 1000].map(n => expected_species(counts, n)) == [1, 1.001998, 1.632305]
}
