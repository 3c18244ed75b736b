// Each of these sheets has one ant, and as many bees as its number.
fn sample_of(numbers: [Int]) -> Sample {
  var sample = Sample.empty(["ants", "bees"])
  for number in numbers { sample.add(number, "week {number}", [1, number]) }
  sample
}

test "merging adds the totals, and lists the sheets and their labels by number" {
  var sample = sample_of([2, 3, 10])
  sample.merge(sample_of([1, 7]))
  expect sample.totals == [5, 23] and sample.sheets == [1, 2, 3, 7, 10]
  expect sample.labels.keys() == ["week 1", "week 2", "week 3", "week 7", "week 10"]
  expect sample.labels.values() == sample.sheets
}

test "however the sheets were split, merging gives the sample of them all" (is_first: List<Bool>) {
  numbers = List.filled_by(is_first.size, number => number)
  var merged = sample_of(numbers.filter(number => is_first[number]))
  merged.merge(sample_of(numbers.filter(number => not is_first[number])))

  whole = sample_of(numbers)
  expect merged == whole and merged.labels.keys() == whole.labels.keys()
}
