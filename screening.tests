const fields: List<Field> = [
  Field { name: "ants", minimum: 0, maximum: 99 },
  Field { name: "bees", minimum: 1, maximum: 9 },
  Field { name: "moths", minimum: 0, maximum: 5, default: 0 },
]

fn problems(counts: [(Text, Int)]) -> List<Problem> { problems_with(fields, counts) }

test "a count at either limit is fine" {
  expect problems([("ants", each(0, 99)), ("bees", each(1, 9)), ("moths", each(0, 5))]) == []
}

test "a count just past a limit is a problem" {
  expect problems([("ants", 100), ("bees", 1)]) == [:over_maximum("ants", 100, 99)]
  expect problems([("ants", -1), ("bees", 1)]) == [:under_minimum("ants", -1, 0)]
  expect problems([("ants", 0), ("bees", 0)]) == [:under_minimum("bees", 0, 1)]
}

test "only a box with a default may be blank" {
  expect problems([]) == [:blank("ants"), :blank("bees")]
}

test "a misspelled field isn't dropped" {
  expect problems([("ants", 1), ("bees", 1), ("Moths", 3)]) == [:unknown_field("Moths")]
}

test "every problem is listed in words, in the protocol's order" {
  found = problems([("wasps", 2), ("moths", Int.max_value()), ("bees", Int.min_value())])
  expect found.map(problem => "{problem}") == [
    "ants is blank",
    "bees is -9223372036854775808, under its minimum of 1",
    "moths is 9223372036854775807, over its maximum of 5",
    "wasps isn't a field of this protocol",
  ]
}

type Name = ants | bees | moths | wasps | flies
type Near = Int where -1 <= it <= 11

test "a sheet has exactly these problems, in this order" (boxes: List<(Name, Near)>) {
  counts = boxes.map(((name, count)) => (Text(name.name), Int(count)))

  var expected = List<Problem>()
  for (box, minimum, maximum) in [(Name.ants, 0, 99), (:bees, 1, 9), (:moths, 0, 5)] {
    in_box = boxes.filter(((name, _)) => name == box)
    if in_box.is_empty() and box != :moths { expected.push(:blank(box.name)) }
    if in_box.size > 1 { expected.push(:repeated_field(box.name)) }
    for (_, count) in in_box {
      if count < minimum {
        expected.push_unique(:under_minimum(box.name, count, minimum))
      }

      if count > maximum {
        expected.push_unique(:over_maximum(box.name, count, maximum))
      }
    }
  }

  for (name, _) in boxes {
    if name is :wasps | :flies { _ = expected.push_unique(:unknown_field(name.name)) }
  }

  expect problems_with(fields, counts) == expected
}
