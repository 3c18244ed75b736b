table Operator | text: Str {
  less         | "<"
  at_most      | "<="
  equal        | "=="
  at_least     | ">="
  greater      | ">"
}

fn Operator.holds(self, left: Int, right: Int) -> Bool {
  match self {
    :less => left < right
    :at_most => left <= right
    :equal => left == right
    :at_least => left >= right
    :greater => left > right
  }
}

fn is_inside(range: Range, count: Int) -> Bool {
  if range.low is some(End { whole: some(low), is_open, .. }) {
    if count < low or (is_open and count == low) { return false }
  }

  if range.high is some(End { whole: some(high), is_open, .. }) {
    if count > high or (is_open and count == high) { return false }
  }

  true
}

fn allows(condition: Str, ants: Int) -> Bool {
  ranges = ranges_in(condition) else panic("{condition} should be understood")
  ranges.all(range => range.part == "ants" and is_inside(range, ants))
}

test "a comparison allows just the counts that make it true" {
  operator = each(Operator.all)
  limit = each(-2, 0, 7)
  for ants in -4..10 {
    expect allows("it.ants {operator.text} {limit}", ants) == operator.holds(ants, limit)
    expect allows("{limit} {operator.text} it.ants", ants) == operator.holds(limit, ants)
  }
}

test "a chain gives both of its limits" {
  expect [0, 1, 9999, 10_000].map(ants => allows("1 <= it.ants\n  < 10_000", ants))
    == [false, true, true, false]
}

test "parentheses may go around several chains" {
  expect [0, 1, 5, 6].map(
    ants => allows("((1 <= it.ants < 9)and(it.ants<=5)) and 0 <= it.ants", ants)
  ) == [false, true, true, false]
}

type Species = ants | sandflies
type Near = Int where -3 <= it <= 9
type Gap = Int where 0 <= it <= 2

// One comparison of a count with a number, and how it's written.
data Comparison {
  species: Species,
  operator: Operator,
  limit: Near,
  is_field_first: Bool,
  has_parentheses: Bool,
  spaces_before: Gap,
  spaces_after: Gap,
}

fn Comparison.source(self) -> Text {
  field = "it.{@species.name}"
  operator = " ".repeat(@spaces_before) + @operator.text + " ".repeat(@spaces_after)
  bare = if @is_field_first { "{field}{operator}{@limit}" } else { "{@limit}{operator}{field}" }
  if @has_parentheses { "({bare})" } else { bare }
}

fn Comparison.holds(self, count: Int) -> Bool {
  if @is_field_first { @operator.holds(count, @limit) } else { @operator.holds(@limit, count) }
}

type Comparisons = List<Comparison> where 1 <= it.size <= 4

test "plain limits are read however they're spaced, bracketed or joined" (all: Comparisons) {
  ranges = ranges_in(all.map(comparison => comparison.source()).join(" and "))
    else panic("it should be understood")
  for species in Species.all {
    for count in -4..=10 {
      expect ranges.all(range => range.part != species.name or is_inside(range, count))
        == all.all(comparison => comparison.species != species or comparison.holds(count))
    }
  }
}

test "anything else is left unread" {
  condition = each(
    "",
    "it.ants",
    "it.ants <=",
    "it.ants != 7",
    "it.ants <= 7 + 5",
    "it.ants <= 7 or it.bees <= 7",
    "it.ants + it.bees <= 7",
    "it.ants <= it.bees",
    "it.ants*2 <= 7",
    "it.ants.abs() <= 7",
    "-it.ants <= 7",
    "not it.ants <= 7",
    "it.ants <= tray_size",
    "it.ants <= _7",
    "it.ants <= 0x10",
    "it.ants <= 18_000_000_000_000_000_000",
    "1 <= 7",
    "()",
    ")(",
    "it.ants<=7-1",
    "it.ants-1<=7",
    "it.ants<<1<=7",
    "it.ants <= 7 and",
    "it.ants <= 7 and is_wet",
    "it.ants <= 7 and it.bees <= 7 or it.moths <= 7",
    "not (it.ants <= 7 and it.bees <= 7)",
    "(it.ants <= 7) == (1 <= it.bees)",
    "(it.ants <= 7 and it.bees <= 7) == (it.moths <= 7 and it.flies <= 7)",
    "it.is_valid(1 <= it.ants and it.ants <= 7)",
    `it.trap == "1 and it.ants <= 7 and 2"`,
  )

  expect ranges_in(condition) is none
}
