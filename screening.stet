// Decides what's wrong with a sheet's counts, given its protocol's fields.
import ./protocol { Field }

// A reason to hold a sheet back.
pub type Problem =
  | over_maximum(field: Text, count: Int, maximum: Int)
  | under_minimum(field: Text, count: Int, minimum: Int)
  | repeated_field(field: Text)
  | blank(field: Text)
  | unknown_field(field: Text)
  | repeated_sheet(earlier: Int)
  | too_many_individuals(limit: Int)

Problem is Shown {
  fn text(self) -> Text {
    match self {
      :over_maximum(field, count, maximum) => "{field} is {count}, over its maximum of {maximum}"
      :under_minimum(field, count, minimum) => "{field} is {count}, under its minimum of {minimum}"
      :repeated_field(field) => "{field} is written more than once"
      :blank(field) => "{field} is blank"
      :unknown_field(field) => "{field} isn't a field of this protocol"
      :repeated_sheet(earlier) => "it repeats sheet {earlier}"
      :too_many_individuals(limit) => "its site and season would have over {limit} individuals"
    }
  }
}

// Lists every problem, so that a sheet only has to be corrected once. The protocol's fields come
// first, in their order.
pub fn problems_with(fields: [Field], counts: [(Text, Int)]) -> List<Problem> {
  claim result.is_empty() == is_sound(fields, counts)
  claim every problem in result { is_true_of(problem, fields, counts) }
  claim lists_broken_limits(result, fields, counts)
  claim lists_repeats(result, fields, counts)
  claim lists_blanks_and_unknowns(result, fields, counts)
  claim lists_each_once(result)

  by_name = counts.group_by(((name, _)) => name[..])
  var problems = List<Problem>()
  for at, field in fields {
    invariant every problem in problems { is_true_of(problem, fields, counts) }
    invariant every done in fields[..at] {
      if written(done, counts) is none { problems.has(:blank(done.name)) }
    }

    if by_name.get(field.name) is some(entries) {
      prove entries == counts.filter(entry => entry.0 == field.name)
      prove entries.size == times_written(field.name, counts)
      problems.append(problems_in(field, entries))
    } else if field.default is none {
      problems.push(:blank(field.name))
    }
  }

  for (name, _) in counts {
    invariant every problem in problems { is_true_of(problem, fields, counts) }

    if not fields.any(field => field.name == name) { problems.push(:unknown_field(name)) }
  }

  proof is_empty_if_sound(problems, fields, counts)
  each_once(problems)
}

// Keeps the first of each problem, in order.
fn each_once(problems: [Problem]) -> List<Problem> {
  claim lists_each_once(result)
  claim every problem in result { problems.has(problem) }
  claim every problem in problems { result.has(problem) }

  Set.of(problems).into_list()
}

// `entries` is everything that's written under this field's name.
fn problems_in(field: Field, entries: [(Text, Int)]) -> List<Problem> {
  claim every problem in result {
    (problem == :repeated_field(field.name) and entries.size > 1)
      or any (_, count) in entries { broken_limit(field, count) == problem }
  }

  claim entries.size <= 1 or result.has(:repeated_field(field.name))
  claim every (_, count) in entries {
    if broken_limit(field, count) is some(problem) { result.has(problem) }
  }

  var problems = entries.filter_map(((_, count)) => broken_limit(field, count))
  if entries.size > 1 { problems.insert(0, :repeated_field(field.name)) }
  problems
}

fn broken_limit(field: Field, count: Int) -> Problem? {
  if count > field.maximum { return :over_maximum(field.name, count, field.maximum) }
  if count < field.minimum { return :under_minimum(field.name, count, field.minimum) }
  none
}

// Returns a sound sheet's counts, in the order of the protocol's fields.
pub fn counts_in_order(fields: [Field], counts: [(Text, Int)]) -> List<Int> {
  proved require is_sound(fields, counts)
  claim never panics
  claim result == fields.map(field => written(field, counts) else 0)

  by_name = Map.of(counts, ((name, count)) => (name[..], count))
  var ordered = List<Int>()
  ordered.reserve(fields.size)
  for field in fields {
    ordered.push(by_name.get(field.name) else field.default else panic("no box is blank"))
  }

  ordered
}

// The claims are written in terms of these definitions.

spec fn times_written(name: Str, counts: [(Text, Int)]) -> Int {
  counts.count(entry => entry.0 == name)
}

// The first count that's written in a field's box, or its default if the box is blank.
pub spec fn written(field: Field, counts: [(Text, Int)]) -> Int? {
  if counts.find_where(entry => entry.0 == field.name) is some(at) {
    counts[at].1
  } else {
    field.default
  }
}

// Every box has one count within its limits, and nothing is written outside the boxes.
pub spec fn is_sound(fields: [Field], counts: [(Text, Int)]) -> Bool {
  (every field in fields {
    times_written(field.name, counts) <= 1
      and written(field, counts) is some(count)
      and field.minimum <= count <= field.maximum
  })
    and every (name, _) in counts {
      any field in fields { field.name == name }
    }
}

// Whether a sheet really has this problem. A count that it quotes is on the sheet, and isn't a
// default.
pub spec fn is_true_of(problem: Problem, fields: [Field], counts: [(Text, Int)]) -> Bool {
  match problem {
    :over_maximum(name, count, maximum) => count > maximum
      and counts.has((name, count))
      and any field in fields { field.name == name and field.maximum == maximum }
    :under_minimum(name, count, minimum) => count < minimum
      and counts.has((name, count))
      and any field in fields { field.name == name and field.minimum == minimum }
    :repeated_field(name) => times_written(name, counts) > 1
      and any field in fields { field.name == name }
    :blank(name) => any field in fields { field.name == name and written(field, counts) is none }
    :unknown_field(name) => times_written(name, counts) > 0
      and every field in fields { field.name != name }
    :repeated_sheet(_) | :too_many_individuals(_) => false  // The sheet alone can't show these.
  }
}

// Each count that's out of range is listed, with its field and the limit that it broke.
pub spec fn lists_broken_limits(
  problems: [Problem],
  fields: [Field],
  counts: [(Text, Int)],
) -> Bool {
  every field in fields {
    every (name, count) in counts {
      if name == field.name {
        (count <= field.maximum or problems.has(:over_maximum(name, count, field.maximum)))
          and (count >= field.minimum or problems.has(:under_minimum(name, count, field.minimum)))
      }
    }
  }
}

// Each field that's written more than once is listed.
pub spec fn lists_repeats(problems: [Problem], fields: [Field], counts: [(Text, Int)]) -> Bool {
  every field in fields {
    if times_written(field.name, counts) > 1 { problems.has(:repeated_field(field.name)) }
  }
}

// Each blank box with no default is listed, and so is each name that isn't a field.
pub spec fn lists_blanks_and_unknowns(
  problems: [Problem],
  fields: [Field],
  counts: [(Text, Int)],
) -> Bool {
  (every field in fields {
    if written(field, counts) is none { problems.has(:blank(field.name)) }
  })
    and every (name, _) in counts {
      (any field in fields { field.name == name }) or problems.has(:unknown_field(name))
    }
}

pub spec fn lists_each_once(problems: [Problem]) -> Bool {
  every i, problem in problems {
    every j in 0..i { problems[j] != problem }
  }
}

// A list of all of a sheet's problems, and no others, is empty just when the sheet is sound.
proof fn is_empty_if_sound(problems: [Problem], fields: [Field], counts: [(Text, Int)]) {
  require every problem in problems { is_true_of(problem, fields, counts) }
  require lists_broken_limits(problems, fields, counts)
  require lists_repeats(problems, fields, counts)
  require lists_blanks_and_unknowns(problems, fields, counts)
  claim problems.is_empty() == is_sound(fields, counts)
}
