// Decides what's wrong with a sheet's counts, given its protocol's fields.
import ./protocol { Field, has_distinct_names }

// A reason to hold a sheet back.
pub type Problem =
  | over_maximum(field: Text, count: Int, maximum: Int)
  | under_minimum(field: Text, count: Int, minimum: Int)
  | blank(field: Text)
  | unknown_field(field: Text)
  | too_many_individuals(limit: Int)

Problem is Shown {
  fn text(self) -> Text {
    match self {
      :over_maximum(field, count, maximum) => "{field} is {count}, over its maximum of {maximum}"
      :under_minimum(field, count, minimum) => "{field} is {count}, under its minimum of {minimum}"
      :blank(field) => "{field} is blank"
      :unknown_field(field) => "{field} isn't a field of this protocol"
      :too_many_individuals(limit) => "its site and season would have over {limit} individuals"
    }
  }
}

// Lists every problem, so that a sheet only has to be corrected once. The protocol's fields come
// first, in their order.
pub fn problems_with(fields: [Field], counts: Map<Text, Int>) -> List<Problem> {
  claim result.is_empty() == is_sound(fields, counts)
  claim every problem in result { is_true_of(problem, fields, counts) }
  claim lists_broken_limits(result, fields, counts)
  claim lists_blanks_and_unknowns(result, fields, counts)
  claim if has_distinct_names(fields) { lists_each_once(result) }

  var problems = fields.filter_map(field => problem_in(field, counts))
  prove if has_distinct_names(fields) { lists_each_once(problems) }
  for name, _ in counts {
    invariant if has_distinct_names(fields) { lists_each_once(problems) }
    invariant every problem in problems {
      if problem is :unknown_field(listed) { not _rest.has(listed) }
    }

    if not fields.any(field => field.name == name) { problems.push(:unknown_field(name)) }
  }

  proof is_empty_if_sound(problems, fields, counts)
  problems
}

fn problem_in(field: Field, counts: Map<Text, Int>) -> Problem? {
  count = count_in(field, counts) else return :blank(field.name)
  if count > field.maximum { return :over_maximum(field.name, count, field.maximum) }
  if count < field.minimum { return :under_minimum(field.name, count, field.minimum) }
  none
}

// Returns a sound sheet's counts, in the order of the protocol's fields.
pub fn counts_in_order(fields: [Field], counts: Map<Text, Int>) -> List<Int> {
  proved require is_sound(fields, counts)
  claim never panics
  claim result == fields.map(field => written(field, counts) else 0)

  var ordered = List<Int>()
  ordered.reserve(fields.size)
  for field in fields {
    ordered.push(count_in(field, counts) else panic("no box is blank"))
  }

  ordered
}

// Returns what's written in a field's box, or its default if the box is blank.
fn count_in(field: Field, counts: Map<Text, Int>) -> Int? {
  counts.get(field.name) else field.default
}

// The claims are written in terms of these definitions.

pub spec fn written(field: Field, counts: Map<Text, Int>) -> Int? {
  if counts.has(field.name) { counts[field.name] } else { field.default }
}

// Every box has a count within its limits, and nothing is written outside the boxes.
pub spec fn is_sound(fields: [Field], counts: Map<Text, Int>) -> Bool {
  (every field in fields {
    written(field, counts) is some(count) and field.minimum <= count <= field.maximum
  })
    and every name, _ in counts {
      any field in fields { field.name == name }
    }
}

// Whether a sheet really has this problem. A count that it quotes is on the sheet, and isn't a
// default.
pub spec fn is_true_of(problem: Problem, fields: [Field], counts: Map<Text, Int>) -> Bool {
  match problem {
    :over_maximum(name, count, maximum) => count > maximum and any field in fields {
      field.name == name and field.maximum == maximum and counts.get(name) == count
    }
    :under_minimum(name, count, minimum) => count < minimum and any field in fields {
      field.name == name and field.minimum == minimum and counts.get(name) == count
    }
    :blank(name) => any field in fields { field.name == name and written(field, counts) is none }
    :unknown_field(name) => counts.has(name) and every field in fields { field.name != name }
    :too_many_individuals(_) => false  // The sheet alone can't show this.
  }
}

// Each count that's out of range is listed, with its field and the limit that it broke.
pub spec fn lists_broken_limits(
  problems: [Problem],
  fields: [Field],
  counts: Map<Text, Int>,
) -> Bool {
  every field in fields {
    match written(field, counts) {
      some(count) if count > field.maximum =>
        problems.has(:over_maximum(field.name, count, field.maximum))
      some(count) if count < field.minimum =>
        problems.has(:under_minimum(field.name, count, field.minimum))
      else => true
    }
  }
}

// Each blank box with no default is listed, and so is each name that isn't a field.
pub spec fn lists_blanks_and_unknowns(
  problems: [Problem],
  fields: [Field],
  counts: Map<Text, Int>,
) -> Bool {
  (every field in fields {
    if written(field, counts) is none { problems.has(:blank(field.name)) }
  })
    and every name, _ in counts {
      (any field in fields { field.name == name }) or problems.has(:unknown_field(name))
    }
}

pub spec fn lists_each_once(problems: [Problem]) -> Bool {
  every i, problem in problems {
    every j in 0..i { problems[j] != problem }
  }
}

// A list of all of a sheet's problems, and no others, is empty just when the sheet is sound.
proof fn is_empty_if_sound(problems: [Problem], fields: [Field], counts: Map<Text, Int>) {
  require every problem in problems { is_true_of(problem, fields, counts) }
  require lists_broken_limits(problems, fields, counts)
  require lists_blanks_and_unknowns(problems, fields, counts)
  claim problems.is_empty() == is_sound(fields, counts)
}
