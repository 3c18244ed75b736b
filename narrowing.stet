// Reads the limits in a condition of a sheet type that narrows another, such as `it.carabus <= 7`.
//
// type_parts gives no range for a field of `it`, so these come from the condition's text. Only
// comparisons of a field with a number that's written out are understood, and nothing is guessed.
import type_parts { End, Range }

// Returns a range for each comparison in chains such as `1 <= it.carabus < 8`, which may be joined
// by `and`. Returns none if the condition has anything else in it.
pub fn ranges_in(condition: Str) -> List<Range>? {
  words = try words_in(condition)
  var ranges = List<Range>()
  for bracketed in words.split_where(word => word == "and") {
    // Parentheses at a chain's ends can only group the `and`s, which changes nothing.
    first = try bracketed.find_where(word => word != "(")
    last = try bracketed.find_last_where(word => word != ")")
    chain = bracketed[first..last + 1]
    if chain.size < 3 or chain.size % 2 == 0 { return none }

    for at in 1..chain.size by 2 {
      ranges.push(try range_in(chain[at - 1], chain[at], chain[at + 1]))
    }
  }

  ranges
}

const operand_bytes = ascii_set_where(c => c.is_letter() or c.is_digit() or c is '_' | '.' | '-')
const operator_bytes = ascii_set("<=>")

// Splits a condition into operands, operators and parentheses, with or without spaces between them.
// Returns none if it has any other character.
fn words_in(condition: Str) -> List<Str>? {
  var words = List<Str>(), rest = condition.trim_start()
  while rest.get(0) is some(first) {
    size = if first is '(' | ')' {
      1
    } else {
      max(rest.bytes.skip(0, operand_bytes), rest.bytes.skip(0, operator_bytes))
    }

    if size == 0 { return none }
    words.push(rest[..size])
    rest = rest[size..].trim_start()
  }

  words
}

fn range_in(left: Str, operator: Str, right: Str) -> Range? {
  is_field_first = field_in(left) is not none
  part = try field_in(if is_field_first { left } else { right })
  number = if is_field_first { right } else { left }
  end = End { words: number, whole: try number_in(number), is_open: operator is "<" | ">" }

  if operator == "==" { return Range { part, unit: :number, low: end, high: end } }
  is_high = match operator {
    "<" | "<=" => is_field_first
    ">" | ">=" => not is_field_first
    else => return none
  }

  if is_high {
    Range { part, unit: :number, low: none, high: end }
  } else {
    Range { part, unit: :number, low: end, high: none }
  }
}

fn field_in(word: Str) -> Str? {
  name = try word.strip_prefix("it.")
  if name.bytes.all(byte => byte.is_letter() or byte.is_digit() or byte == '_') {
    name
  } else {
    none
  }
}

fn number_in(word: Str) -> Int? {
  first = try word.trim_prefix("-").get(0)
  if first.is_digit() { word.replace("_", "").to_int() } else { none }
}
