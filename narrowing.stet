// Reads the limits in a condition of a sheet type that narrows another, such as `it.carabus <= 7`.
//
// type_parts gives no range for a field of `it`, so these come from the condition's text. Only
// comparisons of a field with a number that's written out are understood, and nothing is guessed.
import type_parts { End, Range }

// Returns a range for each comparison in a chain such as `1 <= it.carabus < 8`, or none if the
// condition has anything else in it.
pub fn ranges_in(condition: Str) -> List<Range>? {
  words = condition.words().list()
  if words.size < 3 or words.size % 2 == 0 { return none }

  var ranges = List<Range>()
  for at in 1..words.size by 2 {
    ranges.push(try range_in(words[at - 1], words[at], words[at + 1]))
  }

  ranges
}

fn range_in(left: Str, operator: Str, right: Str) -> Range? {
  is_field_first = field_in(left) is not none
  part = try field_in(if is_field_first { left } else { right })
  number = if is_field_first { right } else { left }
  end = End { words: number, whole: try number_in(number), is_open: operator is "<" | ">" }

  if operator == "==" { return Range { part, unit: :number, low: end, high: end } }
  is_high = match operator {
    "<" | "<=" => is_field_first
    ">" | ">=" => not is_field_first
    else => return none
  }

  if is_high {
    Range { part, unit: :number, low: none, high: end }
  } else {
    Range { part, unit: :number, low: end, high: none }
  }
}

fn field_in(word: Str) -> Str? {
  name = try word.strip_prefix("it.")
  if name.bytes.all(byte => byte.is_letter() or byte.is_digit() or byte == '_') {
    name
  } else {
    none
  }
}

fn number_in(word: Str) -> Int? {
  first = try word.trim_prefix("-").get(0)
  if first.is_digit() { word.replace("_", "").to_int() } else { none }
}
