// Reads a protocol's count fields, and the limits that they declare, from its sheet type.
import type_parts { End, Place, Range, Refused, Rule }
import ./narrowing { ranges_in }

// One species' box on a sheet. Both limits are inclusive. If there's a `default`, the box may be
// left blank, and then stands for that count.
pub data Field { name: Text, minimum: Int, maximum: Int, default: Int? = none }
  where 0 <= minimum <= maximum, if default is some(count) { minimum <= count <= maximum }

pub fn has_distinct_names(fields: [Field]) -> Bool {
  every i, field in fields {
    every j in 0..i { fields[j].name != field.name }
  }
}

// A record whose fields are all counts, apart from any that its line skips, or a type that narrows
// such a record with a `where`.
//
// No sheet is ever built. But without `builds`, the fields' defaults and the record's claims would
// be hidden, and a maximum that's written as a claim would be missed in silence.
pub trait Sheet reads, builds {
  internal declared_counts() -> List<Declared> fails Refused uses nothing
}

// A type that a count field can have: an integer type, with any number of `where`s on top.
pub trait Count reads {
  internal declared_limits() -> Limits fails Refused uses nothing
  internal as_int(self) -> Int uses nothing

  else "A sheet's fields are counts. To leave one out, name it after `skip` in the sheet's line."
}

// A constant is worked out during the build, so that's when a faulty sheet type is refused.
pub const fields_of<S: Sheet>: List<Field> = declared_fields<S>()

fn declared_fields<S: Sheet>() -> List<Field> fails Refused {
  S.declared_counts().map(count => count.to_field())
}

// What's declared so far about one count. A type that narrows its record may still add limits.
type Declared { record: Text, name: Text, place: Place?, limits: Limits, default: Int? }

fn Declared.to_field(self) -> Field fails Refused {
  maximum = @limits.maximum else fail Refused {
    message: "{@record}.{@name} doesn't declare the most that its box can hold.",
    at: @place,
  }

  if maximum < @limits.minimum {
    fail Refused {
      message: "No count fits {@record}.{@name}, which has a minimum of {@limits.minimum} and a "
        + "maximum of {maximum}.",
      at: @place,
    }
  }

  // A blank can't stand for a count that the limits rule out, so then the box has to be filled in.
  fits = @default is some(count) and @limits.minimum <= count <= maximum
  Field {
    name: @name,
    minimum: @limits.minimum,
    maximum,
    default: if fits { @default } else { none },
  }
}

fn narrow(edit counts: List<Declared>, range: Range) {
  for edit count in counts {
    if count.name == range.part { count.limits.narrow_to(range) }
  }
}

every record of Count is Sheet {
  fn declared_counts() -> List<Declared> fails Refused {
    // A tuple's parts are all named "", so one count would be added to every species.
    if Self.facts.is_tuple {
      fail Refused { message: "A sheet's fields need names, so it can't be a tuple." }
    }

    var counts = List<Declared>()
    for part<F> in Self {
      counts.push(Declared {
        record: Self.facts.name,
        name: part.name,
        place: part.place,
        limits: F.declared_limits(),
        default: part.default().map(count => count.as_int()),
      })
    }

    for rule in Self.facts.rules { narrow(edit counts, range_of(rule, Self.facts.name)) }
    counts
  }
}

// Without this, a type that narrows a sheet would count as that sheet, and lose its own limits.
every wrapper of Sheet is Sheet {
  fn declared_counts() -> List<Declared> fails Refused {
    var counts = List<Declared>()
    for _<F> in Self { counts = F.declared_counts() }
    for rule in Self.facts.rules {
      ranges = ranges_in(rule.source) else fail Refused {
        message: "No limit can be read from `{rule.source}` on {Self.facts.name}. A type that "
          + "narrows a sheet can only compare a count with plain numbers, as in `it.carabus <= 7`.",
      }

      for range in ranges { narrow(edit counts, range) }
    }

    counts
  }
}

// No count is negative, whatever its type allows.
type Limits { minimum: Int = 0, maximum: Int? = none } where minimum >= 0

fn Limits.narrow_to(edit self, range: Range) {
  if range.low is some(low) { @minimum = max(@minimum, inclusive(low, 1)) }
  if range.high is some(high) {
    maximum = inclusive(high, -1)
    @maximum = min(@maximum else maximum, maximum)
  }
}

// Returns the last whole number that's inside a range at this end.
fn inclusive(end: End, inward: Int) -> Int {
  whole = end.whole else fail Refused { message: "The limit {end.words} doesn't fit in an Int." }
  if end.is_open { whole + inward } else { whole }
}

// A condition that isn't a plain range could hide a maximum, so it's refused and not ignored.
fn range_of(rule: Rule, type_name: Str) -> Range {
  rule.range else fail Refused {
    message: "No limit can be read from `{rule.source}` on {type_name}. Write each limit as a "
      + "`where` condition of its own that compares one count with constants, as in `it <= 99`.",
  }
}

every wrapper of Count is Count {
  fn declared_limits() -> Limits fails Refused {
    var limits = Limits {}
    for _<F> in Self { limits = F.declared_limits() }
    for rule in Self.facts.rules { limits.narrow_to(range_of(rule, Self.facts.name)) }
    limits
  }

  fn as_int(self) -> Int {
    var count = 0
    for part in Self { count = self[part].as_int() }
    count
  }
}

// These types say nothing about the size of a box. Size, SafeInt and WideInt do have a `where`, but
// it's about what a machine can hold, so they need lines to keep it from being read as a limit.
Int is Count {
  fn declared_limits() -> Limits { Limits { maximum: none } }
  fn as_int(self) -> Int { Int(self) }
}

u64 is Count {
  fn declared_limits() -> Limits { Limits { maximum: none } }
  fn as_int(self) -> Int { Int(self) }
}

i128 is Count {
  fn declared_limits() -> Limits { Limits { maximum: none } }
  fn as_int(self) -> Int { Int(self) }
}

Size is Count {
  fn declared_limits() -> Limits { Limits { maximum: none } }
  fn as_int(self) -> Int { Int(self) }
}

SafeInt is Count {
  fn declared_limits() -> Limits { Limits { maximum: none } }
  fn as_int(self) -> Int { Int(self) }
}

WideInt is Count {
  fn declared_limits() -> Limits { Limits { maximum: none } }
  fn as_int(self) -> Int { Int(self) }
}

// A narrow integer type is a maximum in itself.
u8 is Count {
  fn declared_limits() -> Limits { Limits { maximum: 255 } }
  fn as_int(self) -> Int { Int(self) }
}

u16 is Count {
  fn declared_limits() -> Limits { Limits { maximum: 65_535 } }
  fn as_int(self) -> Int { Int(self) }
}

u32 is Count {
  fn declared_limits() -> Limits { Limits { maximum: 4_294_967_295 } }
  fn as_int(self) -> Int { Int(self) }
}

i8 is Count {
  fn declared_limits() -> Limits { Limits { maximum: 127 } }
  fn as_int(self) -> Int { Int(self) }
}

i16 is Count {
  fn declared_limits() -> Limits { Limits { maximum: 32_767 } }
  fn as_int(self) -> Int { Int(self) }
}

i32 is Count {
  fn declared_limits() -> Limits { Limits { maximum: 2_147_483_647 } }
  fn as_int(self) -> Int { Int(self) }
}
