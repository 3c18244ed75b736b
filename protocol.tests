const tray_size = 40

type TwoDigits = Int where 0 <= it <= 99
type Tray = TwoDigits where it < tray_size
type Loose = Tray where it <= 500
type Marked = distinct u16 where 0 < it <= 12

fn limits_of<S: Sheet>() -> List<(Text, Int, Int)> {
  fields_of<S>.map(field => (field.name, field.minimum, field.maximum))
}

fn refusal_of<S: Sheet>() -> Text {
  _ = declared_fields<S>() catch refused { return refused.message }
  "accepted"
}

data Refined { plain: TwoDigits, tray: Tray, loose: Loose, marked: Marked }

test "a field has the tightest limits of its type and the types beneath that" {
  expect limits_of<Refined>()
    == [("plain", 0, 99), ("tray", 0, 39), ("loose", 0, 39), ("marked", 1, 12)]
}

data OnRecord { ants: Int, bees: TwoDigits, flies: TwoDigits, moths: u64 }
  where -5 <= ants <= 300, bees < 20, 2 <= flies <= 1000, moths <= 7

test "a limit on the record applies to the field that it names" {
  expect limits_of<OnRecord>()
    == [("ants", 0, 300), ("bees", 0, 19), ("flies", 2, 99), ("moths", 0, 7)]
}

data Narrow { a: u8, b: u16, c: u32, d: i8, e: i16, f: i32 }

test "a narrow integer type is its own maximum" {
  expect fields_of<Narrow>.map(field => field.maximum)
    == [(1 << 8) - 1, (1 << 16) - 1, (1 << 32) - 1, (1 << 7) - 1, (1 << 15) - 1, (1 << 31) - 1]
}

data Vast { ants: Int } where 1 << 60 <= ants <= 1 << 62

test "a limit can be as large as an Int" {
  expect limits_of<Vast>() == [("ants", 1 << 60, 1 << 62)]
}

data Defaults { needed: TwoDigits, rare: TwoDigits = 0, marked: Marked = 3 }

test "a field's default is kept" {
  expect fields_of<Defaults>.map(field => field.default) == [none, some(0), some(3)]
}

data Misfits { under: u8 = 1, lowest: u8 = 2, highest: u8 = 5, over: u8 = 6, negative: i8 = -1 }
  where 2 <= under <= 5, 2 <= lowest <= 5, 2 <= highest <= 5, 2 <= over <= 5

test "a default that doesn't fit its box is left out" {
  expect fields_of<Misfits>.map(field => field.default) == [none, some(2), some(5), none, none]
}

// Every integer type of the language and its prelude.
data EveryKind {
  a: u8 = 1,
  b: u16 = 2,
  c: u32 = 3,
  d: u64 = 4,
  e: i8 = 5,
  f: i16 = 6,
  g: i32 = 7,
  h: Size = 8,
  i: SafeInt = 9,
  j: WideInt = 10,
  k: i128 = 11,
  l: Ascii = 12,
  m: Int = 13,
} where d <= 99, h <= 99, i <= 99, j <= 99, k <= 99, m <= 99

test "every kind of count keeps its default, and has a minimum of 0" {
  expect fields_of<EveryKind>.map(field => field.default else -1)
    == [1, 2, 3, 4, 5, 6, 7, 8, 9, 10, 11, 12, 13]
  expect fields_of<EveryKind>.all(field => field.minimum == 0)
}

type Tally = distinct Size
type Caught = Size where it >= 1
data Lone<C> { ants: C }

test "no wide integer type is a maximum in itself, even beneath another type" {
  refusal = each(
    refusal_of<Lone<Int>>(),
    refusal_of<Lone<u64>>(),
    refusal_of<Lone<i128>>(),
    refusal_of<Lone<Size>>(),
    refusal_of<Lone<SafeInt>>(),
    refusal_of<Lone<WideInt>>(),
    refusal_of<Lone<Tally>>(),
    refusal_of<Lone<Caught>>(),
  )
  expect refusal == "Lone.ants doesn't declare the most that its box can hold."
}

data Sized { ants: Size where it <= 99, bees: SafeInt, moths: Caught = 2 }
  where bees < 9, moths <= 5

test "a Size or a SafeInt can be given a maximum" {
  expect limits_of<Sized>() == [("ants", 0, 99), ("bees", 0, 8), ("moths", 1, 5)]
  expect fields_of<Sized>[2].default == 2
}

data Open { ants: u8, bees: u8 } where 2 < ants < 9, 9 > bees, 2 <= bees

test "a strict limit leaves out its own number, whichever side it's written on" {
  expect limits_of<Open>() == [("ants", 3, 8), ("bees", 2, 8)]
}

type Headed { trap: Text = "", week: Int = 1, ants: TwoDigits } where 1 <= week <= 53
Headed is Sheet { skip trap, week }

test "a skipped field isn't a species" { expect limits_of<Headed>() == [("ants", 0, 99)] }

data Pitfall { ants: u8, bees: TwoDigits = 0 }
type Small = Pitfall where it.ants <= 7
type Smaller = Small where 1 <= it.ants < 5, it.bees <= 500
type Alias = Small
type Early = Headed where it.week <= 20, 9 >= it.ants

test "a sheet that narrows another has the tightest limits of both" {
  expect limits_of<Small>() == [("ants", 0, 7), ("bees", 0, 99)]
  expect limits_of<Smaller>() == [("ants", 1, 4), ("bees", 0, 99)]
  expect limits_of<Alias>() == limits_of<Small>() and limits_of<Box<Small>>() == limits_of<Small>()
  expect limits_of<Early>() == [("ants", 0, 9)]
  expect fields_of<Small>.map(field => field.default) == [none, some(0)]
}

type Several = Pitfall where 2 < it.ants
type Looser = Several where 1 <= it.ants

test "a narrowing can raise a minimum, and never lowers one" {
  expect limits_of<Several>() == [("ants", 3, 255), ("bees", 0, 99)]
  expect limits_of<Looser>() == limits_of<Several>()
}

data Alike { ant: u8, ants: u8, ants_2: u8 } where ants <= 9
type AlikeNarrowed = Alike where it.ants_2 <= 70

test "a limit doesn't reach a field with a similar name" {
  expect limits_of<AlikeNarrowed>() == [("ant", 0, 255), ("ants", 0, 9), ("ants_2", 0, 70)]
}

type Completed = NoMaximum where it.bees <= 9
type Incomplete = NoMaximum where it.ants <= 9

test "a sheet that narrows another can supply a missing maximum" {
  expect limits_of<Completed>() == [("ants", 0, 99), ("bees", 0, 9)]
  expect refusal_of<Incomplete>() == refusal_of<NoMaximum>()
}

type Summed = Pitfall where it.ants + it.bees <= 9
type ByName = Pitfall where it.ants <= tray_size

test "a narrowing that can't be read is refused" {
  expect refusal_of<Summed>().starts_with("No limit can be read from `it.ants + it.bees <= 9`")
  expect refusal_of<ByName>().starts_with("No limit can be read from `it.ants <= tray_size`")
}

data NoMaximum { ants: TwoDigits, bees: Int } where bees >= 0

test "a count with no maximum is refused" {
  expect refusal_of<NoMaximum>() == "NoMaximum.bees doesn't declare the most that its box can hold."
}

data Crossed { ants: u8 } where ants >= 9, ants <= 3
data Negative { ants: i8 } where ants < 0
data Single { ants: u8 } where ants == 3

test "a box that no count fits is refused" {
  expect refusal_of<Crossed>()
    == "No count fits Crossed.ants, which has a minimum of 9 and a maximum of 3."
  expect refusal_of<Negative>()
    == "No count fits Negative.ants, which has a minimum of 0 and a maximum of -1."
  expect limits_of<Single>() == [("ants", 3, 3)]
}

test "a tuple is refused" {
  expect refusal_of<(u8, u8)>() == "A sheet's fields need names, so it can't be a tuple."
}

type Even = TwoDigits where it % 2 == 0
data Paired { ants: Even }
data Joined { ants: u8, bees: u8 } where ants <= 5 and bees <= 9

type Claimed { ants: u8 }
  claim @ants <= 8

Claimed is Sheet

test "a condition that isn't a plain range is refused" {
  expect refusal_of<Paired>().starts_with("No limit can be read from `it % 2 == 0` on Even.")
  expect refusal_of<Joined>().starts_with("No limit can be read from `ants <= 5 and bees <= 9`")
  expect refusal_of<Claimed>().starts_with("No limit can be read from `@ants <= 8` on Claimed.")
}
