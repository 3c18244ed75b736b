# traptally
A Stet package that adds up insect trap sheets by site and season, and computes rarefied richness
curves, so that sites with unequal effort can be compared. Your protocol's sheet type declares the
most that each box can hold. A sheet that overflows a box is held back whole, and never truncated.

Add it with `stet add DIR field/traptally`, where DIR is this folder.

```stet
import field/traptally { Survey, Transcript }

type TwoDigits = Int where 0 <= it <= 99

// One count field for each target species. A box with a default may be left blank.
data Pitfall { carabus: TwoDigits, nebria: TwoDigits, cychrus: TwoDigits = 0 }

fn sheet(label: Str, counts: [(Text, Int)]) -> Transcript {
  Transcript { label, site: "fen", season: "spring", counts }
}

fn main() {
  var survey = Survey.of<Pitfall>()
  _ = survey.submit(sheet("week 18", [("carabus", 2), ("nebria", 1)]))
  _ = survey.submit(sheet("week 19", [("carabus", 488), ("nebria", 25)]))

  for held in survey.held_back {
    for problem in held.problems { Console.print("{held.sheet.label}: {problem}") }
  }

  for (site, season), sample in survey.samples {
    Console.print("{site}, {season}: {sample.curve()}")
  }
}
```
```text
week 19: carabus is 488, over its maximum of 99
fen, spring: [0.000000, 1.000000, 1.666667, 2.000000]
```

| Name | What it gives |
|-|-|
| `Survey.of<S>()` | An empty survey for the sheet type S. `survey.fields` has the limits that it found. |
| `survey.submit(transcript)` | `:aggregated` or `:held_back`. Sheets are numbered from 0 as they're submitted. |
| `survey.held_back` | Each held-back sheet, with its number and all of its problems. |
| `survey.samples`, `survey.sample(site, season)` | The aggregates. Each has `species`, `totals` in the same order, the numbers of its `sheets`, and `labels`, a Map from each one's label to its number. |
| `sample.total_of(species)`, `individuals()`, `observed_species()` | One species' total, the whole catch, and the number of species in it. |
| `sample.curve()` | The expected number of species at index n, for n from 0 to the whole catch, to six decimal places. |
| `sample.expected_species(n)` | One point of the curve, or none if n is negative or more than the catch. |
| `sample.estimate(n)` | That point as `expected`, with its `spread` and a likely range from `low` to `high`. It's none for the same n. |
| `survey.compare(season)`, `compare(season, n)` | The season's sites, ranked at n individuals. It fails with `InvalidEffort` if n is under 1. |
| `survey.rename_site(old_name, new_name)` | Moves a site's sheets to another name, and gives how many there were. It can fail with `RefusedRename`. |

A sheet is submitted as a `Transcript`, because a value of the sheet type couldn't hold an
overflowing count. Give it each name and count as it was copied, in order, repeats and all. Don't
pass them through a Map, which would lose a repeat before the package could see it.

Besides an overflow, a sheet is held back for a count that's negative or under a declared minimum, a
species that's written more than once (even with equal counts), a blank box with no default, or a
name that isn't a field. It's also held back if it would take its site and season past 10¹²
individuals, the most that the arithmetic has room for.

A label identifies a sheet within its site and season, so **two traps at one site need different
labels**, such as "trap 1, week 18" and "trap 2, week 18". A sheet with the site, season and label
of one that's already aggregated is held back, whatever its counts, and the earlier one stays. A
held-back sheet doesn't use up its label, so you can submit a corrected copy. Labels are compared
exactly, and an empty one is a label like any other.

An aggregated sheet can't be replaced or withdrawn. **To mend one, make the survey again** from the
corrected sheets.

A curve takes time in proportion to individuals times species, and 8 bytes for each individual. For
a million individuals of 200 species, that's a second or two. `expected_species(n)` needs little
memory, but takes nearly as long as the curve up to n. So for many points, call `curve` once.

## Comparing sites
```stet
import field/traptally { Survey, Transcript }

data Pitfall { carabus: u8 = 0, nebria: u8 = 0, loricera: u8 = 0, cychrus: u8 = 0 }

fn sheet(label: Str, site: Str, counts: [(Text, Int)]) -> Transcript {
  Transcript { label, site, season: "spring", counts }
}

fn main() {
  var survey = Survey.of<Pitfall>()
  _ = survey.submit(sheet("week 17", "fen", [("carabus", 20), ("loricera", 20)]))
  _ = survey.submit(sheet("week 18", "fen", [("carabus", 21), ("nebria", 30), ("cychrus", 9)]))
  _ = survey.submit(sheet("week 19", "fen", [("carabus", 488)]))
  _ = survey.submit(sheet("week 18", "wood", [("carabus", 25)]))
  _ = survey.submit(sheet("week 18", "wood", [("carabus", 52)]))
  _ = survey.submit(sheet("week 18", "bog", []))

  spring = survey.compare("spring")
  if spring.n is some(n) { Console.print("At {n} individuals:") }
  for site in spring.compared {
    estimate = site.estimate
    Console.print("{site.name}: {estimate.expected} species, {estimate.low} to {estimate.high}")
    for other in site.clearly_richer_than { Console.print("  clearly richer than {other}") }
    for label in site.missing_sheets { Console.print("  missing {label}") }
    for label in site.doubtful_sheets { Console.print("  doubtful {label}") }
  }

  for site in spring.left_out {
    Console.print("{site.name}: left out, with a catch of {site.individuals}")
    for label in site.missing_sheets { Console.print("  missing {label}") }
    for label in site.doubtful_sheets { Console.print("  doubtful {label}") }
  }
}
```
```text
At 25 individuals:
fen: 3.932449 species, 3.432449 to 4.000000
  clearly richer than wood
  missing week 19
wood: 1.000000 species, 1.000000 to 1.500000
  doubtful week 18
bog: left out, with a catch of 0
```
demo/main.stet is another example.

Unless you give an n, it's the season's smallest catch that isn't 0, and if nothing was caught,
there's none. So one site with a tiny catch sets n for all of them. Give a larger n to leave it out.

Every site with a sheet in the season is listed, even if all of its sheets were held back.
- `compared` has the sites that caught at least n, each with its `individuals`, `observed_species`
  and `estimate`. They're ranked by expected species, highest first, and ties go by name.
- `left_out` has the others by name, each with its `individuals`. Names are in code point order.
- A site's `missing_sheets` are the labels that were held back there that season and have no
  aggregated sheet, in the order first submitted. Their counts aren't in its figures, but they don't
  stop it from being compared.
- Its `doubtful_sheets` are the labels that have an aggregated sheet there that season, and a
  held-back one that was submitted later, whatever its counts or problems. Only the aggregated sheet
  is in its figures, so check that one against the paper. The later one may be a correction, or a
  second trap's sheet. Each label is listed once, in the order of the first such later sheet. They
  don't stop a site from being compared either.

**A sheet that was held back before its label was aggregated is taken as corrected,** and is in
neither list, even if it was really another trap's. It's still in `held_back`. After a rename, both
lists follow from the renamed sheets.

A site is clearly richer than another if its low end is more than one whole species above the
other's high end. **"Clearly richer" is a rule of thumb that assumes individuals are caught
independently.** It isn't a test of significance. If insects arrive in groups, as ants do, the
ranges are too narrow. **Luck can still be called clearly richer.** For two catches of 200 from one
community, in which each species is half as common as the last, that happens to 2% or 3% of pairs.

The spread is the standard deviation of Colwell and others (2012), to within 0.0001. Its square is
the sum of p² over the species, minus E²/T, where p is a species' chance of being in the subsample
and E is the sum of those chances, before it's rounded. T estimates the site's species as those
observed plus f₁(f₁−1)/(2(f₂+1)), where f₁ were caught once and f₂ twice, and is at most the number
in the protocol.

A range reaches twice the spread to each side of the expected species, or half a species if that's
more. **The half species is our own rule,** and doesn't come from Colwell and others. It's there
because the spread is 0 at a site's full catch whenever fewer than two species were caught once. The
range is then cut off below at 1, and above at n and at the number of species in the protocol. At
n = 0, every figure is 0.

A comparison takes time roughly in proportion to sites times species times n, plus the names that it
lists. For 1,000 sites of 200 species at n = 1,000, that's two or three seconds, and for 100,000
sites of 10 species at n = 55, it's under a second if each names only a few others. Its
`clearly_richer_than` lists can have a name for each pair of sites.

## Renaming a site
Names are compared exactly, so "Fen" typed for "fen" makes a site of its own. To mend that, give
`rename_site` the old name and then the new one.

```stet
import field/traptally { Survey, Transcript }

data Pitfall { carabus: u8 }

fn sheet(label: Str, site: Str, carabus: Int) -> Transcript {
  Transcript { label, site, season: "spring", counts: [("carabus", carabus)] }
}

fn main() {
  var survey = Survey.of<Pitfall>()
  _ = survey.submit(sheet("week 18", "fen", 61))
  _ = survey.submit(sheet("week 19", "Fen", 2))
  _ = survey.submit(sheet("week 20", "Fen", 488))

  for typed in ["Fen", "FEN"] {
    moved = survey.rename_site(typed, "fen") catch reason {
      Console.print("{typed} wasn't renamed: {reason}")
      continue
    }

    Console.print("{typed} was renamed on {moved} sheets")
  }

  for (site, season), sample in survey.samples {
    Console.print("{site}, {season}: {sample.individuals()} individuals on sheets {sample.sheets}")
  }
}
```
```text
Fen was renamed on 2 sheets
FEN wasn't renamed: no sheet has the site "FEN"
fen, spring: 63 individuals on sheets [0, 1]
```

Every sheet submitted so far under the old name moves, in every season, and keeps its number, label,
season and counts. One that was held back is counted too, and stays in its place in `held_back` with
the same problems. The rename isn't remembered, so a later sheet with the old name starts that site
afresh.

Where both names have a sample in a season, the two become one. Their totals are added, and their
sheets are listed by number. **A merge can't be undone**, since renaming back would move both names'
sheets. Samples are still listed in the order of their first aggregated sheet.

A refused rename changes nothing, in any season.

| `RefusedRename` | When |
|-|-|
| `:same_name(site)` | The two names are the same. |
| `:unknown_site(site)` | No sheet has the old name. |
| `:shared_label(season, label)` | Both names have an aggregated sheet with that season and label. They may be one paper sheet, which mustn't count twice. |
| `:too_many_individuals(season, limit)` | The merged sample would have over 10¹² individuals. |

A rename takes time roughly in proportion to the survey's size. For 100,000 sheets, that's a few
hundredths of a second, or up to a fifth of a second with 200 species.

## Declaring a sheet
A maximum can come from the field's type, from a `where` on the record, or from a narrow integer
type such as `u8`. The tightest one applies. `Int`, `u64`, `i128`, `Size`, `SafeInt` and `WideInt`
have no maximum of their own. A default that's outside its box's limits counts as no default, so
that box has to be filled in. A field that isn't a count needs a default and a `skip`.

```stet
import field/traptally { Sheet }

data Malaise { collector: Text = "", syrphus: u8, bombus: Int } where bombus <= 40, syrphus < 200
Malaise is Sheet { may read, build; skip collector }

type SmallMalaise = Malaise where it.syrphus <= 7
```
Your program doesn't build if a count has no maximum, or if the sheet has a condition that isn't a
constant range on one field, such as `bombus + syrphus <= 99`. Separate limits on different fields
with commas, and not with `and`. A type that narrows another sheet, as SmallMalaise does, has to
write its limits as plain decimal numbers, and can't name a constant.

### Headings that are numbers
**Every bounded whole number in a sheet type is counted as a species unless it's skipped, and
forgetting the `skip` won't stop your build.** Nothing tells a heading, such as a week or a trap's
number, from a box. So give it a default, skip it, and **leave it out of the counts that you
submit**. A sheet that has it there is held back.

```stet
import field/traptally { Sheet, Survey, Transcript }

type Week = Int where 1 <= it <= 53

data Pitfall { week: Week = 1, carabus: u8 }
Pitfall is Sheet { may read, build; skip week }

fn main() {
  var survey = Survey.of<Pitfall>()

  // The week goes in the label, and not in the counts.
  counts: List<(Text, Int)> = [("carabus", 5)]
  _ = survey.submit(Transcript { label: "week 18", site: "fen", season: "spring", counts })

  for _, sample in survey.samples {
    Console.print("{sample.observed_species()} species in {sample.individuals()} individuals")
  }
}
```
```text
1 species in 5 individuals
```
Without the `skip`, a sheet with week 18 and carabus 5 would give 2 species in 23 individuals.
`survey.fields` lists what's counted.

## What's proved
The proofs hold for any protocol, and for every call that returns. They leave two large jobs to the
tests:
- **Reading the limits from your sheet type.** The proofs start from the list in `survey.fields`.
- **Working out a spread.** So how far a range reaches past half a species, and therefore which
  sites come out clearly richer, is only tested.

### Sheets
- A sheet with a count over its maximum changes no total, even if that species is written again
  with a count that fits.
- Every submitted sheet is in exactly one place: held back, or in one site and season.
- No two aggregated sheets have the same site, season and label.
- A sheet is held back exactly when it overflows a box or has one of the other faults above. It's
  kept as it was submitted, unless you rename its site.
- Each of its problems is listed once, and none is listed that it doesn't have. If it repeats an
  aggregated sheet, that comes last, with the earlier sheet's number. The limit of 10¹² is only
  listed if nothing else is wrong.
- Any other sheet is added in full to its own site and season, and changes no other. `total_of`
  goes up by exactly the count that's written for that species.

### Curves
- A curve has a point for each n from 0 to the catch. It never decreases, is exactly 1 at one
  individual when any were caught, and ends at exactly the number of species that were caught.
- Each point is within 0.000001 of Hurlbert's formula for the expected number of species, if the
  protocol has at most 500,000 species.
- `expected_species` and `estimate` answer for each n from 0 to the catch, and for no other. Both
  give the curve's own point.
- A range always contains that point. At an n above 0, it reaches twice the spread to each side, or
  half a species if that's more, and is cut off as described above.

### Comparisons
- A comparison is refused exactly when n is under 1. Otherwise it uses your n, or else the season's
  smallest catch that isn't 0.
- Every site with a sheet in the season is listed exactly once, with its own catch. No other site is.
- A site is compared exactly when there's an n and it caught at least that many. It then has its own
  observed species, its curve's point at n, and a range that contains that point.
- Compared sites are ranked by expected species and then by name. The others are in order of name.
- Going by the ranges that are listed, a site names exactly those that it's clearly richer than. It
  never names itself, a site ranked above it, or one that expects at most two species fewer.
- A site's missing sheets are exactly its held-back labels that have no aggregated sheet.
- Its doubtful sheets are exactly its labels with an aggregated sheet and a later held-back one.
- Each held-back sheet's label is listed at its site, as missing or as doubtful and never both,
  unless a later sheet was aggregated under that site, season and label.

### Renames
- A rename is refused exactly in the four cases above, and then changes nothing.
- Otherwise it gives the number of sheets that had the old name. Nothing is left under that name,
  and every site but those two is as it was.
- A held-back sheet keeps its place in the list, and only its site changes.
- The new name ends up with both names' samples. Where two merge, the result has their totals added,
  all of their labels, and their sheets in order of number.
- No count is lost, and an aggregated sheet can't be counted again under its new name.

### Crashes
`curve`, `expected_species`, `estimate`, `compare` and `rename_site` never overflow or panic. Nor
does `submit`, for a survey's first 2⁶³ − 1 sheets. They can still run out of memory, as the curve
of a huge catch would.

The proofs also need the fields to have different names, which is checked when a survey is made.

## What's only tested
- Reading the limits from a sheet type, including one that narrows another.
- That a faulty sheet type stops your build. test/builds.sh tries that, and the examples above, in
  a separate project.
- The spread's value, including T. It's compared with the formula in exact fractions.
- That a comparison gives a site the same spread and range as `estimate` does.
- That luck is seldom called clearly richer. That's counted for just the one community above.
- That Hurlbert's formula agrees with averaging over every subsample.
- The wording of problems and refusals, and which reason a refused rename gives.
- The order of samples, the order of problems with a sheet's counts, and that names are sorted by
  code point.
- That `missing_sheets`, `doubtful_sheets` and `clearly_richer_than` are in order, with no repeats.
- How long a comparison takes.
