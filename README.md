# traptally
This Stet package adds up insect trap sheets by site and season, and says which sites are richer in
species. A site that catches more insects tends to show more species, so the package compares sites
by rarefaction: how many species each would be expected to show among the same number of
individuals, n. A sheet with a count that's too large for its box is probably a copying slip, so
it's held back whole and listed for you, and is never cut down to fit.

This page shows [the main job](#comparing-a-seasons-sites), then [the detailed
rules](#the-rules-in-detail), and then [what's proved](#whats-proved) and [what's only
tested](#whats-only-tested).

## Comparing a season's sites
Add the package to your project with `stet add DIR field/traptally`, where DIR is this folder. The
job then has four steps.

```stet
import field/traptally { Survey, Transcript }

// 1. Declare your sheet, with a field for each species. A field's type gives the most that its box
// can hold, and a box with a default may be left blank.
type Count = Int where 0 <= it <= 99
data Pitfall { carabus: Count = 0, nebria: Count = 0, loricera: Count = 0, cychrus: Count = 0 }

fn sheet(label: Str, site: Str, counts: [(Text, Int)]) -> Transcript {
  Transcript { label, site, season: "spring", counts }
}

fn main() {
  // 2. Submit each sheet just as it was copied.
  var survey = Survey.of<Pitfall>()
  _ = survey.submit(sheet("week 17", "fen", [("carabus", 20), ("loricera", 20)]))
  _ = survey.submit(sheet("week 18", "fen", [("carabus", 21), ("nebria", 30), ("cychrus", 9)]))
  _ = survey.submit(sheet("week 19", "fen", [("carabus", 488)]))
  _ = survey.submit(sheet("week 18", "wood", [("carabus", 25)]))
  _ = survey.submit(sheet("week 18", "wood", [("carabus", 52)]))
  _ = survey.submit(sheet("week 18", "bog", []))

  // 3. Read the sheets that were held back, and check them against the paper.
  for held in survey.held_back {
    for problem in held.problems {
      Console.print("Held back {held.sheet.site}, {held.sheet.label}: {problem}")
    }
  }

  // 4. Compare the season's sites.
  spring = survey.compare("spring")
  if spring.n is some(n) { Console.print("At {n} individuals:") }
  for site in spring.compared {
    estimate = site.estimate
    Console.print("{site.name}: {estimate.expected} species, {estimate.low} to {estimate.high}")
    for other in site.clearly_richer_than { Console.print("  clearly richer than {other}") }
    for label in site.missing_sheets { Console.print("  missing {label}") }
    for label in site.doubtful_sheets { Console.print("  doubtful {label}") }
  }

  for site in spring.left_out {
    Console.print("{site.name}: left out, with a catch of {site.individuals}")
    for label in site.missing_sheets { Console.print("  missing {label}") }
    for label in site.doubtful_sheets { Console.print("  doubtful {label}") }
  }
}
```
```text
Held back fen, week 19: carabus is 488, over its maximum of 99
Held back wood, week 18: it repeats sheet 3
At 25 individuals:
fen: 3.932449 species, 3.432449 to 4.000000
  clearly richer than wood
  missing week 19
wood: 1.000000 species, 1.000000 to 1.500000
  doubtful week 18
bog: left out, with a catch of 0
```
Fen caught 100 beetles and wood caught 25, so both are compared at 25. Each gets its expected number
of species and a likely range. Fen's week 19 is missing from its figures until you submit a
corrected copy. Wood has two sheets for week 18 and only the first was counted, so that one is
doubtful. demo/main.stet is another example.

### Before you rely on the answer
- **"Clearly richer" is a rule of thumb that assumes individuals are caught independently.** It
  isn't a test of significance. If insects arrive in groups, as ants do, the ranges are too narrow.
- **Luck can still be called clearly richer.** For two catches of 200 from one community, in which
  each species is half as common as the last, that happens to 2% or 3% of pairs.
- **No site can be clearly richer if n is 3 or less, or if the protocol has three species or
  fewer.** One site with a tiny catch sets n for all of them. To leave it out, give a larger n, as
  in `survey.compare("spring", 50)`.
- **A sheet with a mistyped season is left out of the right season's comparison, with no warning.**
  A season is just a name that you give. Sites, seasons, labels and species are all compared
  exactly, so "Spring" is a season of its own. A mistyped site shows up as an extra site, which you
  can [rename](#renaming-a-site).
- **Two traps at one site need different labels,** such as "trap 1, week 18" and "trap 2, week 18".
- An aggregated sheet, which is one that was added to the totals, can't be replaced or withdrawn.
  **To mend one, make the survey again** from the corrected sheets.

## The rules in detail

### Declaring a sheet
A maximum can come from the field's type, from a `where` on the record, or from a narrow integer
type such as `u8`. The tightest one applies. `Int`, `u64`, `i128`, `Size`, `SafeInt` and `WideInt`
have no maximum of their own. A default that's outside its box's limits counts as no default, so
that box has to be filled in. A field that isn't a count needs a default and a `skip`.
`survey.fields` lists the boxes that were found, with their limits.

```stet
import field/traptally { Sheet }

data Malaise { collector: Text = "", syrphus: u8, bombus: Int } where bombus <= 40, syrphus < 200
Malaise is Sheet { may read, build; skip collector }

type SmallMalaise = Malaise where it.syrphus <= 7
```
Your program doesn't build if a count has no maximum, or if the sheet has a condition that isn't a
constant range on one field, such as `bombus + syrphus <= 99`. Separate limits on different fields
with commas, and not with `and`. A type that narrows another sheet, as SmallMalaise does, has to
write its limits as plain decimal numbers, and can't name a constant.

### Headings that are numbers
**Every bounded whole number in a sheet type is counted as a species unless it's skipped, and
forgetting the `skip` won't stop your build.** Nothing tells a heading, such as a week or a trap's
number, from a box. So give it a default, skip it, and **leave it out of the counts that you
submit**. A sheet that has it there is held back.

```stet
import field/traptally { Sheet, Survey, Transcript }

type Week = Int where 1 <= it <= 53

data Pitfall { week: Week = 1, carabus: u8 }
Pitfall is Sheet { may read, build; skip week }

fn main() {
  var survey = Survey.of<Pitfall>()

  // The week goes in the label, and not in the counts.
  counts: List<(Text, Int)> = [("carabus", 5)]
  _ = survey.submit(Transcript { label: "week 18", site: "fen", season: "spring", counts })

  for _, sample in survey.samples {
    Console.print("{sample.observed_species()} species in {sample.individuals()} individuals")
  }
}
```
```text
1 species in 5 individuals
```
Without the `skip`, a sheet with week 18 and carabus 5 would give 2 species in 23 individuals.

### Submitting a sheet
A sheet is submitted as a `Transcript`, because a value of the sheet type couldn't hold an
overflowing count. Give it each name and count in the order copied, repeats and all. **Don't pass
them through a Map,** which would lose a repeat before the package could see it.

`survey.submit` numbers the sheets from 0, and answers `:aggregated` or `:held_back`. A sheet is
held back if:
- a count is over its maximum, negative, or under a declared minimum;
- a species is written more than once, even with equal counts;
- a box with no default is blank;
- a name isn't one of the sheet's fields;
- an aggregated sheet has the same site, season and label, in which case that earlier one stays; or
- it would take its site and season past 10¹² individuals, the most that the arithmetic has room
  for.

`survey.held_back` keeps each such sheet, with its number and all of its problems, even once it's
been corrected. A held-back sheet doesn't use up its label, so you can submit a corrected copy. An
empty label is a label like any other.

### Samples and curves
A sample is the sum of the aggregated sheets from one site and season. `survey.sample(site, season)`
finds one, and `survey.samples` has them all, in the order of their first aggregated sheet.

| A sample's | What it gives |
|-|-|
| `species`, `totals` | These are the protocol's species, and how many of each were caught. |
| `sheets`, `labels` | These are its sheets' numbers, and a Map from each one's label to its number. |
| `total_of(species)`, `individuals()`, `observed_species()` | These give one species' total, the whole catch, and the number of species in it. |
| `curve()` | It lists the expected species for each n from 0 to the whole catch, to six decimal places. A catch of 2 and 1 gives 0, 1, 1.666667 and 2. |
| `expected_species(n)` | It gives one point of the curve, or none if n is negative or more than the catch. |
| `estimate(n)` | It gives that point as `expected`, with its `spread` and a likely range from `low` to `high`, or none for the same n. |

The spread is the standard deviation of Colwell and others (2012), to within 0.0001. Its square is
the sum of p² over the species, minus E²/T, where p is a species' chance of being in the subsample
and E is the sum of those chances, before it's rounded. T estimates the site's species as those
observed plus f₁(f₁−1)/(2(f₂+1)), where f₁ were caught once and f₂ twice, and is at most the number
in the protocol.

A range reaches twice the spread to each side of the expected species, or half a species if that's
more. **The half species is our own rule,** and doesn't come from Colwell and others. It's there
because the spread is 0 at a site's full catch whenever fewer than two species were caught once. The
range is then cut off below at 1, and above at n and at the number of species in the protocol. At
n = 0, every figure is 0.

### What a comparison lists
Unless you give an n, it's the season's smallest catch that isn't 0, and if nothing was caught,
there's none. `compare` fails with `InvalidEffort` if you give one that's under 1.

Every site with a sheet in the season is listed, even if all of its sheets were held back.
- `compared` has the sites that caught at least n, each with its `individuals`, `observed_species`
  and `estimate`. They're ranked by expected species, highest first, and ties go by name. A site is
  clearly richer than another if its low end is more than one whole species above the other's high
  end.
- `left_out` has the others by name, each with its `individuals`. Names are in code point order.

Each site also has two lists of labels, which don't stop it from being compared. Neither depends on
a held-back sheet's counts or problems, and after a rename both follow from the renamed sheets.
- `missing_sheets` are the labels that were held back there that season and have no aggregated
  sheet, in the order first submitted.
- `doubtful_sheets` are the labels that have an aggregated sheet there that season, and a held-back
  one that was submitted later. Each is listed once, in the order of the first such later sheet.
  That may be a correction, or a second trap's sheet, so check the aggregated one against the paper.

**A sheet that was held back before its label was aggregated is taken as corrected,** and is in
neither list, even if it was really another trap's.

### Renaming a site
If "Fen" was typed for "fen", call `survey.rename_site("Fen", "fen")`, which answers how many sheets
it moved. Every sheet submitted so far under the old name moves, in every season, and keeps its
number, label, season and counts. One that was held back is counted too, and stays in its place in
`held_back` with the same problems. The rename isn't remembered, so a later sheet with the old name
starts that site afresh.

Where both names have a sample in a season, the two become one. Their totals are added, and their
sheets are listed by number. **A merge can't be undone**, since renaming back would move both names'
sheets.

A rename can fail with a `RefusedRename`, and then changes nothing, in any season.

| The refusal | When it's given |
|-|-|
| `:same_name(site)` | The two names are the same. |
| `:unknown_site(site)` | No sheet has the old name. |
| `:shared_label(season, label)` | Both names have an aggregated sheet with that season and label. They may be one paper sheet, which mustn't count twice. |
| `:too_many_individuals(season, limit)` | The merged sample would have over 10¹² individuals. |

### Time and memory
- **Submitting a full sheet takes time in the square of the protocol's species.** With every box
  written, that's about 0.1 ms for 200 species, and 7 ms for 2,500.
- A curve takes time in proportion to individuals times species, and 8 bytes for each individual.
  For a million individuals of 200 species, that's a second or two. `expected_species(n)` needs
  little memory, but takes nearly as long as the curve up to n. So for many points, call `curve`
  once.
- A comparison takes time roughly in proportion to sites times species times n, plus the names that
  it lists, which can be one for each pair of sites. For 1,000 sites of 200 species at n = 1,000,
  that's two or three seconds. For 100,000 sites of 10 species at n = 55, it's under a second if
  each names only a few others.
- A rename takes time roughly in proportion to the survey's size. For 100,000 sheets, that's a few
  hundredths of a second, or up to a fifth of a second with 200 species.

## What's proved
The proofs hold for any protocol, and for every call that returns. They start from the limits in
`survey.fields`, and need the fields to have different names, which is checked when a survey is
made.

**Sheets**
- A sheet with a count over its maximum changes no total, even if that species is written again
  with a count that fits.
- Every submitted sheet is in exactly one place: held back, or in one site and season.
- No two aggregated sheets have the same site, season and label.
- A sheet is held back exactly for the faults above, and is kept as it was submitted unless you
  rename its site. Any other is added in full to its own site and season, and changes no other.
- Each of a sheet's problems is listed once, and none is listed that it doesn't have. If it repeats
  an aggregated sheet, that comes last, with the earlier sheet's number. The limit of 10¹² is only
  listed if nothing else is wrong.

**Curves**
- A curve has a point for each n from 0 to the catch. It never decreases, is exactly 1 at one
  individual when any were caught, and ends at exactly the number of species that were caught.
- Each point is within 0.000001 of Hurlbert's formula for the expected number of species, if the
  protocol has at most 500,000 species.
- `expected_species` and `estimate` give the curve's own point at each such n, and none elsewhere.
- A range always contains that point, and follows from the spread by the rule above.

**Comparisons**
- A comparison is refused, chooses its n, and ranks its sites or leaves them out exactly as
  described above. Each of the season's sites is listed once, with its own catch, and no other is.
- A compared site has its own observed species, its curve's point at n, and a range that contains
  that point.
- Going by the ranges that are listed, a site names exactly those that it's clearly richer than. It
  never names itself, a site ranked above it, or one that expects at most two species fewer.
- A site's missing and doubtful sheets are exactly the labels described above. Each held-back
  sheet's label is in one of those lists and never both, unless that sheet is taken as corrected.

**Renames**
- A rename is refused exactly in the four cases above, and then changes nothing.
- Otherwise it moves, counts and merges the sheets as described above. Nothing is left under the old
  name, and every site but those two is as it was.
- No count is lost, and an aggregated sheet can't be counted again under its new name.

**Crashes**
- `curve`, `expected_species`, `estimate`, `compare` and `rename_site` never overflow or panic. Nor
  does `submit`, for a survey's first 2⁶³ − 1 sheets. They can still run out of memory, as the curve
  of a huge catch would.

## What's only tested
Two large jobs are left to the tests.
- **Reading the limits from your sheet type** is only tested, and so is that a faulty one stops your
  build. test/builds.sh tries that, and this page's examples, in a separate project.
- **Working out a spread,** including T, is tested against the formula in exact fractions. So how
  far a range reaches past half a species, and therefore which sites come out clearly richer, is
  only tested.

The tests alone also check:
- that a comparison gives a site the same spread and range as `estimate` does;
- that luck is seldom called clearly richer, which is counted for just the one community above;
- that Hurlbert's formula agrees with averaging over every subsample;
- the wording of problems and refusals, and which reason a refused rename gives;
- the order of samples, the order of problems with a sheet's counts, and that names are sorted by
  code point;
- that `missing_sheets`, `doubtful_sheets` and `clearly_richer_than` are in order, with no repeats;
- how long a comparison or a rename takes.
