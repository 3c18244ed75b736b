# Reviews

## 2027-01-07, at 20d56a0
**No bug found.** Everything was tried from a separate project that adds the package.

### What I tried
- About 130 sheet types: constants, strict and joined limits, generics, skips, narrowings, and
  private types from other modules. Each gave the limits that it declares, or didn't build.
- 3,000 random surveys of mixed submits, renames and comparisons, against a model in exact fractions
  that I wrote from the tickets and NOTES.md. They had tied sites, empty and non-ASCII names, repeated
  labels and species, the largest and smallest Ints, and catches around 10¹². Every answer agreed,
  including each order and each reason for a refusal. No spread was off by more than 0.000001.
- Renames in 100,000 sheets of 200 species, in six layouts. The slowest took 0.28 s.
- Protocols of up to 2,500 species.

### For the owner to decide
None of these breaks a rule, but each could hurt a user. All are in spring unless it says otherwise.

1. **Retyping a sheet under the right site blocks the rename.** Submit fen "w1" with 60, 30, 10, then
   Fen "w2" with 2, 0, 0, 1, and then that sheet again under fen. Renaming Fen to fen is refused for
   the label "w2", and Fen's sheets in other seasons don't move either. So the paper sheet counts at
   two sites, and spring's n stays at 3 unless you give one. Should there be a way to withdraw a
   sheet? This is NOTES.md's first open question.
2. **A mistyped season leaves a sheet out with no warning.** Submit fen "w1" in "spring" with 60, and
   fen "w2" in "Spring" with 5, 5, 5. Spring's comparison gives fen 1 species in 60, and no missing
   sheets. Unlike a mistyped site, the slip doesn't show in that comparison, and no rename mends it.
   Should a season be renamable too?
3. **A rename to the wrong site can't be undone.** Submit wood "w1" with 20 and Fen "w2" with 2, 1.
   Rename Fen to wood by mistake, and then back. Fen now has 22, 1, and wood has nothing. README.md
   warns of this. The first call only answers 1, as it would if nothing had been merged. Should it
   say when it merges?
4. **A different sheet with a used label isn't reported as missing.** Submit fen "w1" with 10, and
   Fen "w1" with 1000, 9, which is held back. The comparison says that Fen is missing "w1". After
   Fen is renamed to fen, nothing is missing, though those 9 are in no total. The same goes for a
   second trap's sheet with the first one's label. The tickets ask for this, and the sheet stays in
   `held_back`. Should a comparison mention it?
5. **A slip in a very wide box can take minutes.** With a box that holds billions, a season's only
   sheet has 1, 2, 4000000000. It's aggregated, and `compare` with no n took 175 s to give 3 species.
   README.md says that the time grows with n. Is that acceptable for a box as wide as a `u32`?
6. **Submitting a full sheet takes time that grows with the square of the species.** With every box
   written, a sheet took 0.05 ms at 200 species, 1.1 ms at 1,000 and 8 ms at 2,500. So 100,000 sheets
   of 200 species took 5 s, and a million would take nearly a minute. Does "a million sheets in
   seconds" apply to protocols that large?

## 2027-01-07, at c722c00
**No bug found.** This review looked where the one above didn't, again from a separate project.

### What I tried
- Using the package as part of a larger program: renaming with a name read from the survey itself,
  resubmitting held-back sheets, keeping a copy to undo a rename, reading sheets from JSON, and
  comparing from four tasks. All gave the right answer. Ten ways to change a survey or a sample,
  or to call the arithmetic, without going through the public methods were refused at build time.
- About 125 sheet types, mostly for how they're written: comments, messages and CR LF inside a
  condition, 120 limits joined by `and`, fields named `it` and `size`, lines for other traits, and
  types of the same name from two modules. Each gave the limits that it declares, or didn't build.
- 349 catches, each at two or three sites with its species shuffled, and once split over two sheets
  and merged by a rename. The sites always tied exactly, and their expected species and spread were
  within 0.000001 of exact fractions.
- 16,800 pairs of catches drawn from one community, to see how often luck is called a difference.
  For the ticket's 262 against 50, it was at most 1 pair in 400. See 1 below for equal catches.
- Those comparisons as a native program, as JavaScript and as WebAssembly. The output was identical.
- README.md's figures for a curve. A million individuals of 200 species took 1.8 s at most, and 20
  million took 8 bytes each. `stet release` passes too.

### For the owner to decide
None of these breaks a rule, but each could hurt a user. All are in spring.

1. **A range can have no width, so luck is called "clearly richer".** Submit fen with 26, 10, 7, 4,
   2, 1 and wood with 25, 16, 8, 1. The comparison gives fen 6 to 6 and wood 4 to 4, and calls fen
   clearly richer. I drew both catches independently from one community, in which each species is
   half as common as the last. With equal catches of 10 to 1,000 from it, one site was called
   clearly richer in 5% to 9% of pairs. The ticket's formula gives a spread of 0 at a site's full
   catch whenever fewer than two species were caught once, and the site that sets n is always at its
   full catch. Should README.md warn of that, or should a spread have a floor?
2. **A slip that fits its box can't be corrected.** Submit fen "w1" with 61, 3, where the paper says
   16, 3, and then "w1" with 16, 3. The correction is held back as a repeat, the catch stays 64, and
   no sheet is missing. Submit it as "w1 corrected" instead, and both count, for a catch of 83. If
   every box has a default, a sheet submitted with no counts uses up its label in the same way.
   Should a sheet be replaceable? Withdrawing one, as asked above, would mend this too.
3. **A numeric heading that isn't skipped becomes a species.** Declare
   `data Pitfall { week: Week, carabus: u8 }`, where a Week is from 1 to 53, and submit week 18,
   carabus 5. The comparison gives 2 species in 23 individuals, with no warning. README.md says that
   such a field needs a `skip`, but its example is a Text, which stops the build if the `skip` is
   forgotten. Should it say that a number doesn't?
4. **A comparison's time grows with the square of the sites.** README.md says that it's in
   proportion to them. With each site catching 10, 9, 8 and so on down to 1, so that none is clearly
   richer, 10,000 sites took 0.2 s, 40,000 took 6 s and 100,000 took 35 s. With 10,000 sites of 1 to
   10 species, the lists of poorer sites had 13 million names, and the program used 600 MB. The
   ticket only asks for 1,000 sites. Could a season have tens of thousands, as a survey of gardens
   might?
