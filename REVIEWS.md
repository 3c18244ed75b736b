# Reviews

## 2027-01-07, at 20d56a0
**No bug found.** Everything was tried from a separate project that adds the package.

### What I tried
- About 130 sheet types: constants, strict and joined limits, generics, skips, narrowings, and
  private types from other modules. Each gave the limits that it declares, or didn't build.
- 3,000 random surveys of mixed submits, renames and comparisons, against a model in exact fractions
  that I wrote from the tickets and NOTES.md. They had tied sites, empty and non-ASCII names, repeated
  labels and species, the largest and smallest Ints, and catches around 10¹². Every answer agreed,
  including each order and each reason for a refusal. No spread was off by more than 0.000001.
- Renames in 100,000 sheets of 200 species, in six layouts. The slowest took 0.28 s.
- Protocols of up to 2,500 species.

### For the owner to decide
None of these breaks a rule, but each could hurt a user. All are in spring unless it says otherwise.

1. **Retyping a sheet under the right site blocks the rename.** Submit fen "w1" with 60, 30, 10, then
   Fen "w2" with 2, 0, 0, 1, and then that sheet again under fen. Renaming Fen to fen is refused for
   the label "w2", and Fen's sheets in other seasons don't move either. So the paper sheet counts at
   two sites, and spring's n stays at 3 unless you give one. Should there be a way to withdraw a
   sheet? This is NOTES.md's first open question.
2. **A mistyped season leaves a sheet out with no warning.** Submit fen "w1" in "spring" with 60, and
   fen "w2" in "Spring" with 5, 5, 5. Spring's comparison gives fen 1 species in 60, and no missing
   sheets. Unlike a mistyped site, the slip doesn't show in that comparison, and no rename mends it.
   Should a season be renamable too?
3. **A rename to the wrong site can't be undone.** Submit wood "w1" with 20 and Fen "w2" with 2, 1.
   Rename Fen to wood by mistake, and then back. Fen now has 22, 1, and wood has nothing. README.md
   warns of this. The first call only answers 1, as it would if nothing had been merged. Should it
   say when it merges?
4. **A different sheet with a used label isn't reported as missing.** Submit fen "w1" with 10, and
   Fen "w1" with 1000, 9, which is held back. The comparison says that Fen is missing "w1". After
   Fen is renamed to fen, nothing is missing, though those 9 are in no total. The same goes for a
   second trap's sheet with the first one's label. The tickets ask for this, and the sheet stays in
   `held_back`. Should a comparison mention it?
5. **A slip in a very wide box can take minutes.** With a box that holds billions, a season's only
   sheet has 1, 2, 4000000000. It's aggregated, and `compare` with no n took 175 s to give 3 species.
   README.md says that the time grows with n. Is that acceptable for a box as wide as a `u32`?
6. **Submitting a full sheet takes time that grows with the square of the species.** With every box
   written, a sheet took 0.05 ms at 200 species, 1.1 ms at 1,000 and 8 ms at 2,500. So 100,000 sheets
   of 200 species took 5 s, and a million would take nearly a minute. Does "a million sheets in
   seconds" apply to protocols that large?
