# Notes

## Open questions about the spec
There are none.

## Rules that must always hold
1. A sheet with any count over its declared maximum adds nothing to any total, even if that species
   is written again with a count that fits. It's never cut down to fit.
2. Every sheet that I submit is either aggregated or held back, and never both.
3. Every held-back sheet is listed with each field and limit that it broke, and with each of its
   other problems, once. A count that's quoted there is one that's written on the sheet.
4. A sheet with nothing wrong is added in full to its own site and season, and to no other.
5. The limit that's enforced is the one that my sheet's type declares, even if that type narrows
   another. If a limit is missing or can't be read, my program doesn't build.
6. A richness curve never decreases, gives 1 at one individual when any were caught, and equals the
   observed species count at the full total.
7. Each point of a curve is the expected number of species in a random subsample of that size.
8. No two aggregated sheets have the same site, season and label.
9. A season's comparison lists every site with a sheet in that season exactly once. Those compared
   all have the same n, and none caught fewer.
10. A range always contains its expected species, which is the curve's own point.
11. A site is never clearly richer than itself, or than one ranked above it.

## Other rules
- A season is a name that the caller gives. Sites, seasons and species are compared exactly, so
  "Fen" and "fen " start samples of their own, with no warning.
- A condition on a sheet type that can't be read stops its user's build, even if it's only about a
  skipped field, as `collector != ""` is.
- A sheet type stops its user's build if it's a tuple, or if no count fits one of its boxes.
- Samples are listed in the order of their first aggregated sheet. A site and season whose sheets
  were all held back has no sample.
- A sheet of zeros is aggregated, and a sample with no individuals has the curve `[0]`.
- A sheet's problems are listed in the order of the protocol's fields, and then its unknown names as
  first written. A repeated species comes before its counts that break a limit, which are in the
  order written. A repeated unknown name is only listed as unknown.
- "it repeats sheet 1" comes after any other problems. A sheet that was held back stays listed as it
  was, even once a corrected copy is aggregated.
- A sheet that would take a sample past 10¹² individuals is listed with that limit and no field,
  since no one box is at fault.
- An n under 1 is refused even for a season with no sheets.
- A sheet counts as missing whatever it was held back for, even if all of its counts are 0.
