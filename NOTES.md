# Notes

## Open questions about the spec
None.

## Rules that must always hold
1. A sheet with any count over its declared maximum adds nothing to any total, even if that species
   is written again with a count that fits. It's never cut down to fit.
2. Every sheet that I submit is either aggregated or held back, and never both.
3. Every held-back sheet is listed with each field and limit that it broke, and with each of its
   other problems, once. A count that's quoted there is one that's written on the sheet.
4. A sheet with nothing wrong is added in full to its own site and season, and to no other.
5. The limit that's enforced is the one that my sheet's type declares, even if that type narrows
   another. If a limit is missing or can't be read, my program doesn't build.
6. A richness curve never decreases, gives 1 at one individual when any were caught, and equals the
   observed species count at the full total.
7. Each point of a curve is the expected number of species in a random subsample of that size.
8. No two aggregated sheets have the same site, season and label.
9. A season's comparison lists every site with a sheet in that season exactly once. Those compared
   all have the same n, and none caught fewer.
10. A range always contains its expected species, which is the curve's own point. At an n above 0,
    it reaches at least half a species to each side, until it's cut off.
11. A site is never clearly richer than itself, or than one ranked above it.
12. A refused rename changes nothing. After any other, nothing is listed under the old name, and
    every site but those two is as it was.
13. Each held-back sheet's label is listed in its season's comparison, as missing or as doubtful and
    never both, unless a later sheet was aggregated under that site, season and label.

## Other rules
- A sheet type stops its user's build if it's a tuple, if no count fits one of its boxes, or if it
  has an unreadable condition that's only about a skipped field, as `collector != ""` is.
- A site and season whose sheets were all held back has no sample.
- A sheet of zeros is aggregated, and a sample with no individuals has the curve `[0]`.
- A sheet's problems are listed in the order of the protocol's fields, and then its unknown names as
  first written. A repeated species comes before its counts that break a limit, which are in the
  order written. A repeated unknown name is only listed as unknown.
- A sheet that would take a sample past 10¹² individuals is listed with that limit and no field,
  since no one box is at fault.
- A refused rename gives one reason. If the two names are the same, that's the reason, even if no
  sheet has that name. Otherwise it's about the first of the old name's samples that can't be
  joined: its first label that the new name has too, or else the limit on individuals.
- A site's new name can be any text, even an empty one, as on a sheet.
