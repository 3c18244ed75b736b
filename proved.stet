// Proves rules about a survey by calling it as a user would. Nothing else calls these functions.
import ./survey { Survey, Transcript }

// Each count that's written on an aggregated sheet shows up whole under that species' name, and
// no count on a held-back sheet shows up at all.
pub fn count_is_whole_or_absent(take survey: Survey, sheet: Transcript, at: Int) -> Bool {
  claim result

  (species, count) = sheet.counts.get(at) else return true
  before = total_in(survey, sheet.site, sheet.season, species)
  var after = take survey
  added = if after.submit(sheet) == :aggregated { count } else { 0 }
  total_in(after, sheet.site, sheet.season, species) - before == added
}

// No two aggregated sheets have the same site, season and label, whatever comes between them.
pub fn no_sheet_counts_twice(
  take survey: Survey,
  first: Transcript,
  between: [Transcript],
  last: Transcript,
) -> Bool {
  claim result

  var after = take survey
  if after.submit(first) == :held_back { return true }
  for sheet in between {
    invariant after.samples.get((first.site, first.season)) is some(sample)
      and sample.labels.has(first.label)

    _ = after.submit(sheet)
  }

  after.submit(last) == :held_back
    or (last.site, last.season, last.label) != (first.site, first.season, first.label)
}

// Once a sheet is submitted, its site is in its season's comparison, and lists its label as missing
// exactly if no sheet with that label is aggregated there. This ties `submit` to `compare`. It
// doesn't show that a repeated label gets a warning, which is for the claims on `Survey.compare`.
pub fn label_is_aggregated_or_missing(take survey: Survey, sheet: Transcript) -> Bool {
  claim result

  var after = take survey
  _ = after.submit(sheet)
  is_aggregated =
    after.sample(sheet.site, sheet.season) is some(sample) and sample.labels.has(sheet.label)
  comparison = after.compare(sheet.season) catch _ { return false }
  prove is_aggregated or (after.held_back.last() is some(held) and identical(held.sheet, sheet))
  prove is_aggregated or any held in after.held_back {
    held.sheet.site == sheet.site
      and held.sheet.season == sheet.season
      and held.sheet.label == sheet.label
  }

  prove comparison.compared.count(site => site.name == sheet.site)
      + comparison.left_out.count(site => site.name == sheet.site)
    == 1
  prove every site in comparison.compared {
    site.name != sheet.site or site.missing_sheets.has(sheet.label) != is_aggregated
  }

  prove every site in comparison.left_out {
    site.name != sheet.site or site.missing_sheets.has(sheet.label) != is_aggregated
  }

  comparison.compared.any(
    site => site.name == sheet.site and site.missing_sheets.has(sheet.label) != is_aggregated
  )
    or comparison.left_out.any(
      site => site.name == sheet.site and site.missing_sheets.has(sheet.label) != is_aggregated
    )
}

// A rename neither loses nor invents an insect. Whether it's refused or not, the two names have as
// many of each species between them as they had before.
pub fn rename_keeps_every_count(
  take survey: Survey,
  old_name: Str,
  new_name: Str,
  season: Str,
  species: Str,
) -> Bool {
  claim result

  before = total_in(survey, old_name, season, species) + total_in(survey, new_name, season, species)
  var after = take survey
  _ = after.rename_site(old_name, new_name) catch _ {}
  total_in(after, old_name, season, species) + total_in(after, new_name, season, species) == before
}

// A sheet that was counted under a mistyped name isn't counted again under the corrected one.
pub fn no_renamed_sheet_counts_twice(
  take survey: Survey,
  sheet: Transcript,
  new_name: Str,
) -> Bool {
  claim result

  var after = take survey
  if after.submit(sheet) == :held_back { return true }
  _ = after.rename_site(sheet.site, new_name) catch _ { return true }
  after.submit(Transcript { ..sheet, site: new_name }) == :held_back
}

// No sheet can crash a survey, whatever is written on it, for as long as sheets can be numbered.
pub fn submit_never_panics(edit survey: Survey, sheet: Transcript) {
  require survey.submitted < Int.max_value()
  claim never panics

  _ = survey.submit(sheet)
}

fn total_in(survey: Survey, site: Str, season: Str, species: Str) -> Int {
  sample = survey.sample(site, season) else return 0
  sample.total_of(species) else 0
}
