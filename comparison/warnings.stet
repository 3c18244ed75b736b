// Finds the missing and doubtful sheets at each of a season's sites.
part of survey

// The labels at one site whose held-back sheets a comparison warns of.
data Warnings { missing: Set<Text> = Set(), doubtful: Set<Text> = Set() }

// Returns the warnings for each of a season's sites. That includes a site with none, and one that
// has no sample because its sheets were all held back.
fn warnings_by_site(survey: Survey, season: Str) -> Map<Text, Warnings> {
  claim never panics
  claim every name: Text {
    result.has(name) == has_sheet_in_season(survey, name, season)
  }

  claim every name, warnings in result { are_warnings_for(warnings, survey, name, season) }

  var sites = Map<Text, Warnings>()
  for place, _ in survey.samples {
    invariant every name: Text {
      sites.has(name) == (survey.samples.has((name, season)) and not _rest.has((name, season)))
    }

    invariant every _, warnings in sites {
      warnings.missing.is_empty() and warnings.doubtful.is_empty()
    }

    if place.1 == season { sites[place.0] = Warnings {} }
  }

  for at, held in survey.held_back {
    invariant every name: Text {
      sites.has(name)
        == (survey.samples.has((name, season))
          or has_held_back_sheet(survey.held_back[..at], name, season))
    }

    invariant every name, warnings in sites {
      every label: Text {
        warnings.missing.has(label)
          == (aggregated_number(survey, name, season, label) is none
            and calls_for_warning(survey, survey.held_back[..at], name, season, label))
      }
    }

    invariant every name, warnings in sites {
      every label: Text {
        warnings.doubtful.has(label)
          == (aggregated_number(survey, name, season, label) is not none
            and calls_for_warning(survey, survey.held_back[..at], name, season, label))
      }
    }

    sheet = held.sheet
    if sheet.season != season { continue }
    edit warnings = sites.get_or_insert(sheet.site, Warnings {})

    // This goes by the numbers and not by the sheet's problems, which a rename doesn't update.
    match survey.sample(sheet.site, season)?.labels.get(sheet.label) {
      none => warnings.missing.add(sheet.label)
      some(aggregated) if aggregated < held.number => warnings.doubtful.add(sheet.label)
      some(_) => {}  // The later sheet is taken as its corrected copy.
    }
  }

  sites
}

// The claims are written in terms of these definitions.

// A label's held-back sheets call for a warning if one of them came after its aggregated sheet, or
// if it has none. `held_back` is the part of the survey's list to look in.
spec fn calls_for_warning(
  survey: Survey,
  held_back: [HeldBack],
  site: Str,
  season: Str,
  label: Str,
) -> Bool {
  any held in held_back {
    held.sheet.site == site
      and held.sheet.season == season
      and held.sheet.label == label
      and if aggregated_number(survey, site, season, label) is some(number) { held.number > number }
  }
}

spec fn is_missing(survey: Survey, site: Str, season: Str, label: Str) -> Bool {
  aggregated_number(survey, site, season, label) is none
    and calls_for_warning(survey, survey.held_back, site, season, label)
}

spec fn is_doubtful(survey: Survey, site: Str, season: Str, label: Str) -> Bool {
  aggregated_number(survey, site, season, label) is not none
    and calls_for_warning(survey, survey.held_back, site, season, label)
}

spec fn are_warnings_for(warnings: Warnings, survey: Survey, site: Str, season: Str) -> Bool {
  every label: Text {
    warnings.missing.has(label) == is_missing(survey, site, season, label)
      and warnings.doubtful.has(label) == is_doubtful(survey, site, season, label)
  }
}

spec fn lists_missing(labels: [Text], survey: Survey, site: Str, season: Str) -> Bool {
  every label: Text { labels.has(label) == is_missing(survey, site, season, label) }
}

spec fn lists_doubtful(labels: [Text], survey: Survey, site: Str, season: Str) -> Bool {
  every label: Text {
    labels.has(label) == is_doubtful(survey, site, season, label)
  }
}

// A later sheet was aggregated under the same site, season and label.
spec fn is_corrected(survey: Survey, held: HeldBack) -> Bool {
  aggregated_number(survey, held.sheet.site, held.sheet.season, held.sheet.label) is some(number)
    and number > held.number
}

// The sheet's site lists its label as missing or as doubtful, and not as both.
spec fn warns_once(comparison: Comparison, sheet: Transcript) -> Bool {
  (any site in comparison.compared {
    site.name == sheet.site
      and site.missing_sheets.has(sheet.label) != site.doubtful_sheets.has(sheet.label)
  })
    or any site in comparison.left_out {
      site.name == sheet.site
        and site.missing_sheets.has(sheet.label) != site.doubtful_sheets.has(sheet.label)
    }
}

proof fn warns_of_each(comparison: Comparison, survey: Survey, season: Str) {
  require lists_each_site_once(comparison, survey, season)
  require has_right_entries(comparison, survey, season)
  claim every held in survey.held_back {
    if held.sheet.season == season and not is_corrected(survey, held) {
      warns_once(comparison, held.sheet)
    }
  }

  prove every held in survey.held_back {
    if held.sheet.season == season and not is_corrected(survey, held) {
      warns_once(comparison, held.sheet)
    }
  } by {
    is_not_also_aggregated(survey, held)
    prove has_sheet_in_season(survey, held.sheet.site, held.sheet.season)
    prove is_corrected(survey, held)
      or is_missing(survey, held.sheet.site, held.sheet.season, held.sheet.label)
        != is_doubtful(survey, held.sheet.site, held.sheet.season, held.sheet.label)
  }
}

// No number is in two places, so an aggregated sheet is either before or after a held-back one.
proof fn is_not_also_aggregated(survey: Survey, held: HeldBack) {
  require any other in survey.held_back { other.number == held.number }
  claim aggregated_number(survey, held.sheet.site, held.sheet.season, held.sheet.label)
    != held.number

  prove survey.held_back.count(other => other.number == held.number) >= 1
}
