// Moves all of one site's sheets to another name.
part of survey

// Why a site wasn't renamed. The last two are about a season in which both names have a sample.
pub type RefusedRename =
  | same_name(site: Text)
  | unknown_site(site: Text)
  | shared_label(season: Text, label: Text)
  | too_many_individuals(season: Text, limit: Int)

RefusedRename is Shown {
  fn text(self) -> Text {
    match self {
      :same_name(site) => "the old name and the new one are both \"{site}\""
      :unknown_site(site) => "no sheet has the site \"{site}\""
      :shared_label(season, label) =>
        "both sites have an aggregated sheet labeled \"{label}\" in {season}"
      :too_many_individuals(season, limit) =>
        "the two sites together would have over {limit} individuals in {season}"
    }
  }
}

// Gives every sheet that's been submitted under the old name to the new one, and returns how many
// that was, counting those held back. Where both names have a sample in a season, they're merged.
pub fn Survey.rename_site(edit self, old_name: Str, new_name: Str) -> Int fails RefusedRename {
  // A failure doesn't undo an edit, so every refusal comes before the first change.
  if old_name == new_name { fail :same_name(old_name) }
  moved = count_sheets(self, old_name)
  if moved == 0 { fail :unknown_site(old_name) }
  for (site, season), sample in @samples {
    if site == old_name and @sample(new_name, season) is some(other) {
      check_merge(sample, other, season)
    }
  }

  @samples = renamed_samples(replace(edit @samples, Map()), old_name, new_name)
  for edit held in @held_back {
    if held.sheet.site == old_name { held.sheet.site = new_name }
  }

  moved
}

fn count_sheets(survey: Survey, site: Str) -> Int {
  var count = survey.held_back.count(held => held.sheet.site == site)
  for place, sample in survey.samples {
    if place.0 == site { count += sample.sheets.size }
  }

  count
}

// Fails if the two as one sample would break a rule that `submit` keeps. Two sheets with one label
// may be one paper sheet, which mustn't be counted twice.
fn check_merge(sample: Sample, other: Sample, season: Str) fails RefusedRename {
  for label, _ in sample.labels {
    if other.labels.has(label) { fail :shared_label(season, label) }
  }

  if sample.individuals() + other.individuals() > max_individuals {
    fail :too_many_individuals(season, max_individuals)
  }
}

// A merged sample takes the place of the earlier of its two, so the samples stay in the order of
// their first sheets.
fn renamed_samples(
  take samples: Map<(Text, Text), Sample>,
  old_name: Str,
  new_name: Str,
) -> Map<(Text, Text), Sample> {
  var renamed = Map<(Text, Text), Sample>()
  for ((site, season), sample) in take samples.into_list() {
    place = (if site == old_name { Text(new_name) } else { site }, season)
    if edit renamed.get(place) is some(earlier) {
      earlier.merge(sample)
    } else {
      renamed.put(place, sample)
    }
  }

  renamed
}
