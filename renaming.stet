// Moves all of one site's sheets to another name.
part of survey

// Why a site wasn't renamed. The last two are about a season in which both names have a sample.
pub type RefusedRename =
  | same_name(site: Text)
  | unknown_site(site: Text)
  | shared_label(season: Text, label: Text)
  | too_many_individuals(season: Text, limit: Int)

RefusedRename is Shown {
  fn text(self) -> Text {
    match self {
      :same_name(site) => "the old name and the new one are both \"{site}\""
      :unknown_site(site) => "no sheet has the site \"{site}\""
      :shared_label(season, label) =>
        "both sites have an aggregated sheet labeled \"{label}\" in {season}"
      :too_many_individuals(season, limit) =>
        "the two sites together would have over {limit} individuals in {season}"
    }
  }
}

// Gives every sheet that's been submitted under the old name to the new one, and returns how many
// that was, counting those held back. Where both names have a sample in a season, they're merged.
pub fn Survey.rename_site(edit self, old_name: Str, new_name: Str) -> Int fails RefusedRename {
  claim never panics
  claim fails
    == (old_name == new_name
      or not has_sheet_in_any_season(old self, old_name)
      or not can_rename(old @samples, old_name, new_name))
  claim if fails { identical(self, old self) }
  claim @fields == old @fields and @submitted == old @submitted

  claim if succeeds { result == sheets_at(old self, old_name) }
  claim if succeeds { are_renamed(@samples, old @samples, old_name, new_name) }
  claim if succeeds {
    @held_back.size == (old @held_back).size and every at, held in old @held_back {
      site = if held.sheet.site == old_name { new_name } else { held.sheet.site }
      identical(@held_back[at], HeldBack { ..held, sheet: Transcript { ..held.sheet, site } })
    }
  }

  // Nothing is left under the old name.
  claim if succeeds { not has_sheet_in_any_season(self, old_name) }

  // A failure doesn't undo an edit, so every refusal comes before the first change.
  if old_name == new_name { fail :same_name(old_name) }
  moved = count_sheets(self, old_name)
  if moved == 0 { fail :unknown_site(old_name) }
  for (site, season), sample in @samples {
    if site == old_name and @sample(new_name, season) is some(other) {
      check_merge(sample, other, season)
    }
  }

  @samples = renamed_samples(replace(edit @samples, Map()), old_name, new_name)
  for edit held in @held_back {
    if held.sheet.site == old_name { held.sheet.site = new_name }
  }

  moved
}

fn count_sheets(survey: Survey, site: Str) -> Int {
  claim never panics
  claim result == sheets_at(survey, site)
  claim (result != 0) == has_sheet_in_any_season(survey, site)

  sizes =
    survey.samples.map((place, sample) => if place.0 == site { sample.sheets.size } else { 0 })
  prove every place, _ in survey.samples { has_sheet_in_season(survey, place.0, place.1) }
  prove every held in survey.held_back {
    has_sheet_in_season(survey, held.sheet.site, held.sheet.season)
  }

  prove sizes.sum() <= survey.samples.values().sum(sample => sample.sheets.size)
  survey.held_back.count(held => held.sheet.site == site) + sizes.sum()
}

// Fails if the two as one sample would break a rule that `submit` keeps. Two sheets with one label
// may be one paper sheet, which mustn't be counted twice.
fn check_merge(sample: Sample, other: Sample, season: Str) fails RefusedRename {
  claim never panics
  claim succeeds == can_merge(sample, other)

  for label, _ in sample.labels {
    if other.labels.has(label) { fail :shared_label(season, label) }
  }

  if sample.individuals() + other.individuals() > max_individuals {
    fail :too_many_individuals(season, max_individuals)
  }
}

// A merged sample takes the place of the earlier of its two, so the samples stay in the order of
// their first sheets.
fn renamed_samples(
  take samples: Map<(Text, Text), Sample>,
  old_name: Str,
  new_name: Str,
) -> Map<(Text, Text), Sample> {
  proved require old_name != new_name and can_rename(samples, old_name, new_name)
  proved require every _, a in samples {
    every _, b in samples { a.species == b.species }
  }

  claim never panics
  claim are_renamed(result, old samples, old_name, new_name)
  claim result.values().sum(sample => sample.sheets.size)
    == (old samples).values().sum(sample => sample.sheets.size)
  claim every number: Int {
    result.values().sum(sample => sample.sheets.count_of(number))
      == (old samples).values().sum(sample => sample.sheets.count_of(number))
  }

  var renamed = Map<(Text, Text), Sample>()
  spec before = samples
  entries = samples.into_list()
  spec all = entries
  prove every i, entry in all {
    before.position(entry.0) == i and identical(before.get(entry.0), entry.1)
  }

  prove every i, entry in all { identical(entry.1, before.values()[i]) }
  for at, ((site, season), sample) in take entries {
    invariant every key: (Text, Text) {
      if key.0 == old_name {
        not renamed.has(key)
      } else if key.0 == new_name {
        has_both(
          renamed.get(key),
          among_first(at, before, (old_name, key.1)),
          among_first(at, before, key),
        )
      } else {
        identical(renamed.get(key), among_first(at, before, key))
      }
    }

    invariant renamed.values().sum(each => each.sheets.size)
      == before.values()[..at].sum(each => each.sheets.size)
    invariant every number: Int {
      renamed.values().sum(each => each.sheets.count_of(number))
        == before.values()[..at].sum(each => each.sheets.count_of(number))
    }

    place = (if site == old_name { Text(new_name) } else { site }, season)
    if edit renamed.get(place) is some(earlier) {
      earlier.merge(sample)
    } else {
      renamed.put(place, sample)
    }
  }

  renamed
}

// The claims are written in terms of these definitions.

spec fn sheets_at(survey: Survey, site: Str) -> Int {
  survey.held_back.count(held => held.sheet.site == site)
    + survey.samples.entry_list()
      .sum(entry => if entry.key.0 == site { entry.value.sheets.size } else { 0 })
}

spec fn can_rename(samples: Map<(Text, Text), Sample>, old_name: Str, new_name: Str) -> Bool {
  every season: Text {
    if samples.get((old_name, season)) is some(a) and samples.get((new_name, season)) is some(b) {
      can_merge(a, b)
    }
  }
}

// The new name has both names' samples, the old one has none, and every other site's are the same.
spec fn are_renamed(
  after: Map<(Text, Text), Sample>,
  before: Map<(Text, Text), Sample>,
  old_name: Str,
  new_name: Str,
) -> Bool {
  every place: (Text, Text) {
    if place.0 == old_name {
      not after.has(place)
    } else if place.0 == new_name {
      has_both(after.get(place), before.get((old_name, place.1)), before.get(place))
    } else {
      identical(after.get(place), before.get(place))
    }
  }
}

spec fn has_both(after: Sample?, first: Sample?, second: Sample?) -> Bool {
  if first is some(a) and second is some(b) {
    after is some(merged) and is_merged(merged, a, b)
  } else {
    identical(after, first else second)
  }
}

// The sample at a place, if it's one of the first `count`.
spec fn among_first(
  count: Int,
  samples: Map<(Text, Text), Sample>,
  place: (Text, Text),
) -> Sample? {
  if samples.position(place) is some(at) and at < count { samples.get(place) } else { none }
}
