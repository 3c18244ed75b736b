// Takes in one protocol's sheets, and either aggregates each one or holds it back.
part comparison/answer, comparison/compare, comparison/entries, comparison/ranking
part comparison/warnings, renaming

import ./promised
import ./protocol { Field, Sheet, fields_of, has_distinct_names }
import ./rarefaction { max_individuals }
import ./sample { Sample, can_merge, is_merged }
import ./screening {
  Problem, counts_in_order, is_sound, is_true_of, lists_blanks_and_unknowns, lists_broken_limits,
  lists_each_once, lists_repeats, problems_with, written,
}

import ./spread { Estimate, is_estimate }

// A sheet as it was copied, with each name and count in the order written. It isn't a value of the
// protocol's sheet type, because that type can't hold a count that's too large, or a name that's
// written twice. The label identifies the sheet within its site and season.
pub data Transcript { label: Text, site: Text, season: Text, counts: List<(Text, Int)> }

// Sheets are numbered from 0, in the order that they're submitted.
pub data HeldBack { number: Int, sheet: Transcript, problems: List<Problem> }

pub type Outcome = aggregated | held_back

// A sample's key is its site and its season.
pub type Survey {
  pub readonly fields: List<Field>,
  pub readonly samples: Map<(Text, Text), Sample>,
  pub readonly held_back: List<HeldBack>,
  pub readonly submitted: Int,
}
  claim @submitted >= 0
  claim has_distinct_names(@fields)
  claim every _, sample in @samples { sample.species == @fields.map(field => field.name) }
  claim every _, sample in @samples { not sample.sheets.is_empty() }
  claim @submitted == @held_back.size + @samples.values().sum(sample => sample.sheets.size)

  // Every submitted sheet is in exactly one place: held back, or in one sample.
  claim every number: Int {
    @held_back.count(held => held.number == number)
        + @samples.values().sum(sample => sample.sheets.count_of(number))
      == if 0 <= number < @submitted { 1 } else { 0 }
  }

// Starts an empty survey for the protocol whose sheet type is S.
pub fn Survey.of<S: Sheet>() -> Survey {
  claim result.fields == fields_of<S>
  claim result.submitted == 0 and result.samples.is_empty() and result.held_back.is_empty()

  Survey.with_fields(fields_of<S>)
}

// A record's fields always have different names, but the prover can't see that for every S, so it's
// checked here. On `Survey.of`, the `require` would be a condition for each caller to meet.
fn Survey.with_fields(take fields: List<Field>) -> Survey {
  require has_distinct_names(fields)
  claim result.fields == old fields
  claim result.submitted == 0 and result.samples.is_empty() and result.held_back.is_empty()

  Survey { fields, samples: Map(), held_back: [], submitted: 0 }
}

// Returns none if no sheet from that site and season has been aggregated.
pub fn Survey.sample(self, site: Str, season: Str) -> read Sample? { @samples.get((site, season)) }

// Adds all of a sheet's counts to its site and season, or else adds none and holds it back.
pub fn Survey.submit(edit self, take sheet: Transcript) -> Outcome {
  spec place = (old sheet.site, old sheet.season)
  spec before = (old @samples).get(place)
  spec original = aggregated_number(old self, place.0, place.1, old sheet.label)

  claim @fields == old @fields and @submitted == old @submitted + 1
  claim (result == :aggregated)
    == (is_sound(@fields, old sheet.counts)
      and original is none
      and has_room(before, @fields, old sheet.counts))

  // A count over its maximum never reaches a total, in whole or in part.
  claim every field in @fields {
    every (name, count) in old sheet.counts {
      if name == field.name and count > field.maximum { identical(@samples, old @samples) }
    }
  }

  claim if result == :held_back {
    identical(@samples, old @samples)
      and @held_back.last() is some(held)
      and identical(@held_back, old @held_back + [held])
      and held.number == old @submitted
      and identical(held.sheet, old sheet)
      and is_explained(held, @fields, original)
  }

  claim if result == :aggregated {
    identical(@held_back, old @held_back)
      and @samples.get(place) is some(after)
      and is_added(before, after, old @submitted, @fields, old sheet.counts)
      and every label: Text {
        after.labels.get(label)
          == if label == old sheet.label {
            old @submitted
          } else {
            aggregated_number(old self, place.0, place.1, label)
          }
      }
  }

  claim every other: (Text, Text) {
    other == place or identical(@samples.get(other), (old @samples).get(other))
  }

  number = @submitted
  var problems = problems_with(@fields, sheet.counts)
  key = (sheet.site, sheet.season)
  if @samples.get(key)?.labels.get(sheet.label) is some(earlier) {
    problems.push(:repeated_sheet(earlier))
  }

  if problems.is_empty() {
    counts = counts_in_order(@fields, sheet.counts)
    so_far = @samples.get(key)?.individuals() else 0
    if stays_in_limit(so_far, counts) {
      edit sample =
        @samples.get_or_insert_by(key, () => Sample.empty(@fields.map(field => field.name)))
      sample.add(number, sheet.label, counts)
      @submitted += 1
      return :aggregated
    }

    problems.push(:too_many_individuals(max_individuals))
  }

  @held_back.push(HeldBack { number, sheet, problems })
  @submitted += 1
  :held_back
}

// Adds in an i128, since a sheet's counts can add up to more than an Int holds.
fn stays_in_limit(so_far: Int, counts: [Int]) -> Bool {
  claim never panics

  counts.sum(count => i128(count)) + so_far <= max_individuals
}

// The claims are written in terms of these definitions.

// The number of the aggregated sheet with this site, season and label, if there is one.
spec fn aggregated_number(survey: Survey, site: Str, season: Str, label: Str) -> Int? {
  if survey.samples.get((site, season)) is some(sample) { sample.labels.get(label) } else { none }
}

spec fn has_held_back_sheet(held_back: [HeldBack], site: Str, season: Str) -> Bool {
  any held in held_back { held.sheet.site == site and held.sheet.season == season }
}

// The sheet may be aggregated or held back.
spec fn has_sheet_in_season(survey: Survey, site: Str, season: Str) -> Bool {
  survey.samples.has((site, season)) or has_held_back_sheet(survey.held_back, site, season)
}

spec fn has_sheet_in_any_season(survey: Survey, site: Str) -> Bool {
  any season: Text { has_sheet_in_season(survey, site, season) }
}

spec fn has_room(sample: Sample?, fields: [Field], counts: [(Text, Int)]) -> Bool {
  so_far = if sample is some(found) { found.totals.sum() } else { 0 }
  so_far + fields.sum(field => written(field, counts) else 0) <= promised.max_individuals
}

spec fn is_added(
  before: Sample?,
  after: Sample,
  number: Int,
  fields: [Field],
  counts: [(Text, Int)],
) -> Bool {
  after.sheets == (if before is some(found) { found.sheets + [number] } else { [number] })
    and every at, field in fields {
      so_far = if before is some(found) { found.totals.get(at) else 0 } else { 0 }
      written(field, counts) is some(count)
        and after.totals.get(at) is some(total)
        and total == so_far + count
    }
}

// Every problem that the sheet has is listed once, and nothing else is. `original` is the number of
// the aggregated sheet that it repeats, if there is one.
spec fn is_explained(held: HeldBack, fields: [Field], original: Int?) -> Bool {
  counts = held.sheet.counts
  if original is some(number) {
    return held.problems.last() == :repeated_sheet(number)
      and lists_own_problems(held.problems[..held.problems.size - 1], fields, counts)
  }

  if is_sound(fields, counts) {
    return held.problems == [:too_many_individuals(promised.max_individuals)]
  }

  not held.problems.is_empty() and lists_own_problems(held.problems, fields, counts)
}

spec fn lists_own_problems(problems: [Problem], fields: [Field], counts: [(Text, Int)]) -> Bool {
  (every problem in problems { is_true_of(problem, fields, counts) })
    and lists_broken_limits(problems, fields, counts)
    and lists_repeats(problems, fields, counts)
    and lists_blanks_and_unknowns(problems, fields, counts)
    and lists_each_once(problems)
}
