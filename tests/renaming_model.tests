// Checks renames against a slow model, which keeps a list of the sheets and nothing else.
import traptally { HeldBack, Problem, RefusedRename, Survey, Transcript }
import ./helpers { Word }

const limit = 1_000_000_000_000

data Vast { ants: Int } where ants <= 600_000_000_000

type Label = w1 | w2 | w3 | w4

// Two halves fill a sample exactly.
table Count | value: Int {
  zero      | 0
  one       | 1
  half      | 500_000_000_000
  slip      | -1
}

data Visit { site: Word, season: Word, label: Label, ants: Count }

// A sheet was aggregated if it has no problems.
data Filed { number: Int, sheet: Transcript, problems: List<Problem> }

type Model { filed: List<Filed> = [] }

fn Model.aggregated(self, site: Str, season: Str) -> List<Filed> {
  @filed.filter(
    each => each.problems.is_empty() and each.sheet.site == site and each.sheet.season == season
  )
}

fn ants_in(sheets: [Filed]) -> Int { sheets.sum(each => each.sheet.counts[0].1) }

fn Model.submit(edit self, sheet: Transcript) {
  here = @aggregated(sheet.site, sheet.season)
  ants = sheet.counts[0].1
  var problems = List<Problem>()
  if ants < 0 { problems.push(:under_minimum("ants", ants, 0)) }
  for earlier in here {
    if earlier.sheet.label == sheet.label { problems.push(:repeated_sheet(earlier.number)) }
  }

  if problems.is_empty() and ants_in(here) + ants > limit {
    problems.push(:too_many_individuals(limit))
  }

  @filed.push(Filed { number: @filed.size, sheet, problems })
}

fn Model.refusal(self, old_name: Str, new_name: Str) -> RefusedRename? {
  if old_name == new_name { return :same_name(old_name) }
  if @filed.all(each => each.sheet.site != old_name) { return :unknown_site(old_name) }
  for (site, season) in @places() {
    if site != old_name { continue }
    moving = @aggregated(old_name, season)
    staying = @aggregated(new_name, season)
    for one in moving {
      if staying.any(other => other.sheet.label == one.sheet.label) {
        return :shared_label(season, one.sheet.label)
      }
    }

    if ants_in(moving + staying) > limit { return :too_many_individuals(season, limit) }
  }

  none
}

fn Model.places(self) -> List<(Text, Text)> {
  var places = List<(Text, Text)>()
  for each in @filed {
    if each.problems.is_empty() { _ = places.push_unique((each.sheet.site, each.sheet.season)) }
  }

  places
}

fn expect_agreement(survey: Survey, model: Model) {
  expect survey.submitted == model.filed.size
  expect survey.held_back
    == model.filed
      .filter(each => not each.problems.is_empty())
      .map(each => HeldBack { number: each.number, sheet: each.sheet, problems: each.problems })

  expect survey.samples.keys() == model.places()
  for (site, season), sample in survey.samples {
    here = model.aggregated(site, season)
    expect sample.species == ["ants"] and sample.totals == [ants_in(here)]
    expect sample.sheets == here.map(each => each.number)
    expect sample.labels.map((label, number) => (label, number))
      == here.map(each => (each.sheet.label, each.number))
  }
}

// Each round submits some sheets, and then tries a rename.
data Round { visits: List<Visit>, old_name: Word, new_name: Word }

test "submitting and renaming agree with the model" (rounds: List<Round>) {
  var survey = Survey.of<Vast>(), model = Model {}
  for round in rounds {
    for visit in round.visits {
      sheet = Transcript {
        label: visit.label.name,
        site: visit.site.text,
        season: visit.season.text,
        counts: [("ants", visit.ants.value)],
      }

      _ = survey.submit(sheet)
      model.submit(sheet)
    }

    (old_name, new_name) = (round.old_name.text, round.new_name.text)
    var refusal: RefusedRename? = none
    moved = survey.rename_site(old_name, new_name) catch reason {
      refusal = reason
      0
    }

    expect refusal == model.refusal(old_name, new_name)
    if refusal is none {
      expect moved == model.filed.count(each => each.sheet.site == old_name)
      for edit each in model.filed {
        if each.sheet.site == old_name { each.sheet.site = new_name }
      }
    }

    expect_agreement(survey, model)
  }
}
