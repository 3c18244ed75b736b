// Checks comparisons against a slow model, which works from the list of sheets and nothing else.
import traptally { ComparedSite, Comparison, LeftOutSite, Survey, Transcript }
import ./helpers { survey_for }

type Count = Int where 0 <= it <= 4

// It takes a lead of over two species to be clearly richer, so a few wouldn't be enough.
data Pitfall { ants: Count, bees: Count, moths: Count, flies: Count, wasps: Count, bugs: Count }

fn Pitfall.written(self) -> List<(Text, Int)> {
  [
    ("ants", @ants),
    ("bees", @bees),
    ("moths", @moths),
    ("flies", @flies),
    ("wasps", @wasps),
    ("bugs", @bugs),
  ]
}

// There are few of each, so that sheets often share them.
type Site = wood | fen | moor
type Season = spring | summer
type Label = w1 | w2 | w3
type Effort = Int where 1 <= it <= 12

data Visit { site: Site, season: Season, label: Label, counts: Pitfall, has_slip: Bool }

fn Visit.transcript(self) -> Transcript {
  var counts = @counts.written()
  if @has_slip { counts[0].1 = 5 }
  Transcript { label: @label.name, site: @site.name, season: @season.name, counts }
}

fn survey_after(visits: [Visit]) -> Survey {
  survey_for<Pitfall>(visits.map(visit => visit.transcript()))
}

// These three take the visits to one site in one season.
fn totals(visits: [Visit]) -> List<Int> {
  kept = Label.all.filter_map(
    label => visits.filter(visit => visit.label == label and not visit.has_slip).first()?.counts
  )

  List.filled_by(6, at => kept.sum(each => each.written()[at].1))
}

fn missing(visits: [Visit]) -> List<Text> {
  var labels = List<Text>()
  for visit in visits {
    if visits.all(other => other.label != visit.label or other.has_slip) {
      _ = labels.push_unique(visit.label.name)
    }
  }

  labels
}

// A visit is held back, with a slip or without, once an earlier one with its label had none.
fn doubtful(visits: [Visit]) -> List<Text> {
  var labels = List<Text>()
  for at, visit in visits {
    if visits[..at].any(earlier => earlier.label == visit.label and not earlier.has_slip) {
      _ = labels.push_unique(visit.label.name)
    }
  }

  labels
}

// The estimates come from the package, since spread.tests has their own model.
fn model(visits: [Visit], season: Season, given: Int?) -> Comparison {
  in_season = visits.filter(visit => visit.season == season)
  sites = [Site.fen, Site.moor, Site.wood]
    .map(site => in_season.filter(visit => visit.site == site))
    .filter(here => not here.is_empty())
  n = given else sites.map(here => totals(here).sum()).filter(caught => caught > 0).min()

  var unranked = List<ComparedSite>(), left_out = List<LeftOutSite>()
  for here in sites {
    name = here[0].site.name
    individuals = totals(here).sum()
    if n is some(size) and individuals >= size {
      unranked.push(ComparedSite {
        name,
        individuals,
        observed_species: totals(here).count(total => total != 0),
        estimate: survey_after(here).sample(name, season.name)?.estimate(size) else panic("enough"),
        clearly_richer_than: [],
        missing_sheets: missing(here),
        doubtful_sheets: doubtful(here),
      })
    } else {
      left_out.push(LeftOutSite {
        name,
        individuals,
        missing_sheets: missing(here),
        doubtful_sheets: doubtful(here),
      })
    }
  }

  // Each site goes in after all those that are as rich, which are earlier by name.
  var compared = List<ComparedSite>()
  for site in unranked {
    compared.insert(
      compared.count(other => other.estimate.expected >= site.estimate.expected),
      site,
    )
  }

  for at in 0..compared.size {
    for other in 0..compared.size {
      name = copy compared[other].name
      if compared[at].estimate.low > compared[other].estimate.high + 1 {
        compared[at].clearly_richer_than.push(name)
      }
    }
  }

  Comparison { n, compared, left_out }
}

test "a comparison agrees with the model" (visits: List<Visit>, n: Effort) {
  survey = survey_after(visits)
  for season in Season.all {
    expect survey.compare(season.name) == model(visits, season, none)
    expect survey.compare(season.name, n) == model(visits, season, n)
  }
}

test "a comparison follows from the renamed sheets" (visits: List<Visit>, from: Site, to: Site) {
  var survey = survey_after(visits)
  is_refused = {
    _ = survey.rename_site(from.name, to.name)
    false
  } catch _ {
    true
  }

  renamed = visits.map(visit => if visit.site == from and not is_refused {
    Visit { ..visit, site: to }
  } else {
    visit
  })

  for season in Season.all {
    expect survey.compare(season.name) == model(renamed, season, none)
  }
}
