// Makes sheets and surveys for the tests, and picks out parts of their answers. It isn't a .tests
// file, so that the scripts in test/ can import it too.
import traptally { Comparison, Estimate, Richness, Sheet, Survey, Transcript }

pub type UpTo999 = Int where 0 <= it <= 999

// The protocol that most tests use.
pub data TenSpecies {
  s0: UpTo999 = 0,
  s1: UpTo999 = 0,
  s2: UpTo999 = 0,
  s3: UpTo999 = 0,
  s4: UpTo999 = 0,
  s5: UpTo999 = 0,
  s6: UpTo999 = 0,
  s7: UpTo999 = 0,
  s8: UpTo999 = 0,
  s9: UpTo999 = 0,
}

// One box this wide can fill a sample to its limit on individuals.
pub data OneVastBox { s0: Int } where s0 <= 1_000_000_000_000

pub type Vast = Int where 0 <= it <= 1_000_000_000_000

pub data TenVastBoxes {
  s0: Vast = 0,
  s1: Vast = 0,
  s2: Vast = 0,
  s3: Vast = 0,
  s4: Vast = 0,
  s5: Vast = 0,
  s6: Vast = 0,
  s7: Vast = 0,
  s8: Vast = 0,
  s9: Vast = 0,
}

// A sheet for one of the protocols above. `first` has the counts of its first species, in order.
pub fn sheet(site: Str, season: Str, first: [Int], label: Str = "w1") -> Transcript {
  written_sheet(List.filled_by(first.size, at => ("s{at}", first[at])), label, site, season)
}

pub type TwoDigits = Int where 0 <= it <= 99

// Two protocols for sheets that name their species. Each has a box that must be filled in.
pub data Insects { ants: TwoDigits, bees: TwoDigits = 0, moths: TwoDigits = 0 }
pub data Beetles { carabus: TwoDigits, nebria: TwoDigits, cychrus: TwoDigits = 0 }

// A sheet for any protocol, with each name as it was written.
pub fn written_sheet(
  counts: [(Text, Int)],
  label: Str = "trap 1",
  site: Str = "fen",
  season: Str = "spring",
) -> Transcript {
  Transcript { label, site, season, counts }
}

pub fn survey_of(sheets: [Transcript]) -> Survey { survey_for<TenSpecies>(sheets) }

pub fn survey_for<S: Sheet>(sheets: [Transcript]) -> Survey {
  var survey = Survey.of<S>()
  for each_sheet in sheets { _ = survey.submit(each_sheet) }
  survey
}

pub fn figures(estimate: Estimate) -> List<Richness> {
  [estimate.expected, estimate.spread, estimate.low, estimate.high]
}

pub fn ranking(comparison: Comparison) -> List<Text> { comparison.compared.map(site => site.name) }

pub fn left_out(comparison: Comparison) -> List<(Text, Int)> {
  comparison.left_out.map(site => (site.name, site.individuals))
}

// In spring, three sites caught very different numbers, and one caught nothing.
pub fn four_sites() -> Survey {
  survey_of([
    sheet("fen", "spring", [120, 60, 30, 15, 8, 4, 2, 1, 1]),
    sheet("wood", "spring", [20, 10, 8, 5, 3, 2, 1, 1]),
    sheet("heath", "spring", [70, 9, 1]),
    sheet("bog", "spring", [0, 0, 0]),
    sheet("dune", "summer", [2, 1]),
  ])
}

// Returns each held-back sheet's number, with its problems in words.
pub fn held_back_in_words(survey: Survey) -> List<(Int, List<Text>)> {
  survey.held_back.map(held => (held.number, held.problems.map(problem => "{problem}")))
}

// Sites, seasons and labels share these words, so that mixing them up would show.
pub table Word | text: Str {
  empty        | ""
  lower        | "a"
  upper        | "A"
}
