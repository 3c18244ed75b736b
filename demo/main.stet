// Compares sites' ground beetles, from pitfall traps that caught very different numbers.
import traptally { Survey, Transcript }

type Digit = Int where 0 <= it <= 9
type TwoDigits = Int where 0 <= it <= 99

// The protocol's printed sheet. The boxes of the two rare species may be left blank.
data Pitfall { carabus: TwoDigits, nebria: TwoDigits, loricera: Digit = 0, cychrus: Digit = 0 }

fn sheet(label: Str, site: Str, counts: [(Text, Int)]) -> Transcript {
  Transcript { label, site, season: "spring", counts }
}

fn report() -> List<Text> {
  sheets = [
    sheet("fen, week 18", "fen", [("carabus", 61), ("nebria", 30), ("cychrus", 1)]),
    sheet("fen, week 19", "fen", [("carabus", 488), ("nebria", 25)]),
    sheet("fen, week 20", "fen", [("carabus", 52), ("nebria", 14), ("loricera", 2)]),
    sheet("wood, week 18", "wood", [
      ("carabus", 5),
      ("nebria", 4),
      ("loricera", 4),
      ("cychrus", 2),
    ]),
    sheet("heath, week 18", "heath", [("carabus", 40), ("nebria", 0)]),
    sheet("heath, week 18", "heath", [("carabus", 4), ("nebria", 0)]),
    sheet("bog, week 18", "bog", [("carabus", 3)]),
  ]

  var survey = Survey.of<Pitfall>(), lines = List<Text>()
  for each_sheet in sheets { _ = survey.submit(each_sheet) }
  for held in survey.held_back {
    for problem in held.problems { lines.push("Held back {held.sheet.label}: {problem}") }
  }

  // With no n, the sites are compared at the size of the smallest catch.
  spring = survey.compare("spring")
  if spring.n is some(n) { lines.push("Species expected in {n} beetles, in spring:") }
  for site in spring.compared {
    estimate = site.estimate
    lines.push(
      "{site.name}: {estimate.expected}, likely {estimate.low} to {estimate.high}, "
        + "from {site.observed_species} species in {site.individuals} beetles"
    )

    for other in site.clearly_richer_than { lines.push("  clearly richer than {other}") }
    for label in site.missing_sheets { lines.push("  missing {label}") }
    for label in site.doubtful_sheets { lines.push("  doubtful {label}") }
  }

  for site in spring.left_out {
    lines.push("{site.name}: left out, with {site.individuals} beetles")
    for label in site.missing_sheets { lines.push("  missing {label}") }
    for label in site.doubtful_sheets { lines.push("  doubtful {label}") }
  }

  lines
}

fn main() {
  for line in report() { Console.print(line) }
}
