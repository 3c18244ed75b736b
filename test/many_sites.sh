#!/bin/sh
# Compares 1,000 sites of 200 species at 1,000 individuals, with 100,000 sheets held back. It's a
# shell script so that it can write out the sheet type's 200 fields.
set -eu
. test/support/empty_project.sh

cat >main.stet <<END
import field/traptally { Survey, Transcript }

data Pitfall { $(seq -f 's%g: u8 = 0' -s ', ' 0 199) }

fn main() {
  var survey = Survey.of<Pitfall>()
  for number in 0..1000 {
    // The last site has 100 species, and the others have all 200, which is the most work.
    species = if number == 999 { 100 } else { 200 }
    counts = List.filled_by(species, at => ("s{at}", 50 + (at * 7 + number) % 200))
    site = "site {number}"
    _ = survey.submit(Transcript { label: "week 0", site, season: "spring", counts })
    for week in 1..=100 {
      slip = Transcript { label: "week {week}", site, season: "spring", counts: [("s0", 256)] }
      _ = survey.submit(slip)
    }
  }

  started = Clock.monotonic()
  spring = survey.compare("spring", 1000)
  took = Clock.monotonic() - started
  Console.print("The comparison took {took}.")
  if took > 30s { panic("the comparison is too slow") }

  if survey.held_back.size != 100_000 or spring.compared.size != 1000 { panic("sheets were lost") }
  weeks = List.filled_by(100, at => "week {at + 1}")
  for rank, site in spring.compared {
    if site.missing_sheets != weeks { panic("the missing sheets are wrong") }
    if site.clearly_richer_than.has("site 999") != (rank < 999) { panic("the ranking is wrong") }
  }
}
END

stet build main.stet -o program >log 2>&1 || { cat log; exit 1; }
./program
