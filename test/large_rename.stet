// Renames a site in surveys of 100,000 sheets, which has to take under a second however the sheets
// are spread over sites and seasons.
import traptally { Survey, Transcript }

data Pitfall { carabus: u8, nebria: u8 = 0, loricera: u8 = 0, cychrus: u8 = 0 }

// Deals the sheets out to the sites in turn. Each round is in the next season.
fn survey_of(sites: Int, seasons: Int, carabus: Int) -> Survey {
  var survey = Survey.of<Pitfall>()
  for number in 0..100_000 {
    _ = survey.submit(Transcript {
      label: "sheet {number}",
      site: "site {number % sites}",
      season: "season {number / sites % seasons}",
      counts: [("carabus", carabus)],
    })
  }

  survey
}

fn check_rename(shape: Str, sites: Int, seasons: Int, carabus: Int) {
  var survey = survey_of(sites, seasons, carabus)
  started = Clock.monotonic()
  moved = survey.rename_site("site 0", "site 1")
  took = Clock.monotonic() - started
  Console.print("With {shape}, the rename took {took}.")
  if took >= 1s { panic("the rename is too slow") }

  var listed = survey.held_back.count(held => held.sheet.site == "site 1")
  for (site, _), sample in survey.samples {
    if site == "site 1" { listed += sample.sheets.size }
    if not sample.sheets.is_sorted() or sample.individuals() != carabus * sample.sheets.size {
      panic("a sample is wrong")
    }
  }

  if moved != 100_000 / sites or listed != 2 * moved { panic("sheets were lost") }
}

fn main() {
  check_rename("two large samples", sites: 2, seasons: 1, carabus: 3)
  check_rename("a merge in each of 50,000 seasons", sites: 2, seasons: 50_000, carabus: 3)
  check_rename("a site for each sheet", sites: 100_000, seasons: 1, carabus: 3)
  check_rename("every sheet held back", sites: 2, seasons: 1, carabus: 256)
}
