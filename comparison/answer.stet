// What a comparison gives its caller.
part of survey

// `n` is the number of individuals that the sites are compared at. `compared` is in ranked order,
// and `left_out` is in order of name.
pub data Comparison { n: Int?, compared: List<ComparedSite>, left_out: List<LeftOutSite> }

// `clearly_richer_than` has other sites' names, in ranked order. `missing_sheets` has the labels
// that were held back and have no aggregated sheet, in the order first submitted. `doubtful_sheets`
// has those that were held back after one was aggregated, in the order of those later sheets.
pub data ComparedSite {
  name: Text,
  individuals: Int,
  observed_species: Int,
  estimate: Estimate,
  clearly_richer_than: List<Text>,
  missing_sheets: List<Text>,
  doubtful_sheets: List<Text>,
}

// A site that caught too few to be compared.
pub data LeftOutSite {
  name: Text,
  individuals: Int,
  missing_sheets: List<Text>,
  doubtful_sheets: List<Text>,
}

pub data InvalidEffort { n: Int }

InvalidEffort is Shown {
  fn text(self) -> Text {
    "sites can't be compared at {@n} individuals, since n must be at least 1"
  }
}
