// The aggregate of the accepted sheets from one site in one season.
import ./rarefaction { is_catch, max_individuals }

// `species` has the protocol's field names, and `totals` has how many of each were caught. `sheets`
// has the numbers of the sheets that were added up.
pub type Sample {
  pub readonly species: List<Text>,
  pub readonly totals: List<Int>,
  pub readonly sheets: List<Int>,
}
  claim @totals.size == @species.size and is_catch(@totals)

internal fn Sample.empty(take species: List<Text>) -> Sample {
  Sample { totals: List.filled(species.size, 0), species, sheets: [] }
}

// Adds a sheet's counts, which are in the order of `species`.
internal fn Sample.add(edit self, sheet_number: Int, counts: [Int]) {
  proved require counts.size == @totals.size, every count in counts { count >= 0 }
  proved require @totals.sum() + counts.sum() <= max_individuals
  claim @species == old @species and @sheets == old @sheets + [sheet_number]
  claim every at, total in @totals { total == (old @totals)[at] + counts[at] }

  for at, count in counts {
    invariant @totals.size == counts.size
    invariant @totals.sum() == (old @totals).sum() + counts[..at].sum()
    invariant every i, total in @totals {
      total == (old @totals)[i] + if i < at { counts[i] } else { 0 }
    }

    @totals[at] += count
  }

  @sheets.push(sheet_number)
}

// Returns how many of a species were caught, or none if the protocol has no such field.
pub fn Sample.total_of(self, species: Str) -> Int? {
  @totals[try @species.find_where(name => name == species)]
}

pub fn Sample.individuals(self) -> Int { @totals.sum() }

// Returns the number of species that were caught at least once.
pub fn Sample.observed_species(self) -> Int { @totals.count(total => total > 0) }
