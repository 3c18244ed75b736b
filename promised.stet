// The numbers that the claims promise. Only claims and proofs use these.
//
// The code has its own constants for several of them, and the two are kept apart on purpose. If
// they were shared, a slip in one would change the code and its claims together, and still be
// proved.

// These are in a Richness's units, which are millionths of a species.
pub const one_species = 1_000_000
pub const half_a_species = 500_000

// The most individuals that a sample holds.
pub const max_individuals = 1_000_000_000_000

// The most species for which each point of a curve is within a millionth of Hurlbert's formula.
// Their rounding errors add up, so that bound needs a limit on their number.
pub const max_accurate_species = 500_000
