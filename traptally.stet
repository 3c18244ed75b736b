// Aggregates insect trap sheets by site and season, and computes rarefied richness curves.

pub module
