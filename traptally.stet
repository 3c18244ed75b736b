// Aggregates insect trap sheets by site and season, and computes rarefied richness curves.

pub module

import ./protocol
import ./rarefaction
import ./screening

pub trait Sheet = protocol.Sheet
pub type Field = protocol.Field
pub type Problem = screening.Problem
pub type Richness = rarefaction.Richness
