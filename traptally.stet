// Aggregates insect trap sheets by site and season, and computes rarefied richness curves.

pub module

import ./protocol
import ./screening

pub trait Sheet = protocol.Sheet
pub type Field = protocol.Field
pub type Problem = screening.Problem
