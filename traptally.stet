// Aggregates insect trap sheets by site and season, and computes rarefied richness curves.

pub module

import ./protocol
import ./rarefaction
import ./sample
import ./screening
import ./spread
import ./survey

pub trait Sheet = protocol.Sheet
pub type Field = protocol.Field

pub type Survey = survey.Survey
pub type Transcript = survey.Transcript
pub type Outcome = survey.Outcome
pub type HeldBack = survey.HeldBack
pub type Problem = screening.Problem

pub type Sample = sample.Sample
pub type Richness = rarefaction.Richness
pub type Estimate = spread.Estimate

pub type Comparison = survey.Comparison
pub type ComparedSite = survey.ComparedSite
pub type LeftOutSite = survey.LeftOutSite
pub type InvalidEffort = survey.InvalidEffort

pub type RefusedRename = survey.RefusedRename
