// Runs virtual CPUs on simulated physical cores by weighted credits.

pub module

must be proved

import ./credits

pub type Percent = credits.Percent

pub type Weight = credits.Weight
pub type Cap = credits.Cap
