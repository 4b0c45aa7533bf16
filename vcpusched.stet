// Runs virtual CPUs on simulated physical cores by weighted credits.

pub module

must be proved

import ./credits

pub type Weight = credits.Weight
