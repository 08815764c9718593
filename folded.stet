// A table for step-by-step calculations that works out, from the offsets each cell reads, how
// little of itself has to stay in memory.

pub module

import ./src/bounds

pub type Bounds<n> = bounds.Bounds<n>
