// A table for step-by-step calculations that works out, from the offsets each cell reads, how
// little of itself has to stay in memory.

pub module

import ./src/bounds
import ./src/layout
import ./src/plan

pub type Bounds<n> = bounds.Bounds<n>
pub type Direction = layout.Direction
pub type Sweep = layout.Sweep
pub type Plan<n> = plan.Plan<n>
pub type PlanError<n> = plan.PlanError<n>
