// A table for step-by-step calculations that works out, from the offsets each cell reads, how
// little of itself has to stay in memory.
//
// Cells are written once each, in an order that the table picks, and are read by their full
// coordinates. Only the latest ones are stored, in a ring that's just long enough for every cell to
// read the cells at its offsets. Any rows or cells that are wanted at the end are kept as well,
// and more can be asked for on the way.
//
// A path can be traced back through the cells that were forgotten, by working them out again.

pub module

import ./src/bounds
import ./src/layout
import ./src/plan
import ./src/store
import ./src/traced
import ./src/tracer
import ./src/wanted

pub type Table<T: Owned, n> = store.Table<T, n>
pub type ReadError = store.ReadError
pub type WriteError = store.WriteError
pub type RequestError = store.RequestError
pub type Bounds<n> = bounds.Bounds<n>
pub type Wanted<n> = wanted.Wanted<n>
pub type WantedError = wanted.WantedError
pub type Direction = layout.Direction
pub type Sweep = layout.Sweep
pub type Plan<n> = plan.Plan<n>
pub type PlanError = plan.PlanError
pub type RowError = plan.RowError
pub type Traced<T: Owned + Copy, n> = traced.Traced<T, n>
pub type Step<T: Owned + Copy, n> = tracer.Step<T, n>
pub type TraceError = traced.TraceError
