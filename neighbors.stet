// Protects a running simulation's state with XOR parity that's kept in other workers' memory.

pub module

import ./layout

pub type WorkerId = layout.WorkerId
pub type GroupSize = layout.GroupSize
pub type Member = layout.Member
pub type Seat = layout.Seat
pub type Layout = layout.Layout
pub type LayoutError = layout.LayoutError
