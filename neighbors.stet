// Protects a running simulation's state with XOR parity that's kept in other workers' memory.

pub module

import ./checkpoint
import ./cluster
import ./layout
import ./message
import ./recovery
import ./worker

// Who is in which group.
pub type Layout = layout.Layout
pub type WorkerId = layout.WorkerId
pub type GroupSize = layout.GroupSize
pub type Member = layout.Member
pub type Seat = layout.Seat
pub type LayoutError = layout.LayoutError

// Making checkpoints.
pub type JobId = message.JobId
pub type Worker = worker.Worker
pub type Buffers = worker.Buffers
pub type SliceSize = checkpoint.SliceSize
pub type BufferCount = worker.BufferCount
pub type Status = worker.Status
pub type Awaited = worker.Awaited
pub type Step = checkpoint.Step
pub type Saved = worker.Saved
pub type Message = message.Message
pub type WorkerError = worker.WorkerError

// Recovering from a failure.
pub type Epoch = message.Epoch
pub type Report = recovery.Report
pub type Plan = recovery.Plan
pub type PlanError = recovery.PlanError

// A whole job, simulated in one process.
pub type Cluster = cluster.Cluster
pub type ClusterError = cluster.ClusterError
