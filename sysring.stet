// Batched asynchronous system calls for a simulated task.

pub module

import ./engine/completions
import ./engine/wire

pub type Io = wire.Io
pub type Op = wire.Op
pub type Request = wire.Request
pub type Batch = wire.Batch
pub type Status = completions.Status
pub type Completion = completions.Completion
