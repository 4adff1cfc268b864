// A self-triggered scheduler. Each control task works out from its latest reading how long it can
// safely be left alone, and the kernel fits those next runs together.

pub module

import ./task

pub type Span = task.Span
pub type Reading = task.Reading
pub type Limits = task.Limits
pub type Drift = task.Drift
pub type Task = task.Task
