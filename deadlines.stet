// An overload scheduler for tasks that must meet some number of every few deadlines.

pub module

import ./history

pub type Spare = history.Spare

pub type JobCount = history.JobCount

pub type Promise = history.Promise
pub type History = history.History
