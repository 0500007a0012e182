// An overload scheduler for tasks that must meet some number of every few deadlines.

pub module

// A program that says this too has to prove the package's guards again. It can't where they rest on
// a `proved require`, so the helpers use a plain `require`. test/release.sh checks that.
must not panic

import ./history
import ./jobs
import ./scheduler

pub type Scheduler = scheduler.Scheduler

// What a caller declares.
pub type Task = jobs.Task
pub type Promise = history.Promise

// What the scheduler reports.
pub type Violation = jobs.Violation
pub type Tally = jobs.Tally
pub type Event = jobs.Event
pub type Run = jobs.Run
pub type Outcome = jobs.Outcome
pub type Job = jobs.Job
pub type History = history.History

// What it says about the future.
pub type Forecast = scheduler.Forecast
pub type Verdict = scheduler.Verdict
pub type Cycle = scheduler.Cycle
pub type Headroom = scheduler.Headroom
pub type Obstacle = scheduler.Obstacle

// The ranges of their numbers.
pub const max_time = jobs.max_time

pub type Time = jobs.Time
pub type JobTime = jobs.JobTime
pub type Span = jobs.Span
pub type JobCount = history.JobCount
pub type Spare = history.Spare
