// Tasks, the jobs that they release, and what can happen to a job.
import ./history { History, Promise, Spare, has_too_few_hits }

// Time is counted in ticks, of whatever length the caller likes. This many nanoseconds is 36 years,
// and it leaves room in an Int for a time plus a period plus a deadline.
pub const max_time = 1 << 60

pub type Time = Int where 0 <= it <= max_time
pub type Span = Int where 1 <= it <= max_time

// A job's release and deadline may be past the last time that the clock can reach.
pub type JobTime = Int where 0 <= it <= 3 * max_time

// Releases a job at `start`, and another every `period` ticks. Each job needs `cost` ticks of the
// processor, within `deadline` ticks of its release.
pub data Task { promise: Promise, period: Span, cost: Span, deadline: Span, start: Time = 0 }

// A task whose jobs are each due when the next is released.
pub fn Task.new(promise: Promise, period: Span, cost: Span) -> Task {
  claim result == Task { promise, period, cost, deadline: period, start: 0 }

  Task { promise, period, cost, deadline: period }
}

pub data Job {
  task: Size,   // The task's position in the list that the scheduler was given.
  number: Int,  // A task's first job is number 0.
  release: JobTime,
  deadline: JobTime,  // A job that finishes exactly at this time is a hit.
  remaining: Time,    // The ticks that it still needs.
  spare: Spare,       // The misses that its task could spare before this job's outcome.
}

// The first time at which the job can no longer finish, if it gets no more time until then.
pub fn Job.hopeless_at(self) -> Int {
  claim every start: Int { (start >= result) == (start + @remaining > @deadline) }

  @deadline - @remaining + 1
}

// A job had the processor from `start` to `end`. It's shown as it was at `start`.
pub data Run { job: Job, start: Time, end: Time }

// A job finished or was dropped at `time`. The history includes that outcome.
pub data Outcome { job: Job, time: Time, history: History }

pub fn Outcome.is_hit(self) -> Bool {
  claim result == has_bit(@history.bits, 0)

  @history.was_hit(0)
}

// Whether the run of jobs that ends with this one has too few hits. This one may itself be a hit.
pub fn Outcome.is_violation(self) -> Bool {
  claim result == has_too_few_hits(@history)

  @history.is_broken()
}

pub type Event = ran(Run) | settled(Outcome)

// A broken promise, and the other jobs that wanted the processor in the tick before it, most urgent
// first.
pub data Violation { outcome: Outcome, competing: List<Job> }

// Counts a task's outcomes since time 0.
pub data Tally { hits: Int = 0, misses: Int = 0, violations: Int = 0 }
