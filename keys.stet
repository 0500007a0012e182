// The keys of the scheduler's two queues. Each packs what it's ordered by into one number, so that
// two are compared without a branch. A priority or a timer has its task in the lowest bits.
import ./jobs { Job, Time }
import ./tournament { absent }

// Every Size is below this, apart from the size of a list too large to exist.
const task_limit: i128 = 1 << 56
const word: i128 = 1 << 64

// The order of the jobs, both for the processor and in a report. The lowest key is first. The job
// that had the last tick is favored, which puts it ahead of those that tie with it exactly.
pub fn priority(job: Job, is_favored: Bool) -> i128 {
  urgency = i128(job.spare) * word + i128(job.deadline) * 2 + i128(Int(not is_favored))
  urgency * task_limit + i128(job.task)
}

// A job that has left the competition comes after every job that's still in it, and the latest to
// leave comes first.
pub fn departure(time: Time) -> i128 { absent - 1 - i128(time) }

// At any one time, every outcome is recorded before any job becomes ready.
pub type Action = settle | admit

pub fn timer(time: Int, action: Action, task: Size) -> i128 {
  i128(time) * word + i128(Int(action)) * task_limit + i128(task)
}

pub fn task_of(key: i128) -> Size { Int(key & (task_limit - 1)) }

pub fn time_of(timer_key: i128) -> Int { Int(timer_key >> 64) }
