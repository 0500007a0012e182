// Simulates one processor that any job can be preempted from. Time jumps from each event to the
// next, so the work depends on the number of jobs and not on the number of ticks.
import ./history { History }
import ./jobs { Event, Job, Outcome, Run, Task, Time }
import ./keys
import ./tournament { Tournament, absent }

// A task's jobs are taken in order, so only the oldest one that has no outcome is kept. It's ready
// once it has been released and has joined the competition for the processor.
type Slot { task: Task, history: History, job: Job, is_ready: Bool = false }

pub type Scheduler {
  pub readonly now: Time,
  slots: List<Slot>,
  ready: Tournament,   // The priority of each job that's ready.
  timers: Tournament,  // The next thing that will happen to each task's job.
  running: Size?,      // The task that last had the processor, until its job is settled.
}

pub fn Scheduler.new(tasks: [Task]) -> Scheduler {
  var scheduler = Scheduler {
    now: 0,
    slots: List.filled_by(tasks.size, id => first_slot(id, tasks[id])),
    ready: Tournament.new(tasks.size),
    timers: Tournament.new(tasks.size),
    running: none,
  }

  for id in 0..tasks.size { scheduler.set_timer(id) }
  scheduler
}

fn first_slot(id: Size, task: Task) -> Slot {
  history = History { promise: task.promise }
  Slot { task, history, job: new_job(id, task, history, 0, task.start) }
}

fn new_job(id: Size, task: Task, history: History, number: Int, release: Int) -> Job {
  deadline = release + task.deadline
  Job { task: id, number, release, deadline, remaining: task.cost, spare: history.spare() }
}

pub fn Scheduler.history(self, task: Size) -> History { @slots[task].history }

// Returns the next event, or none once the clock has reached `until` and every outcome up to then
// has been returned. A job that keeps the processor may have its time split over several runs.
pub fn Scheduler.step(edit self, until: Time) -> Event? {
  loop {
    timer = @timers.lowest()
    if timer < keys.timer(@now, :admit, 0) { return :settled(@settle(keys.task_of(timer))) }
    if @now >= until { return none }

    if keys.time_of(timer) == @now {
      @admit(keys.task_of(timer))
    } else if @ready.lowest() != absent {
      return :ran(@run(keys.task_of(@ready.lowest()), until))
    } else {
      @now = min(until, keys.time_of(timer))
    }
  }
}

fn Scheduler.admit(edit self, id: Size) {
  @slots[id].is_ready = true
  @ready.set(id, keys.priority(@slots[id].job))
  @set_timer(id)
}

// Gives a task's job the processor until the next timer.
fn Scheduler.run(edit self, id: Size, until: Time) -> Run {
  if @running != id {
    if replace(edit @running, id) is some(preempted) { @set_timer(preempted) }
    @set_timer(id)
  }

  run = Run { job: @slots[id].job, start: @now, end: min(until, keys.time_of(@timers.lowest())) }
  @slots[id].job.remaining -= run.end - run.start
  @now = run.end
  run
}

// Records the outcome of a job that's finished or hopeless, and moves on to its task's next job.
fn Scheduler.settle(edit self, id: Size) -> Outcome {
  edit slot = @slots[id]
  job = slot.job
  slot.history.record(job.remaining == 0)
  slot.job = new_job(id, slot.task, slot.history, job.number + 1, job.release + slot.task.period)
  slot.is_ready = false
  outcome = Outcome { job, time: @now, history: slot.history }

  if @running == id { @running = none }
  @ready.set(id, absent)
  @set_timer(id)
  outcome
}

fn Scheduler.set_timer(edit self, id: Size) {
  @timers.set(id, next_timer(@slots[id], @running == id, @now))
}

// A timer stays right as time passes, until its job is given the processor or loses it.
fn next_timer(slot: Slot, is_running: Bool, now: Time) -> i128 {
  job = slot.job
  if is_running { return keys.timer(now + job.remaining, :settle, job.task) }
  if slot.is_ready { return keys.timer(job.hopeless_at(), :settle, job.task) }

  arrival = max(now, job.release)
  keys.timer(arrival, if arrival < job.hopeless_at() { :admit } else { :settle }, job.task)
}
