// Simulates one processor that any job can be preempted from. Time jumps from each event to the
// next, so the work depends on the number of jobs and not on the number of ticks.
import ./history { History }
import ./jobs { Event, Job, Outcome, Run, Span, Tally, Task, Time, Violation }
import ./keys
import ./tournament { Tournament, absent }

// A task's jobs are taken in order, so only the oldest one that has no outcome is kept. It's ready
// once it has been released and has joined the competition for the processor.
type Slot {
  task: Task,
  history: History,
  job: Job,
  is_ready: Bool = false,
  tally: Tally = Tally {},
  departed: Departure? = none,
}

// The last job of a task to leave the competition. It's kept so that jobs which are settled at the
// same time appear in each other's reports, whichever is settled first.
type Departure { job: Job, time: Time }

pub type Scheduler {
  pub readonly now: Time,
  slots: List<Slot>,
  ready: Tournament,   // The priority of each job that's ready.
  timers: Tournament,  // The next thing that will happen to each task's job.
  running: Size?,      // The task that last had the processor, until its job is settled.
}

pub fn Scheduler.new(tasks: [Task]) -> Scheduler {
  var scheduler = Scheduler {
    now: 0,
    slots: List.filled_by(tasks.size, id => first_slot(id, tasks[id])),
    ready: Tournament.new(tasks.size),
    timers: Tournament.new(tasks.size),
    running: none,
  }

  for id in 0..tasks.size { scheduler.set_timer(id) }
  scheduler
}

fn first_slot(id: Size, task: Task) -> Slot {
  history = History { promise: task.promise }
  Slot { task, history, job: new_job(id, task, history, 0, task.start) }
}

fn new_job(id: Size, task: Task, history: History, number: Int, release: Int) -> Job {
  deadline = release + task.deadline
  Job { task: id, number, release, deadline, remaining: task.cost, spare: history.spare() }
}

pub fn Scheduler.history(self, task: Size) -> History { @slots[task].history }

pub fn Scheduler.tally(self, task: Size) -> Tally { @slots[task].tally }

// Changes how long a task's jobs take, as in a burst of overload. A job that has already competed
// for the processor keeps its cost.
pub fn Scheduler.set_cost(edit self, task: Size, cost: Span) {
  edit slot = @slots[task]
  slot.task.cost = cost
  if slot.is_ready { return }

  slot.job.remaining = cost
  @set_timer(task)
}

// Runs the tasks up to a time, and reports each promise that's broken on the way. A report takes a
// look at every task, so use `step` where there are many of both.
pub fn Scheduler.run_until(edit self, until: Time) -> List<Violation> {
  var violations = List<Violation>()
  while @step(until) is some(event) {
    if event is :settled(outcome) and outcome.is_violation() {
      violations.push(Violation { outcome, competing: @competing_with(outcome.job) })
    }
  }

  violations
}

// The other jobs that wanted the processor in the tick before `now`, most urgent first. So unless
// `job` had that tick, the first of them did.
pub fn Scheduler.competing_with(self, job: Job) -> List<Job> {
  var others = @slots.filter_map(slot => slot.contender(@now))
  others.retain(other => other.task != job.task or other.number != job.number)
  others.sort_by(other => keys.priority(other))
  others
}

fn Slot.contender(self, now: Time) -> Job? {
  if @is_ready { return @job }
  if @departed is some(departure) and departure.time == now { departure.job } else { none }
}

// Returns the next event, or none once the clock has reached `until` and every outcome up to then
// has been returned. A job that keeps the processor may have its time split over several runs.
pub fn Scheduler.step(edit self, until: Time) -> Event? {
  loop {
    timer = @timers.lowest()
    if timer < keys.timer(@now, :admit, 0) { return :settled(@settle(keys.task_of(timer))) }

    // Jobs are admitted only when time is about to pass, which `competing_with` relies on.
    if @now >= until { return none }

    if keys.time_of(timer) == @now {
      @admit(keys.task_of(timer))
    } else if @ready.lowest() != absent {
      return :ran(@run(keys.task_of(@ready.lowest()), until))
    } else {
      @now = min(until, keys.time_of(timer))
    }
  }
}

fn Scheduler.admit(edit self, id: Size) {
  @slots[id].is_ready = true
  @ready.set(id, keys.priority(@slots[id].job))
  @set_timer(id)
}

// Gives a task's job the processor until the next timer.
fn Scheduler.run(edit self, id: Size, until: Time) -> Run {
  if @running != id {
    if replace(edit @running, id) is some(preempted) { @set_timer(preempted) }
    @set_timer(id)
  }

  run = Run { job: @slots[id].job, start: @now, end: min(until, keys.time_of(@timers.lowest())) }
  @slots[id].job.remaining -= run.end - run.start
  @now = run.end
  run
}

// Records the outcome of a job that's finished or hopeless, and moves on to its task's next job.
fn Scheduler.settle(edit self, id: Size) -> Outcome {
  edit slot = @slots[id]
  job = slot.job
  slot.history.record(job.remaining == 0)
  slot.job = new_job(id, slot.task, slot.history, job.number + 1, job.release + slot.task.period)
  if slot.is_ready { slot.departed = Departure { job, time: @now } }
  slot.is_ready = false

  outcome = Outcome { job, time: @now, history: slot.history }
  slot.tally.hits += Int(outcome.is_hit())
  slot.tally.misses += Int(not outcome.is_hit())
  slot.tally.violations += Int(outcome.is_violation())

  if @running == id { @running = none }
  @ready.set(id, absent)
  @set_timer(id)
  outcome
}

fn Scheduler.set_timer(edit self, id: Size) {
  @timers.set(id, next_timer(@slots[id], @running == id, @now))
}

// A timer stays right as time passes, until its job is given the processor or loses it.
fn next_timer(slot: Slot, is_running: Bool, now: Time) -> i128 {
  job = slot.job
  if is_running { return keys.timer(now + job.remaining, :settle, job.task) }
  if slot.is_ready { return keys.timer(job.hopeless_at(), :settle, job.task) }

  arrival = max(now, job.release)
  keys.timer(arrival, if arrival < job.hopeless_at() { :admit } else { :settle }, job.task)
}
