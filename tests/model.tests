// A slow and obvious scheduler, written from the spec's words. It visits every task at every tick,
// keeps outcomes in lists, and uses only the package's records and none of its functions.
import deadlines { History, Job, Outcome, Tally, Task, Violation }

// All that a caller can learn about one outcome.
pub data Settled { outcome: Outcome, is_hit: Bool, is_violation: Bool, competing: List<Job> }

// `remaining` is for the first job that has no outcome, and is none until that job has competed.
type Worker { task: Task, outcomes: List<Bool> = [], violations: Int = 0, remaining: Int? = none }

pub type Model {
  workers: List<Worker>,
  pub readonly now: Int = 0,
  pub readonly queue: List<Job> = [],  // The jobs that wanted the tick which has just ended.
  last_run: Job? = none,               // The one that had it.
}

pub fn Model.new(tasks: [Task]) -> Model { Model { workers: tasks.map(task => Worker { task }) } }

pub fn Model.task_count(self) -> Size { @workers.size }

pub fn Model.cost(self, id: Size) -> Int { @workers[id].task.cost }

pub fn Model.set_cost(edit self, id: Size, cost: Int) { @workers[id].task.cost = cost }

pub fn Model.run_until(edit self, until: Int) -> List<Violation> {
  var violations = List<Violation>()
  while @next_violation(until) is some(violation) { violations.push(violation) }
  violations
}

pub fn Model.next_violation(edit self, until: Int) -> Violation? {
  loop {
    while @settle_job() is some(Settled { outcome, is_violation, competing, .. }) {
      if is_violation { return Violation { outcome, competing } }
    }

    if @now >= until { return none }
    _ = @tick()
  }
}

pub fn Model.outcomes_until(edit self, until: Int) -> List<Settled> {
  var outcomes = List<Settled>()
  loop {
    while @settle_job() is some(settled) { outcomes.push(settled) }
    if @now >= until { return outcomes }
    _ = @tick()
  }
}

// Lets one tick pass, and returns the job that had it, as it was beforehand.
pub fn Model.tick(edit self) -> Job? {
  chosen = @next_to_run()
  @queue = in_order(@released_jobs(), favored: chosen)
  if edit @queue.first() is some(job) { job.remaining -= 1 }
  for job in @queue { @workers[job.task].remaining = job.remaining }

  @now += 1
  @last_run = chosen
  chosen
}

fn Model.next_to_run(self) -> Job? { in_order(@released_jobs(), favored: @last_run).first() }

fn in_order(jobs: [Job], favored: Job?) -> List<Job> {
  jobs.sorted_by(job => {
    is_favored = favored?.task == job.task and favored?.number == job.number
    (job.spare, job.deadline, not is_favored, job.task)
  })
}

// Records the outcome of the first job that's finished or hopeless, if there is one.
pub fn Model.settle_job(edit self) -> Settled? {
  for id in 0..@workers.size {
    job = @oldest_job(id)
    is_hit = job.remaining == 0
    is_hopeless = job.release <= @now and @now + job.remaining > job.deadline
    if not is_hit and not is_hopeless { continue }

    edit worker = @workers[id]
    worker.outcomes.push(is_hit)
    worker.remaining = none
    is_violation = not keeps_promise(worker.task, worker.outcomes)
    worker.violations += Int(is_violation)

    outcome = Outcome { job, time: @now, history: @history(id) }
    competing = @queue.filter(other => other != job)
    return Settled { outcome, is_hit, is_violation, competing }
  }

  none
}

pub fn Model.history(self, id: Size) -> History {
  worker = @workers[id]
  var bits = u64.max_value()
  for age, is_hit in worker.outcomes.last_items(64).reversed() {
    if not is_hit { bits -= u64(1) << age }
  }

  History { promise: worker.task.promise, bits }
}

pub fn Model.tally(self, id: Size) -> Tally {
  Worker { outcomes, violations, .. } = @workers[id]
  hits = outcomes.count(is_hit => is_hit)
  Tally { hits, misses: outcomes.size - hits, violations }
}

// The first time after 0 that's a multiple of every period.
pub fn Model.round(self) -> Int {
  var ticks = 1
  while @workers.any(worker => ticks % worker.task.period != 0) { ticks += 1 }
  ticks
}

pub fn Model.base(self) -> Int {
  max(@now, @workers.map(worker => worker.task.start).max() else 0)
}

// The clock is at 0, no outcome is recorded, and the shares add up to at most 1.
pub fn Model.is_light(self) -> Bool {
  var billionths: i128 = 0
  for worker in @workers {
    Task { period, cost, deadline, .. } = worker.task
    (work, ticks) = (i128(cost) * 1_000_000_000, i128(min(period, deadline)))
    billionths += work / ticks + i128(Int(work % ticks != 0))
  }

  @now == 0 and @workers.all(worker => worker.outcomes.is_empty()) and billionths <= 1_000_000_000
}

// A task's window of outcomes, its oldest open job's time since release and work left, and whether
// that job gets the next tick.
pub data Position { window: List<Bool>, since_release: Int, remaining: Int, is_next: Bool }

pub fn Model.positions(self) -> List<Position> {
  List.filled_by(@workers.size, id => {
    Worker { task, outcomes, .. } = @workers[id]
    recent = outcomes.last_items(task.promise.window)
    window = List.filled(task.promise.window - recent.size, true) + recent
    job = @oldest_job(id)
    is_next = @next_to_run() == job
    Position { window, since_release: @now - job.release, remaining: job.remaining, is_next }
  })
}

pub fn Model.spare(self, id: Size) -> Int { @oldest_job(id).spare }

fn Model.released_jobs(self) -> List<Job> {
  List.filled_by(@workers.size, id => @oldest_job(id)).filter(job => job.release <= @now)
}

fn Model.oldest_job(self, id: Size) -> Job {
  Worker { task, outcomes, remaining, .. } = @workers[id]
  release = task.start + outcomes.size * task.period

  Job {
    task: id,
    number: outcomes.size,
    release,
    deadline: release + task.deadline,
    remaining: remaining else task.cost,
    spare: misses_to_spare(task, outcomes),
  }
}

fn misses_to_spare(task: Task, outcomes: [Bool]) -> Int {
  var future = outcomes + [false], borne = 0
  while keeps_promise(task, future) {
    borne += 1
    future.push(false)
  }

  borne
}

fn keeps_promise(task: Task, outcomes: [Bool]) -> Bool {
  misses = outcomes.last_items(task.promise.window).count(is_hit => not is_hit)
  misses <= task.promise.window - task.promise.hits
}
