// A slow and obvious scheduler, written from the spec's words. It visits every task at every tick,
// keeps outcomes in lists, and uses only the package's records and none of its functions.
import deadlines { Job, Task }

pub data Settled { job: Job, time: Int, is_hit: Bool }

pub data Broken { job: Job, time: Int, competing: List<Job> }

// What a scheduler did: the job that had each tick, and every outcome and violation in order.
pub data Record { ticks: List<Job?> = [], settled: List<Settled> = [], broken: List<Broken> = [] }

// `remaining` is for the first job that has no outcome, and is none until that job has competed.
type Worker { task: Task, outcomes: List<Bool> = [], remaining: Int? = none }

pub type Model {
  workers: List<Worker>,
  now: Int = 0,
  queue: List<Job> = [],  // The jobs that wanted the tick which has just ended.
  pub readonly record: Record = Record {},
}

pub fn Model.new(tasks: [Task]) -> Model { Model { workers: tasks.map(task => Worker { task }) } }

pub fn Model.set_cost(edit self, id: Size, cost: Int) { @workers[id].task.cost = cost }

pub fn Model.run_until(edit self, until: Int) {
  @settle_jobs()
  while @now < until {
    @queue = @released_jobs().sorted_by(job => (job.spare, job.deadline, job.task))
    @record.ticks.push(@queue.first())
    if edit @queue.first() is some(job) { job.remaining -= 1 }
    for job in @queue { @workers[job.task].remaining = job.remaining }

    @now += 1
    @settle_jobs()
  }
}

fn Model.settle_jobs(edit self) {
  for id in 0..@workers.size {
    loop {
      job = @oldest_job(id)
      is_hit = job.remaining == 0
      is_hopeless = job.release <= @now and @now + job.remaining > job.deadline
      if not is_hit and not is_hopeless { break }

      @workers[id].outcomes.push(is_hit)
      @workers[id].remaining = none
      @record.settled.push(Settled { job, time: @now, is_hit })
      if not keeps_promise(@workers[id].task, @workers[id].outcomes) {
        @record.broken.push(Broken {
          job,
          time: @now,
          competing: @queue.filter(other => other != job),
        })
      }
    }
  }
}

fn Model.released_jobs(self) -> List<Job> {
  List.filled_by(@workers.size, id => @oldest_job(id)).filter(job => job.release <= @now)
}

fn Model.oldest_job(self, id: Size) -> Job {
  Worker { task, outcomes, remaining } = @workers[id]
  release = task.start + outcomes.size * task.period

  Job {
    task: id,
    number: outcomes.size,
    release,
    deadline: release + task.deadline,
    remaining: remaining else task.cost,
    spare: misses_to_spare(task, outcomes),
  }
}

fn misses_to_spare(task: Task, outcomes: [Bool]) -> Int {
  var future = outcomes + [false], borne = 0
  while keeps_promise(task, future) {
    borne += 1
    future.push(false)
  }

  borne
}

fn keeps_promise(task: Task, outcomes: [Bool]) -> Bool {
  misses = outcomes.last_items(task.promise.window).count(is_hit => not is_hit)
  misses <= task.promise.window - task.promise.hits
}
