// A snowplow's computer, on a clear road and then in a storm. A tick is a millisecond.
import deadlines { Job, Outcome, Promise, Scheduler, Tally, Task, Violation }

// Each duty must meet `hits` of any `window` deadlines.
table Duty | hits: Int | window: Int | period: Int | cost: Int {
  blade    | 4         | 5           | 20          | 6
  radar    | 2         | 3           | 25          | 4
  spreader | 3         | 5           | 40          | 8
  position | 1         | 4           | 50          | 8
}

// The radar has more to look at as the snow gets thicker.
table Weather | radar_cost: Int | duration: Int {
  clear       | 4               | 1000
  snow        | 13              | 1000
  whiteout    | 23              | 100
  clearing    | 4               | 1000
}

// A forecast that finds no cycle runs up to its limit, so choose one that you can wait for.
const forecast_limit = 1_000_000

fn Duty.task(self) -> Task {
  Task.new(Promise { hits: @hits, window: @window }, @period, @cost)
}

fn job_name(job: Job) -> Text { "{Duty.all[job.task].name} #{job.number}" }

fn print_violation(violation: Violation) {
  Outcome { job: last, time, history } = violation.outcome
  Console.print("  {time} ms: {job_name(last)} broke {history.promise} with {history}")
  for job in violation.competing {
    Console.print("    against {job_name(job)}, due at {job.deadline} with {job.spare} to spare")
  }
}

fn print_verdict(take plow: Scheduler, weather: Weather) {
  plow.set_cost(Int(Duty.radar), weather.radar_cost)
  match plow.forecast(forecast_limit).verdict {
    :safe => Console.print("{weather.name} for ever: safe")
    :unknown => Console.print("{weather.name} for ever: unknown")
    :broken(violation) => {
      Console.print("{weather.name} for ever: broken")
      print_violation(violation)
    }
  }
}

// No job that's longer than its period can finish, so that's the ceiling.
fn print_headroom(plow: Scheduler, duty: Duty) {
  headroom = plow.headroom(Int(duty), duty.period, forecast_limit)
  room = headroom.cost.map(cost => "up to {cost} ms") else "none"
  Console.print("{duty.name}'s headroom: {room}")
  match headroom.stopped_by {
    :ceiling => Console.print("  stopped by its period")
    :unknown(cost) => Console.print("  stopped by {cost} ms, which is unknown")
    :broken(cost, violation) => {
      Console.print("  stopped by {cost} ms, which is broken")
      print_violation(violation)
    }
  }
}

fn main() {
  var plow = Scheduler.new(Duty.all.map(duty => duty.task()))
  for weather in Weather.all { print_verdict(copy plow, weather) }
  print_headroom(plow, :radar)

  for weather in Weather.all {
    Console.print("{weather.name}, from {plow.now} ms")
    plow.set_cost(Int(Duty.radar), weather.radar_cost)
    end = plow.now + weather.duration
    while plow.next_violation(end) is some(violation) { print_violation(violation) }

    for id, duty in Duty.all {
      Tally { hits, misses, violations } = plow.tally(id)
      Console.print("  {duty.name}: {hits} hit, {misses} missed, {violations} broken so far")
    }
  }
}
