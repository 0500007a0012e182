// Says how far one task's cost can grow.
part of scheduler

pub data Headroom {
  cost: Span?,  // Every cost from the task's present one up to this one forecasts safe.
  stopped_by: Obstacle,
}

// The ceiling, or the first cost that wasn't safe. A broken one has its earliest violation.
pub type Obstacle = ceiling | broken(Span, Violation) | unknown(Span)

// Forecasts each cost from the task's present one up to the ceiling, as if it alone were set now.
pub fn Scheduler.headroom(self, task: Size, ceiling: Span, limit: Time) -> Headroom {
  require task < @task_count()
  claim terminates

  // The answer is just under the cost that stopped it, or else is the ceiling.
  spec present = @slots[task].task.cost
  spec last = result.cost else (present - 1)
  claim if result.cost is some(cost) { present <= cost }
  claim match result.stopped_by {
    :ceiling => last == max(ceiling, present - 1)
    :broken(cost, _) | :unknown(cost) => cost == last + 1 and cost <= ceiling
  }

  // No cost up to the answer ever breaks a promise.
  claim every cost in present..=last { is_safe_with(@state(), task, cost) }

  if ceiling < @slots[task].task.cost { return Headroom { cost: none, stopped_by: :ceiling } }

  stopped_by = @first_obstacle(task, ceiling, limit)
  greatest = match stopped_by {
    :ceiling => ceiling
    :broken(cost, _) | :unknown(cost) => cost - 1
  }

  Headroom { cost: if greatest >= @slots[task].task.cost { greatest } else { none }, stopped_by }
}

// The light costs are skipped, since they all forecast safe. Every other cost has to be tried,
// since a higher one can be safe where a lower one isn't.
fn Scheduler.first_obstacle(self, task: Size, ceiling: Span, limit: Time) -> Obstacle {
  require task < @task_count()

  spec present = @slots[task].task.cost
  claim match result {
    :ceiling => every cost in present..=ceiling { is_safe_with(@state(), task, cost) }
    :broken(stop, _) | :unknown(stop) => present <= stop <= ceiling
      and every cost in present..stop { is_safe_with(@state(), task, cost) }
  }

  first = if @greatest_light_cost(task) is some(light) { light + 1 } else { @slots[task].task.cost }
  for cost in first..ceiling + 1 {
    invariant every lower in present..cost { is_safe_with(@state(), task, lower) }

    var changed = self
    changed.set_cost(task, cost)
    match look_ahead(changed, limit, :verdict_only).verdict {
      :safe => {}
      :broken(violation) => return :broken(cost, violation)
      :unknown => return :unknown(cost)
    }
  }

  :ceiling
}
