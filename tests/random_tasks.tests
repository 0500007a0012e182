// The kinds of random task that are compared with the model.
import deadlines { Promise, Task }
import random

// The numbers are small, so that ties are common. Some jobs are too long for their deadlines, and
// some deadlines are longer than their periods.
pub fn tie_prone_task(edit rng: random.Rng, longest_window: Int, longest_period: Int) -> Task {
  window = 1 + rng.below(longest_window)

  Task {
    promise: Promise { hits: 1 + rng.below(window), window },
    period: 1 + rng.below(longest_period),
    cost: 1 + rng.below(5),
    deadline: 1 + rng.below(longest_period + 4),
    start: rng.below(8),
  }
}

// A round is at most 12 ticks. Some jobs last for several rounds, and some queue up.
pub fn short_round_task(edit rng: random.Rng, longest_window: Int) -> Task {
  window = 1 + rng.below(longest_window)
  period = rng.choice([1, 2, 3, 4, 6, 12]) else panic("the list isn't empty")

  Task {
    promise: Promise { hits: 1 + rng.below(1 + rng.below(window)), window },
    period,
    cost: 1 + rng.below(if rng.below(4) == 0 { 8 } else { period / 2 + 1 }),
    deadline: if rng.below(2) == 0 { period } else { 1 + rng.below(16) },
    start: rng.below(2) * rng.below(30),
  }
}

// Between them the tasks take about the whole processor, so some sets are light and some just miss.
pub fn nearly_full(edit rng: random.Rng, longest: Int) -> List<Task> {
  count = 1 + rng.below(4)
  List.filled_by(count, _ => {
    (period, deadline) = (1 + rng.below(longest), 1 + rng.below(longest))
    cost = max(1, min(period, deadline) / count - rng.below(2))
    Task { ..short_round_task(edit rng, 5), period, cost, deadline }
  })
}
