// The rules let a step be of any length, and mention the clock. So this restates them as moves,
// each one outcome or one tick, that depend only on how the tasks stand. It shows that any run of
// steps makes the same moves.
import ../history { History, has_too_few_hits, window_follows_window }
import ../jobs { Event, Outcome, Run, Task, Time }
import ../slot { Slot }
import ./future { Future }
import ./rules { State, is_right_step }
import ./traces { Change }

// A task and its standing, in numbers that have no limit.
pub spec data Place { task: Task, window: History, age: Int, remaining: Int, is_favored: Bool }

spec fn place_of(slot: Slot, now: Time) -> Place {
  Slot { task, history, job, .. } = slot
  Place {
    task,
    window: history.trimmed(),
    age: now - job.release,
    remaining: job.remaining,
    is_favored: slot.is_open_job_favored(now),
  }
}

spec fn places_of(state: State) -> [Place] { state.slots.map(slot => place_of(slot, state.now)) }

spec fn Place.is_due(self) -> Bool {
  @remaining <= 0 or @age >= 0 and @age + @remaining > @task.deadline
}

spec fn Place.settled(self) -> Place {
  window = @window.extended(@remaining == 0).trimmed()
  Place { ..self, window, age: @age - @task.period, remaining: @task.cost, is_favored: false }
}

spec fn Place.aged(self, ticks: Int, is_running: Bool) -> Place {
  remaining = @remaining - if is_running { ticks } else { 0 }
  is_favored = if ticks > 0 { is_running } else { @is_favored }
  Place { ..self, age: @age + ticks, remaining, is_favored }
}

spec fn is_next_due(places: [Place], id: Int) -> Bool {
  0 <= id < places.size
    and places[id].is_due()
    and every other in 0..id { not places[other].is_due() }
}

spec fn outranks(a: Place, b: Place, is_listed_first: Bool) -> Bool {
  if a.window.spare() != b.window.spare() { return a.window.spare() < b.window.spare() }
  (a_left, b_left) = (a.task.deadline - a.age, b.task.deadline - b.age)
  if a_left != b_left { return a_left < b_left }
  if a.is_favored != b.is_favored { a.is_favored } else { is_listed_first }
}

pub spec fn is_most_urgent(places: [Place], id: Int) -> Bool {
  0 <= id < places.size
    and places[id].age >= 0
    and every other, place in places { place.age < 0 or outranks(places[id], place, id <= other) }
}

// A move records the first outcome that's due. If there's none, a tick passes.
spec fn moved(places: [Place], id: Int) -> Place {
  require 0 <= id < places.size

  if is_next_due(places, id) { return places[id].settled() }
  if any place in places { place.is_due() } { return places[id] }
  places[id].aged(1, is_most_urgent(places, id))
}

pub spec fn places_after(start: State, moves: Int) -> [Place] {
  claim result.size == start.slots.size

  if moves <= 0 { return places_of(start) }
  places = places_after(start, moves - 1)
  range_list(0, places.size).map(id => moved(places, id))
}

pub spec fn ticks_in(start: State, moves: Int) -> Int {
  if moves <= 0 { return 0 }
  is_tick = every place in places_after(start, moves - 1) { not place.is_due() }
  ticks_in(start, moves - 1) + Int(is_tick)
}

spec fn breaks_next(places: [Place], id: Int) -> Bool {
  is_next_due(places, id) and has_too_few_hits(places[id].settled().window)
}

pub spec fn violations_in(start: State, moves: Int, id: Int) -> Int {
  claim result >= 0

  if moves <= 0 { return 0 }
  violations_in(start, moves - 1, id) + Int(breaks_next(places_after(start, moves - 1), id))
}

pub spec fn fewest_spare_in(start: State, moves: Int, id: Int) -> Int {
  require 0 <= id < start.slots.size
  claim result <= places_after(start, moves)[id].window.spare()

  spare = places_after(start, moves)[id].window.spare()
  if moves <= 0 { spare } else { min(fewest_spare_in(start, moves - 1, id), spare) }
}

// What a job says of its task is true, and no job has finished or is favored before its release.
pub spec fn is_consistent(state: State) -> Bool {
  every id, slot in state.slots {
    slot.job.task == id
      and slot.job.spare == slot.history.spare()
      and slot.job.deadline == slot.job.release + slot.task.deadline
      and (slot.job.release <= state.now
        or slot.job.remaining > 0 and not slot.is_open_job_favored(state.now))
  }
}

// That many moves lead from the start to this state.
pub spec fn is_reached(start: State, moves: Int, state: State) -> Bool {
  moves >= 0
    and is_consistent(state)
    and state.now == start.now + ticks_in(start, moves)
    and state.slots.size == start.slots.size
    and places_of(state) == places_after(start, moves)
    and every id, slot in state.slots {
      slot.task == start.slots[id].task
        and slot.tally.violations
          == start.slots[id].tally.violations + violations_in(start, moves, id)
    }
}

pub spec fn moves_in_step(before: State, event: Event?, after: State) -> Int {
  after.now - before.now + Int(event is some(:settled(_)))
}

// In each of these ticks no outcome is due, and `runner` has the processor, or nobody does.
spec fn is_steady(places: [Place], ticks: Int, runner: Int?) -> Bool {
  (if runner is some(id) { 0 <= id < places.size and places[id].age >= 0 })
    and every id, place in places {
      not place.aged(ticks - 1, runner == id).is_due()
        and (place.age + ticks <= 0
          or runner is some(chosen) and outranks(places[chosen], place, chosen <= id))
    }
}

pub proof fn ticks_pass(start: State, moves: Int, ticks: Int, runner: Int?) {
  require moves >= 0 and ticks >= 0
  require ticks == 0 or is_steady(places_after(start, moves), ticks, runner)
  claim ticks_in(start, moves + ticks) == ticks_in(start, moves) + ticks
  claim every id, place in places_after(start, moves + ticks) {
    place == places_after(start, moves)[id].aged(ticks, runner == id)
  }

  claim every id in 0..start.slots.size {
    violations_in(start, moves + ticks, id) == violations_in(start, moves, id)
  }

  claim every id in 0..start.slots.size {
    fewest_spare_in(start, moves + ticks, id) == fewest_spare_in(start, moves, id)
  }

  if ticks > 0 {
    ticks_pass(start, moves, ticks - 1, runner)
    places = places_after(start, moves + ticks - 1)
    prove every id in 0..places.size { is_most_urgent(places, id) == (runner == id) }
  }
}

proof fn outcome_passes(start: State, moves: Int, due: Int) {
  require moves >= 0 and is_next_due(places_after(start, moves), due)

  spec places = places_after(start, moves)
  claim ticks_in(start, moves + 1) == ticks_in(start, moves)
  claim every id, place in places_after(start, moves + 1) {
    place == if id == due { places[id].settled() } else { places[id] }
  }

  claim every id in 0..start.slots.size {
    violations_in(start, moves + 1, id)
      == violations_in(start, moves, id)
        + Int(id == due and has_too_few_hits(places[id].settled().window))
  }
}

// The state is reached by `later` moves, and since `moves` no task has had fewer to spare than now.
pub spec fn is_reached_next(start: State, moves: Int, later: Int, state: State) -> Bool {
  moves <= later and is_reached(start, later, state) and every id, slot in state.slots {
    fewest_spare_in(start, later, id)
      == min(fewest_spare_in(start, moves, id), slot.history.spare())
  }
}

proof fn pause_makes_moves(start: State, moves: Int, before: State, after: State) {
  require is_reached(start, moves, before) and is_right_step(before, none, after)
  claim is_reached_next(start, moves, moves + after.now - before.now, after)

  ticks_pass(start, moves, after.now - before.now, none)
}

proof fn run_makes_moves(start: State, moves: Int, before: State, run: Run, after: State) {
  require is_reached(start, moves, before) and is_right_step(before, :ran(run), after)
  claim is_reached_next(start, moves, moves + after.now - before.now, after)

  idle = run.start - before.now
  ticks_pass(start, moves, idle, none)

  ticks_pass(start, moves + idle, run.end - run.start, run.job.task)
  prove every id, place in places_after(start, moves + after.now - before.now) {
    place == place_of(after.slots[id], after.now)
  }
}

proof fn outcome_makes_moves(
  start: State,
  moves: Int,
  before: State,
  outcome: Outcome,
  after: State,
) {
  require is_reached(start, moves, before) and is_right_step(before, :settled(outcome), after)
  claim is_reached_next(start, moves, moves + after.now - before.now + 1, after)

  (due, idle) = (outcome.job.task, after.now - before.now)
  ticks_pass(start, moves, idle, none)

  outcome_passes(start, moves + idle, due)
  window_follows_window(before.slots[due].history, outcome.job.remaining == 0, outcome.history)
  prove every id, place in places_after(start, moves + idle + 1) {
    place == place_of(after.slots[id], after.now)
  }
}

pub proof fn step_makes_moves(
  start: State,
  moves: Int,
  before: State,
  event: Event?,
  after: State,
) {
  require is_reached(start, moves, before) and is_right_step(before, event, after)
  claim is_reached_next(start, moves, moves + moves_in_step(before, event, after), after)

  match event {
    some(:ran(run)) => run_makes_moves(start, moves, before, run, after)
    some(:settled(outcome)) => outcome_makes_moves(start, moves, before, outcome, after)
    none => pause_makes_moves(start, moves, before, after)
  }
}

pub spec fn moves_in(changes: [Change]) -> Int {
  last = changes.last() else return 0
  :stepped(event) = last.cause else return 0
  moves_in(changes[..changes.size - 1]) + moves_in_step(last.before, event, last.after)
}

pub proof fn future_makes_moves(start: State, future: Future) {
  require is_consistent(start) and future.starts_at(start)
  decreases future.changes.size
  claim is_reached(start, moves_in(future.changes), future.end)

  if future.changes.last() is some(last) and last.cause is :stepped(event) {
    earlier = future.changes[..future.changes.size - 1]
    future_makes_moves(start, Future { changes: earlier, end: last.before })
    step_makes_moves(start, moves_in(earlier), last.before, event, last.after)
  }
}
