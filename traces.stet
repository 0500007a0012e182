// A trace is a list of the changes that a scheduler has made. It lets a claim say that a long run
// is made of steps that each kept the rules. Only proofs use this file, and no trace is ever
// stored.
import ./jobs { Event, Span, Violation }
import ./rules { State, is_right_cost_change, is_right_step }

pub spec type Cause = stepped(Event?) | new_cost(Size, Span)

pub spec data Change { before: State, cause: Cause, after: State }

spec fn Change.keeps_rules(self) -> Bool {
  match @cause {
    :stepped(event) => is_right_step(@before, event, @after)
    :new_cost(task, cost) => is_right_cost_change(@before, task, cost, @after)
  }
}

// Each change keeps the rules, and nothing else happens before, between or after them.
pub spec fn leads_to(start: State, changes: [Change], end: State) -> Bool {
  last = changes.last() else return start == end
  last.after == end
    and last.keeps_rules()
    and leads_to(start, changes[..changes.size - 1], last.before)
}

pub proof fn traces_join(
  start: State,
  first: [Change],
  middle: State,
  second: [Change],
  end: State,
) {
  require leads_to(start, first, middle) and leads_to(middle, second, end)
  claim leads_to(start, first + second, end)

  if second.last() is some(last) {
    traces_join(start, first, middle, second[..second.size - 1], last.before)
  }
}
