// A trace lists the changes that a scheduler has made, so that a claim can say that a long run is
// made of steps that each kept the rules. No trace is ever stored.
import ../history { has_too_few_hits }
import ../jobs { Event, Outcome, Run, Span, Violation }
import ./rules { State, is_right_cost_change, is_right_step }

pub spec type Cause = stepped(Event?) | new_cost(Size, Span)

pub spec data Change { before: State, cause: Cause, after: State }

pub spec fn Change.keeps_rules(self) -> Bool {
  match @cause {
    :stepped(event) => is_right_step(@before, event, @after)
    :new_cost(task, cost) => is_right_cost_change(@before, task, cost, @after)
  }
}

// Each change keeps the rules, and nothing else happens before, between or after them.
pub spec fn leads_to(start: State, changes: [Change], end: State) -> Bool {
  last = changes.last() else return start == end
  last.after == end
    and last.keeps_rules()
    and leads_to(start, changes[..changes.size - 1], last.before)
}

// It's a step that gave a job this run, by the rules.
pub spec fn Change.is_run(self, run: Run) -> Bool {
  @cause == :stepped(:ran(run)) and @keeps_rules()
}

pub spec fn Change.outcome(self) -> Outcome? {
  if @cause is :stepped(some(:settled(outcome))) { outcome } else { none }
}

pub spec fn Change.breaks_promise(self) -> Bool {
  @outcome() is some(outcome) and has_too_few_hits(outcome.history)
}

// The report has this change's job, time and history, and the jobs that were competing just then.
pub spec fn Change.is_reported_by(self, report: Violation) -> Bool {
  @outcome() == report.outcome and @after.lists_competitors(report.outcome.job, report.competing)
}

// There's one report for each change that breaks a promise, in the same order, and no other.
pub spec fn are_reports_of(reports: [Violation], changes: [Change]) -> Bool {
  broken = changes.filter(change => change.breaks_promise())
  reports.size == broken.size and every at, report in reports { broken[at].is_reported_by(report) }
}

pub proof fn traces_join(
  start: State,
  first: [Change],
  middle: State,
  second: [Change],
  end: State,
) {
  require leads_to(start, first, middle) and leads_to(middle, second, end)
  claim leads_to(start, first + second, end)

  if second.last() is some(last) {
    traces_join(start, first, middle, second[..second.size - 1], last.before)
  }
}
