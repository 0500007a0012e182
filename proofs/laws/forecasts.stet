// What a caller can rely on from a forecast, stated by making the real calls.
import ../../jobs { Task, Time }
import ../../scheduler { Scheduler }
import ../demand { billion, share_of }

// A task that's said never to break its promise doesn't, even far past the forecast's limit.
pub fn is_forecast_borne_out(start: Scheduler, task: Size, limit: Time, until: Time) -> Bool {
  require task < start.task_count()
  claim result

  forecast = start.forecast(limit)
  var later = copy start
  _ = later.run_until(until)

  is_kept = later.tally(task).violations == start.tally(task).violations
  if forecast.verdict is :safe and not is_kept { return false }

  cycle = forecast.cycle else return true
  (is_kept or forecast.first_violations[task] is not none)
    and later.history(task).spare() >= cycle.fewest_spare[task]
}

// A new scheduler whose tasks' shares add up to at most 1 is called safe, with any limit.
pub fn is_called_safe(tasks: [Task], limit: Time) -> Bool {
  claim if tasks.sum(task => share_of(task)) <= billion { result }

  Scheduler.new(tasks).forecast(limit).verdict is :safe
}
