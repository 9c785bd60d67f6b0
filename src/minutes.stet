// What each minute of a day comes to, taken alone. This is never built. differences.stet works on
// whole pieces of a day, and is proved to agree with it, so the two mustn't share their code.
import ./differences { Day, History }
import ./promise { Standing, Target, replayed }
import ./span { Place }

// The minute may be in the day before or the day after.
pub spec fn standing_at(history: History, day: Day, minute: Int) -> Standing {
  opaque
  var number = day.number
  if minute < day.span.start { number = day.number - 1 }
  if minute >= day.span.end { number = day.number + 1 }
  deadline = day.number - day.policy.full_notice_days()
  replayed(history.changes, Target { minute, day: number, deadline })
}

pub spec fn actual_at(history: History, day: Day, minute: Int) -> Place {
  opaque
  if minute >= history.now { return standing_at(history, day, minute).scheduled() }
  stretch = history.worked.first_where(slot => slot.span.has(minute)) else return :off
  :at(stretch.branch_id)
}
