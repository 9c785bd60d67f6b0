// What each minute of a day comes to, taken alone. This is never built. differences.stet works on
// whole pieces of a day, and is proved to agree with it, so the two mustn't share their code.
import ./answers { Answer, Side }
import ./differences { Day, Difference, History, Places }
import ./promise { Standing, Target, replayed }
import ./span { Place, Span }
import ./verdict { Excuse, Verdict }

// The minute may be in the day before or the day after.
pub spec fn standing_at(history: History, day: Day, minute: Int) -> Standing {
  opaque
  var number = day.number
  if minute < day.span.start { number = day.number - 1 }
  if minute >= day.span.end { number = day.number + 1 }
  deadline = day.number - day.policy.full_notice_days()
  replayed(history.changes, Target { minute, day: number, deadline })
}

pub spec fn actual_at(history: History, day: Day, minute: Int) -> Place {
  opaque
  if minute >= history.now { return standing_at(history, day, minute).scheduled() }
  stretch = history.worked.first_where(slot => slot.span.has(minute)) else return :off
  :at(stretch.branch_id)
}

pub spec fn whereabouts_at(history: History, day: Day, minute: Int) -> (Place, Place) {
  (standing_at(history, day, minute).scheduled(), actual_at(history, day, minute))
}

// Whether the minute is between two stretches that are at most a break apart.
pub spec fn is_in_break(history: History, day: Day, minute: Int) -> Bool {
  any left in history.worked {
    any back in history.worked {
      left.span.end <= minute < back.span.start
        and back.span.start - left.span.end <= day.policy.break_minutes
    }
  }
}

// Whether all of the minutes from `first` to `last` have these whereabouts.
pub spec fn lasts(
  history: History,
  day: Day,
  whereabouts: (Place, Place),
  first: Int,
  last: Int,
) -> Bool {
  every minute in first..=last { whereabouts_at(history, day, minute) == whereabouts }
}

// Whether the minute is one of a run that's a minute too long for the grace, on whichever days.
pub spec fn outlasts_grace(history: History, day: Day, minute: Int) -> Bool {
  grace = day.policy.grace_minutes
  any first in minute - grace..=minute {
    lasts(history, day, whereabouts_at(history, day, minute), first, first + grace)
  }
}

// Whether the minute's run has scheduled time directly before or after it, within the grace.
pub spec fn is_beside_schedule(history: History, day: Day, minute: Int) -> Bool {
  (grace, whereabouts) = (day.policy.grace_minutes, whereabouts_at(history, day, minute))
  (any before in minute - grace..minute {
    whereabouts_at(history, day, before).0 != :off
      and lasts(history, day, whereabouts, before + 1, minute)
  })
    or any after in minute + 1..=minute + grace {
      whereabouts_at(history, day, after).0 != :off
        and lasts(history, day, whereabouts, minute, after - 1)
    }
}

// The grace covers a short run that's in scheduled time, or directly beside it.
pub spec fn is_excused_by_grace(history: History, day: Day, minute: Int) -> Bool {
  not outlasts_grace(history, day, minute)
    and (whereabouts_at(history, day, minute).0 != :off or is_beside_schedule(history, day, minute))
}

// The side's latest answer, of those that saw the clock and the schedule as they are.
pub spec fn answer_at(history: History, day: Day, minute: Int, side: Side) -> Answer? {
  (scheduled, actual) = whereabouts_at(history, day, minute)
  history.answered.last_where(each => {
    each.span.has(minute)
      and each.side == side
      and each.scheduled == scheduled
      and each.actual == actual
  })?.answer
}

// Payroll's latest finding comes first, if the clock and the schedule are still as it saw them.
// Then comes an agreement, and then the worker's dispute.
pub spec fn excuse_at(history: History, day: Day, minute: Int) -> Excuse {
  opaque
  (scheduled, actual) = whereabouts_at(history, day, minute)
  settled = history.settlements.last_where(each => {
    each.span.has(minute) and each.scheduled == scheduled and each.actual == actual
  })

  if settled is some(settlement) { return :settled(settlement.by) }

  worker_says = answer_at(history, day, minute, :worker)
  manager_says = answer_at(history, day, minute, :manager)
  if worker_says == :manager and manager_says == :manager { return :agreed(:manager) }
  if worker_says == :worker and manager_says == :worker { return :agreed(:worker) }
  if worker_says == :manager or worker_says == :clock { return :disputed }
  if actual == :off and is_in_break(history, day, minute) { return :meal_break }
  if is_excused_by_grace(history, day, minute) { :grace } else { :nothing }
}

pub spec fn verdict_at(history: History, day: Day, minute: Int) -> Verdict? {
  opaque
  if minute < day.span.start or minute >= day.span.end { return none }
  verdict.judge(
    standing_at(history, day, minute),
    actual_at(history, day, minute),
    excuse_at(history, day, minute),
    day.number,
    day.policy,
  )
}

pub spec fn percent_at(history: History, day: Day, minute: Int) -> Int {
  verdict_at(history, day, minute)?.percent else 0
}

// The sum of the percentages that the day's minutes earn, before `end`.
pub spec fn total_percent(history: History, day: Day, end: Int) -> Int {
  range_list(day.span.start, end).sum(minute => percent_at(history, day, minute))
}

pub spec fn places_at(history: History, day: Day, minute: Int) -> Places {
  opaque
  (standing, actual) = (standing_at(history, day, minute), actual_at(history, day, minute))
  Places {
    posted: standing.posted,
    promised: verdict.expected(standing, actual),
    scheduled: standing.scheduled(),
    actual,
  }
}

pub spec fn is_true_of_its_minutes(history: History, day: Day, difference: Difference) -> Bool {
  every minute in difference.span.start..difference.span.end {
    verdict_at(history, day, minute) == difference.verdict
      and places_at(history, day, minute) == difference.places
  }
}

// Whether the list has the day's minutes before `end` that have a verdict: each once, in order, and
// with that verdict.
pub spec fn is_listed(history: History, day: Day, differences: [Difference], end: Int) -> Bool {
  (every each in differences {
    day.span.start <= each.span.start < each.span.end <= end
      and is_true_of_its_minutes(history, day, each)
  })
    and (every at in 1..differences.size {
      differences[at - 1].span.end <= differences[at].span.start
    })
    and every minute in day.span.start..end {
      verdict_at(history, day, minute) is none or any each in differences { each.span.has(minute) }
    }
}

// However short it is, time on the clock with no shift in it or beside it is on payroll's list
// until they settle it, or the worker and a manager agree on it.
pub proof fn time_with_no_shift_is_listed(history: History, day: Day, clocked: Span, minute: Int) {
  spec place = actual_at(history, day, minute)

  require day.span.has(minute) and clocked.has(minute) and place != :off
  require actual_at(history, day, clocked.start - 1) != place
  require actual_at(history, day, clocked.end) != place
  require every other in clocked.start - 1..=clocked.end {
    standing_at(history, day, other).scheduled() == :off
  }

  require not history.settlements.any(each => each.span.has(minute))

  spec worker_says = answer_at(history, day, minute, :worker)

  require worker_says is none | some(:clock)
    or worker_says != answer_at(history, day, minute, :manager)

  claim verdict_at(history, day, minute)?.cause == :unexplained
}

// ## Explanations

// Whether the side ever gave this answer about the minute, as it's scheduled and clocked now.
spec fn was_said(history: History, day: Day, minute: Int, side: Side, answer: Answer) -> Bool {
  any each in history.answered {
    each.span.has(minute)
      and each.side == side
      and each.answer == answer
      and (each.scheduled, each.actual) == whereabouts_at(history, day, minute)
  }
}

// Nobody is held to an agreement that both sides didn't make, about that very minute.
pub proof fn an_agreement_takes_both(history: History, day: Day, minute: Int) {
  claim if verdict_at(history, day, minute)?.cause == :agreed_on_manager {
    was_said(history, day, minute, :worker, :manager)
      and was_said(history, day, minute, :manager, :manager)
  }

  claim if verdict_at(history, day, minute)?.cause == :agreed_on_worker {
    was_said(history, day, minute, :worker, :worker)
      and was_said(history, day, minute, :manager, :worker)
  }
}

// How a minute's verdict compares with the one that it would have if nobody had explained anything.
pub proof fn silence_is_never_agreement(history: History, day: Day, minute: Int) {
  spec verdict = verdict_at(history, day, minute)
  spec unanswered = verdict_at(History { ..history, answered: [] }, day, minute)

  // Whatever managers say, nothing changes until the worker answers.
  claim if not history.answered.any(each => each.side == :worker and each.span.has(minute)) {
    verdict == unanswered
  }

  // And all that the worker can do alone is to put the minute on the list.
  claim if not history.answered.any(each => each.side == :manager and each.span.has(minute)) {
    verdict == unanswered or verdict?.cause == :unexplained
  }

  // Nothing that either says gets past payroll's finding.
  claim if unanswered?.cause is some(:settled_on_manager | :settled_on_worker) {
    verdict == unanswered
  }
}

// ## Lemmas

pub proof fn total_grows(history: History, day: Day, during: Span, percent: Int) {
  require day.span.start <= during.start
  require every minute in during.start..during.end { percent_at(history, day, minute) == percent }
  claim total_percent(history, day, during.end)
    == total_percent(history, day, during.start) + (during.end - during.start) * percent

  sum_bounds(
    range_list(during.start, during.end),
    minute => percent_at(history, day, minute),
    percent,
    percent,
  )
}

// It's enough to follow a run until it ends, or is more than the grace from the minute.
pub proof fn run_decides_grace(history: History, day: Day, minute: Int, start: Int, end: Int) {
  spec grace = day.policy.grace_minutes
  spec whereabouts = whereabouts_at(history, day, minute)

  require day.span.has(minute)
  require start <= minute < end and lasts(history, day, whereabouts, start, end - 1)
  require start <= minute - grace or whereabouts_at(history, day, start - 1) != whereabouts
  require end > minute + grace or whereabouts_at(history, day, end) != whereabouts

  claim outlasts_grace(history, day, minute) == (end - start > grace)
}
