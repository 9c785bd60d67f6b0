// Turning up for added hours counts as accepting them. This finds those acceptances on the clock,
// and puts them where a call of `accept` would have, so that the rules can't tell the two apart.
import time { DayNumber }
import ./differences { Day, History }
import ./matching
import ./promise { Change }
import ./span { Slot, Span }

// Time on one day that was clocked outside the promised hours, and isn't just running over them.
data Turnout { slot: Slot, day: DayNumber }

// The stretches, with those joined that follow each other at one branch.
fn unbroken(worked: [Slot]) -> List<Slot> {
  var stints = List<Slot>()
  for slot in worked.sorted_by(each => each.span.start) {
    if edit stints.last() is some(last)
        and last.branch_id == slot.branch_id
        and last.span.end == slot.span.start {
      last.span.end = slot.span.end
    } else {
      stints.push(slot)
    }
  }

  stints
}

fn turnouts_in(stint: Slot, promised: [Slot], days: [Day]) -> List<Turnout> {
  shifts = promised.map(shift => shift.span).filter(shift => shift.shared_minutes(stint.span) > 0)
  var turnouts = List<Turnout>()
  for part in stint.span.cut_at(shifts.flat_map(shift => [shift.start, shift.end])) {
    if shifts.any(shift => shift.has(part.start)) { continue }
    for day in days {
      is_running_over = not shifts.is_empty() and part.minutes() <= day.policy.grace_minutes
      if is_running_over or part.shared_minutes(day.span) == 0 { continue }
      during = Span { start: max(part.start, day.span.start), end: min(part.end, day.span.end) }
      turnouts.push(Turnout { slot: Slot { ..stint, span: during }, day: day.number })
    }
  }

  turnouts
}

spec fn is_at(turnout: Turnout, shift: Slot, minute: Int) -> Bool {
  turnout.slot.branch_id == shift.branch_id
    and turnout.slot.span.has(minute)
    and shift.span.has(minute)
}

spec fn is_by(found: DayNumber?, day: DayNumber) -> Bool { found is some(on) and on <= day }

// Whether `found` is no later than any day on which the worker turned up for the change's shift,
// from the minute that it was made up to the one in which it was next changed.
spec fn covers_turnouts(
  found: DayNumber?,
  change: Change,
  later: [Change],
  turnouts: [Turnout],
) -> Bool {
  shift = change.after else return true
  every turnout in turnouts {
    every minute in change.made_in..shift.span.end {
      if is_at(turnout, shift, minute)
          and (every next in later { next.before != shift or minute <= next.made_in }) {
        is_by(found, turnout.day)
      }
    }
  }
}

fn earlier_of(a: DayNumber?, b: DayNumber?) -> DayNumber? { min(a else return b, b else return a) }

// The first day on which the worker turned up for `shift`, in a minute from `first` to `last`.
fn first_day(turnouts: [Turnout], shift: Slot, first: Int, last: Int) -> DayNumber? {
  claim every turnout in turnouts {
    every minute in first..=last {
      if is_at(turnout, shift, minute) { is_by(result, turnout.day) }
    }
  }

  (start, end) = (max(shift.span.start, first), min(shift.span.end - 1, last) + 1)
  if start >= end { return none }
  turnouts
    .filter(each => {
      each.slot.branch_id == shift.branch_id
        and each.slot.span.start < end
        and start < each.slot.span.end
    })
    .map(each => each.day)
    .min()
}

// The first day on which the worker turned up for the shift that a manager's change left. As with
// `accept`, their own requests may alter that shift, and a manager's next change to it ends it. Its
// hours tell it from the worker's other shifts.
fn turned_up_on(change: Change, later: [Change], turnouts: [Turnout]) -> DayNumber? {
  claim covers_turnouts(result, change, later, turnouts)

  var shift = try change.after, since = change.made_in, found: DayNumber? = none
  for at, next in later {
    invariant covers_turnouts(found, change, later, turnouts)
      or (shift == change.after
        and since == change.made_in
        and every done in later[..at] { done.before != shift })

    if next.before != shift { continue }
    found = earlier_of(found, first_day(turnouts, shift, since, next.made_in))
    if next.by == :manager { return found }
    shift = next.after else return found
    since = next.made_in
  }

  earlier_of(found, first_day(turnouts, shift, since, shift.span.end))
}

fn with_turnouts(changes: [Change], turnouts: [Turnout]) -> List<Change> {
  // Each change is as it was, but that it may be accepted sooner.
  claim result.size == changes.size
  claim every at, change in changes {
    result[at] == Change { ..change, accepted_on: result[at].accepted_on }
      and if change.accepted_on is some(day) { is_by(result[at].accepted_on, day) }
  }

  claim every at, change in changes {
    if change.by == :manager {
      covers_turnouts(result[at].accepted_on, change, changes[at + 1..], turnouts)
    }
  }

  List.filled_by(changes.size, at => {
    change = changes[at]
    if change.by == :worker { return change }
    turned_up = turned_up_on(change, changes[at + 1..], turnouts)
    Change { ..change, accepted_on: earlier_of(change.accepted_on, turned_up) }
  })
}

// The history, with each change accepted by the day that the worker turned up for it on `days`.
pub fn with_turning_up(take history: History, days: [Day]) -> History {
  // What's promised doesn't depend on the clock, which would only cut the days finer.
  promised = matching.promised_shifts(History { changes: history.changes, now: history.now }, days)
  turnouts = unbroken(history.worked).flat_map(stint => turnouts_in(stint, promised, days))
  changes = with_turnouts(history.changes, turnouts)
  History { ..history, changes }
}
