// Generated histories of one worker's day, tried against a plain model that goes an hour at a time.
import ./differences { History }
import ./example { at, hours, today, whole_day }
import ./pay { PaidDay, Reckoning }
import ./promise { Change }
import ./span { Slot }
import ./turnout

type Hour = Int where 0 <= it <= 23
type Length = Int where 1 <= it <= 9
type Branch = Int where 1 <= it <= 2
type Wait = Int where 0 <= it <= 6

data Hours { start: Hour, length: Length, branch: Branch }
type Action = create(Hours) | amend(u8, Hours) | delete(u8)
data Step { days_later: Wait, action: Action, is_request: Bool, is_accepted: Bool }

fn Hours.slot(self) -> Slot { hours(@start, min(@start + @length, 24), @branch) }

// A change, and the shifts and the branch for each hour after it. 0 is off.
data Event { change: Change, shifts: List<Slot>, schedule: List<Int> }

fn branch_in(slot: Slot?, hour: Int) -> Int {
  if slot is some(found) and found.span.start <= at(hour) < found.span.end {
    found.branch_id
  } else {
    0
  }
}

// Takes the steps that the server would allow, beginning 16 days ahead. Returns the shifts too.
fn play(steps: [Step]) -> (List<Event>, List<Slot>) {
  var events = List<Event>(), shifts = List<Slot>(), day = today - 16
  for step in steps {
    day = min(day + step.days_later, today)
    pick: (Int?, Slot?) = match step.action {
      :create(new) => (none, new.slot())
      _ if shifts.is_empty() => continue
      :amend(which, new) => (Int(which) % shifts.size, new.slot())
      :delete(which) => (Int(which) % shifts.size, none)
    }

    (before, after) = (pick.0.map(index => shifts[index]), pick.1)
    others = shifts.filter(shift => shift != before)
    if any hour in 0..24 {
      branch_in(after, hour) != 0 and others.any(shift => branch_in(shift, hour) != 0)
    } {
      continue
    }

    shifts = others
    if after is some(shift) { shifts.push(shift) }
    change = Change {
      before,
      after,
      by: if step.is_request { :worker } else { :manager },
      made_in: day * 1440,
      made_on: day,
      accepted_on: if step.is_accepted and not step.is_request { day } else { none },
    }

    schedule = List.filled_by(24, hour => shifts.sum(shift => branch_in(shift, hour)))
    events.push(Event { change, shifts, schedule })
  }

  (events, shifts)
}

fn model_percent(events: [Event], hour: Int) -> Int {
  binding = events.find_last_where(event => {
    event.change.made_on <= today - 14
      or (event.change.by == :worker
        and branch_in(event.change.before, hour) != branch_in(event.change.after, hour))
  })

  promised = binding.map(index => events[index].schedule[hour]) else 0
  since =
    events[(binding.map(index => index + 1) else 0)..].filter(event => event.change.by == :manager)
  last = since.last()?.schedule[hour] else return 0

  if last != 0 {
    if last == promised { return 0 }

    // The notice starts again after the hour was at another branch, or was off when a day ended.
    var start = 0
    for index in 1..since.size {
      was = since[index - 1]
      is_later_day = was.change.made_on < since[index].change.made_on
      if was.schedule[hour] != last and (was.schedule[hour] != 0 or is_later_day) { start = index }
    }

    placed =
      since[start..].first_where(event => event.schedule[hour] == last) else panic("it's there")
    return model_rate(placed.change.made_on, [10, 25, 50])
  }

  was_accepted = since.any(
    event => event.change.accepted_on is not none and branch_in(event.change.after, hour) != 0
  )
  if promised == 0 and not was_accepted { return 0 }
  removed = since.find_last_where(event => branch_in(event.change.before, hour) != 0)
    else panic("it's gone")
  model_rate(day_of_cut(since[removed..].map(event => event.change)), [20, 50, 100])
}

fn common_hours(a: Slot, b: Slot) -> Int {
  List
    .filled_by(24, hour => hour)
    .count(hour => branch_in(a, hour) != 0 and branch_in(b, hour) != 0)
}

fn hours_between(a: Slot, b: Slot) -> Int {
  max(max(a.span.start - b.span.end, b.span.start - a.span.end), 0) / 60
}

// The day of the first change, which takes a shift off, or else of the one that brings it back.
fn day_of_cut(changes: [Change]) -> Int {
  gone = changes[0].before else panic("it had the hour")
  var away = List<Slot>()  // The other shifts, latest first.
  for index, change in changes {
    if index > 0 and change.before is some(shift) { away.insert(0, shift) }
    new = change.after else continue
    is_another = away.any(other => {
      hours_between(new, other) <= hours_between(new, gone)
        and common_hours(new, gone) <= common_hours(other, gone)
    })

    if hours_between(new, gone) < 8 and not is_another { return change.made_on }
    if away.find_where(other => common_hours(new, other) > 0) is some(back) { away.remove(back) }
  }

  changes[0].made_on
}

fn model_rate(made_on: Int, percents: [Int]) -> Int {
  percents[if today - made_on >= 7 { 0 } else if today - made_on >= 2 { 1 } else { 2 }]
}

// At a dollar an hour, an hour's premium in cents is its percentage.
fn reckoned(changes: [Change], worked: [Slot]) -> Reckoning {
  history = History { changes: copy changes, worked: copy worked, now: at(48) }
  pay.reckon(history, [PaidDay { day: whole_day(), hourly_cents: 100 }], hours(0, 24).span)
}

test "the premium agrees with the model" (steps: List<Step>) {
  (events, shifts) = play(steps)
  paid = reckoned(events.map(event => event.change), shifts).pay
  expect paid.premium_cents == List.filled_by(24, hour => model_percent(events, hour)).sum()
}

test "each hour that's worked is paid, and each that's off the schedule is listed" (
  steps: List<Step>,
  worked: [Bool; 24],
) {
  (events, shifts) = play(steps)
  stretches =
    List.filled_by(24, hour => hour).filter(hour => worked[hour]).map(hour => hours(hour, hour + 1))
  result = reckoned(events.map(event => event.change), stretches)
  expect result.pay.wage_cents == 100 * stretches.size

  for hour in 0..24 {
    scheduled = shifts.sum(shift => branch_in(shift, hour))
    listed = result.differences.filter(each => each.difference.span.has(at(hour, 30)))
    is_open = listed.any(each => each.difference.verdict.cause is :unexplained | :not_accepted)
    expect listed.size <= 1 and is_open == (scheduled != if worked[hour] { 1 } else { 0 })
  }
}

fn recreating(changes: [Change]) -> List<Change> {
  var recreated = List<Change>()
  for change in changes {
    if change.by == :worker {
      recreated.push(change)
      continue
    }

    recreated.extend([Change { ..change, after: none }, Change { ..change, before: none }])
  }

  recreated
}

test "deleting and creating in place of every edit changes nothing" (steps: List<Step>) {
  (events, shifts) = play(steps)
  changes = events.map(event => event.change)
  expect reckoned(recreating(changes), shifts) == reckoned(changes, shifts)
}

test "nor does it change what turning up accepts" (steps: List<Step>, clocked: Hours) {
  changes = play(steps).0.map(event => event.change)
  outcomes = [changes, recreating(changes)].map(each => {
    history = History { changes: each, worked: [clocked.slot()], now: at(48) }
    reckoned(turnout.with_turning_up(history, [whole_day()]).changes, history.worked)
  })

  expect outcomes[0] == outcomes[1]
}

test "saving every shift as it is, after each change, changes nothing" (steps: List<Step>) {
  (events, shifts) = play(steps)
  var saved = List<Change>()
  for Event { change, shifts: current, .. } in events {
    saved.push(change)
    for shift in current {
      saved.push(Change { ..change, before: shift, after: shift, by: :manager, accepted_on: none })
    }
  }

  expect reckoned(saved, shifts) == reckoned(events.map(event => event.change), shifts)
}

test "accepting changes never lowers a premium" (steps: List<Step>) {
  (events, shifts) = play(steps)
  ignored = events.map(event => Change { ..event.change, accepted_on: none })
  expect reckoned(events.map(event => event.change), shifts).pay.premium_cents
    >= reckoned(ignored, shifts).pay.premium_cents
}

test "a worker can't raise their premium by a request" (steps: List<Step>, last: Step) {
  (events, shifts) = play(steps)
  (then_events, then_shifts) = play(steps + [Step { ..last, is_request: true }])
  expect reckoned(then_events.map(event => event.change), then_shifts).pay.premium_cents
    <= reckoned(events.map(event => event.change), shifts).pay.premium_cents
}
