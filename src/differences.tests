import ./answers { Answer, Side }
import ./example { amended, at, hours, north, posted, south, today, whole_day }
import ./policy { Kind }
import ./verdict { Cause }

fn clocked(start: Minute, end: Minute) -> Slot {
  Slot { branch_id: north, span: Span { start, end } }
}

// Each difference's minutes, kind and cause.
fn summary(history: History) -> List<(Int, Kind, Cause)> {
  history.differences_on(whole_day())
    .map(each => (each.span.minutes(), each.verdict.kind, each.verdict.cause))
}

fn nine_to_five(worked: [Slot]) -> History {
  History { changes: [posted(hours(9, 17))], worked: copy worked, now: at(48) }
}

test "a shift that's split between two branches differs only where it changed" {
  history = History {
    changes: [
      posted(hours(9, 17)),
      amended(3, hours(9, 17), hours(9, 12)),
      amended(3, none, hours(13, 19, south)),
    ],
    worked: [hours(9, 12), hours(13, 19, south)],
    now: at(48),
  }

  expect summary(history)
    == [(60, :cut, :amendment), (240, :moved, :amendment), (120, :added, :amendment)]
}

test "the grace has a limit, on either side of a shift" {
  expect summary(nine_to_five([clocked(at(8, 55), at(16, 55))]))
    == [(5, :added, :grace), (5, :cut, :grace)]
  expect summary(nine_to_five([clocked(at(9, 6), at(17, 6))]))
    == [(6, :cut, :unexplained), (6, :added, :unexplained)]
}

test "clocking five minutes in every six, with no shift, is unexplained each time" {
  worked = List.filled_by(80, n => clocked(at(9, 6 * n), at(9, 6 * n + 5)))
  expect summary(History { worked, now: at(48) })
    == List.filled(80, (5, Kind.added, Cause.unexplained))
}

test "the grace is only for time that touches the schedule" {
  early = clocked(at(8, 56), at(8, 59))
  expect summary(nine_to_five([early, clocked(at(9), at(17, 2)), clocked(at(17, 3), at(17, 4))]))
    == [(3, :added, :unexplained), (2, :added, :grace), (1, :added, :unexplained)]

  // The shift may be on the other side of midnight, or at another branch.
  for (shift, extra) in [
    (hours(24, 30), clocked(at(23, 55), at(24))),
    (hours(-6, 0, south), clocked(at(0), at(0, 5))),
  ] {
    expect summary(History { changes: [posted(shift)], worked: [shift, extra], now: at(48) })
      == [(5, :added, :grace)]
  }
}

test "a short gap between two stretches is a break" {
  expect summary(nine_to_five([hours(9, 12), clocked(at(12, 35), at(17))]))
    == [(35, :cut, :meal_break)]
  expect summary(nine_to_five([hours(9, 12), clocked(at(12, 36), at(17))]))
    == [(36, :cut, :unexplained)]
  expect summary(nine_to_five([clocked(at(9, 30), at(17))])) == [(30, :cut, :unexplained)]
}

test "what's left of a settled difference is still unexplained, however short" {
  var history = nine_to_five([hours(9, 16)])
  history.settlements.push(Settlement {
    span: Span { start: at(16), end: at(16, 57) },
    scheduled: :at(north),
    actual: :off,
    by: :manager,
  })

  expect summary(history) == [(57, :cut, :settled_on_manager), (3, :cut, :unexplained)]

  // Once the clock is corrected, the settlement is about something that didn't happen.
  history.worked.push(hours(16, 17, south))
  expect summary(history) == [(60, :moved, :unexplained)]
}

test "nobody is absent from the part of a shift that's still to come" {
  expect summary(History { ..nine_to_five([]), now: at(10) }) == [(60, :cut, :unexplained)]
}

test "lateness that runs past midnight is one difference to the grace" {
  tomorrow = Day { ..whole_day(), number: today + 1, span: hours(24, 48).span }
  history = History {
    changes: [posted(clocked(at(23, 57), at(30)))],
    worked: [clocked(at(24, each(2, 3)), at(30))],
    now: at(48),
  }

  cause: Cause = if history.worked[0].span.start == at(24, 2) { :grace } else { :unexplained }
  for day in [whole_day(), tomorrow] {
    expect history.differences_on(day).map(each => each.verdict.cause) == [cause]
  }
}

test "a long absence has no grace for its few minutes on the other side of midnight" {
  for (shift, minutes) in [(clocked(at(-8), at(0, 5)), 5), (clocked(at(23, 59), at(30)), 1)] {
    expect summary(History { changes: [posted(shift)], now: at(48) })
      == [(minutes, :cut, :unexplained)]
  }
}

test "the grace goes by tomorrow's schedule as it was left tomorrow" {
  (shift, shorter) = (clocked(at(16), at(26)), clocked(at(16), at(24, 2)))
  history = History {
    changes: [posted(shift), amended(-1, shift, shorter)],
    worked: [clocked(at(16), at(23, 58))],
    now: at(48),
  }

  expect summary(history) == [(2, :cut, :grace)]
}

// ## Answers

// An answer about time that was scheduled at North, and not worked.
fn about_absence(side: Side, answer: Answer, start: Minute, end: Minute) -> Answered {
  Answered {
    explanation_id: 0,
    span: Span { start, end },
    scheduled: :at(north),
    actual: :off,
    side,
    answer,
  }
}

// The cause of a day's one absence, which is `unanswered` while nobody answers.
fn cause_after(unanswered: Cause, worker: Answer?, manager: Answer?) -> Cause {
  var history = match unanswered {
    :meal_break => nine_to_five([hours(9, 12), clocked(at(12, 30), at(17))])
    :grace => nine_to_five([clocked(at(9), at(16, 57))])
    :not_accepted => History { changes: [amended(1, none, hours(9, 17))], now: at(48) }
    else => nine_to_five([])
  }

  for (side, said) in [(Side.worker, worker), (Side.manager, manager)] {
    if said is some(answer) {
      // Only the latest stands.
      for each in [Answer.clock, answer] {
        history.answered.push(about_absence(side, each, at(9), at(17)))
      }
    }
  }

  history.differences_on(whole_day())[0].verdict.cause
}

test "every pair of answers, for time that's unexplained or excused" {
  was = each(Cause.unexplained, Cause.meal_break, Cause.grace, Cause.not_accepted)
  choices: List<Answer?> = [none, :manager, :worker, :clock]

  // There's a row for each of the worker's choices, and a column for each of the manager's.
  expected: List<List<Cause>> = [
    [was, was, was, was],
    [:unexplained, :agreed_on_manager, :unexplained, :unexplained],
    [was, was, :agreed_on_worker, was],
    [:unexplained, :unexplained, :unexplained, :unexplained],
  ]
  expect choices.map(worker => choices.map(manager => cause_after(was, worker, manager)))
    == expected
}

test "an agreement is only for the minutes that both answered, and payroll overrules it" {
  var history = nine_to_five([hours(9, 15)])
  history.answered = [
    about_absence(:worker, :manager, at(15), at(16, 57)),
    about_absence(:manager, :manager, at(15, 2), at(17)),
  ]
  expect summary(history)
    == [(2, :cut, :unexplained), (115, :cut, :agreed_on_manager), (3, :cut, :unexplained)]

  history.settlements = [
    Settlement { span: hours(15, 16).span, scheduled: :at(north), actual: :off, by: :worker },
  ]
  history.worked.push(hours(16, 17, south))
  expect summary(history) == [(60, :cut, :settled_on_worker), (60, :moved, :unexplained)]
}
