import ./example { amended, at, hours, north, posted, south, today, whole_day }
import ./promise { Change }

// The wage is $12 an hour today, and $18 tomorrow.
fn pay_for(changes: [Change], worked: [Slot]) -> Pay {
  tomorrow = Day { ..whole_day(), number: today + 1, span: hours(24, 48).span }
  days = [
    PaidDay { day: whole_day(), hourly_cents: 1200 },
    PaidDay { day: tomorrow, hourly_cents: 1800 },
  ]
  history = History { changes: copy changes, worked: copy worked, now: at(72) }
  reckon(history, days, hours(0, 48).span).pay
}

test "work is paid with no schedule, at the wage of each minute's day" {
  expect pay_for([], [hours(-2, 1), hours(22, 26, south), hours(47, 50)])
    == Pay { worked_minutes: 360, wage_cents: 3 * 1200 + 3 * 1800, premium_cents: 0 }
}

test "a shift that's moved two hours later pays for the hours cut and the hours added" {
  changes = [posted(hours(9, 17)), amended(3, hours(9, 17), hours(11, 19))]
  expect pay_for(changes, [hours(11, 19)])
    == Pay { worked_minutes: 480, wage_cents: 9600, premium_cents: 2 * 600 + 2 * 300 }
}

test "part of a cent is rounded up, once" {
  minute = Slot { branch_id: north, span: Span { start: at(9), end: at(9, 1) } }
  other = Slot { branch_id: north, span: Span { start: at(10), end: at(10, 1) } }
  history = History {
    changes: [amended(10, none, minute), amended(10, none, other)],
    worked: [minute, other],
    now: at(72),
  }

  pay = reckon(history, [PaidDay { day: whole_day(), hourly_cents: 1510 }], hours(0, 24).span).pay
  expect pay == Pay { worked_minutes: 2, wage_cents: 51, premium_cents: 6 }
}
