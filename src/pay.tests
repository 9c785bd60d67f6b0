import ./example { amended, at, hours, north, posted, south, today, whole_day }
import ./policy { Kind }
import ./promise { Change }

// The wage is $12 an hour today, and $18 tomorrow.
fn pay_for(changes: [Change], worked: [Slot]) -> Pay {
  tomorrow = Day { ..whole_day(), number: today + 1, span: hours(24, 48).span }
  days = [
    PaidDay { day: whole_day(), hourly_cents: 1200 },
    PaidDay { day: tomorrow, hourly_cents: 1800 },
  ]
  history = History { changes: copy changes, worked: copy worked, now: at(72) }
  reckon(history, days, hours(0, 48).span).pay
}

test "work is paid with no schedule, at the wage of each minute's day" {
  expect pay_for([], [hours(-2, 1), hours(22, 26, south), hours(47, 50)])
    == Pay { worked_minutes: 360, wage_cents: 3 * 1200 + 3 * 1800, premium_cents: 0 }
}

test "a shift that's moved two hours later pays for the hours cut and the hours added" {
  changes = [posted(hours(9, 17)), amended(3, hours(9, 17), hours(11, 19))]
  expect pay_for(changes, [hours(11, 19)])
    == Pay { worked_minutes: 480, wage_cents: 9600, premium_cents: 2 * 600 + 2 * 300 }
}

test "part of a cent is rounded up, once" {
  minute = Slot { branch_id: north, span: Span { start: at(9), end: at(9, 1) } }
  other = Slot { branch_id: north, span: Span { start: at(10), end: at(10, 1) } }
  history = History {
    changes: [amended(10, none, minute), amended(10, none, other)],
    worked: [minute, other],
    now: at(72),
  }

  pay = reckon(history, [PaidDay { day: whole_day(), hourly_cents: 1510 }], hours(0, 24).span).pay
  expect pay == Pay { worked_minutes: 2, wage_cents: 51, premium_cents: 6 }
}

// ## Hours that are taken off the schedule and put back

// The differences and the premium of a worker who earns $16 an hour, and clocks just `worked`. Each
// difference has its hours, its kind, its days of notice and its percentage.
fn priced(changes: [Change], worked: Slot) -> (List<(Span, Kind, Int?, Int)>, Int) {
  history = History { changes: copy changes, worked: [worked], now: at(72) }
  result = reckon(history, [PaidDay { day: whole_day(), hourly_cents: 1600 }], hours(0, 24).span)
  lines = result.differences.map(paid => {
    Difference { span, verdict, .. } = paid.difference
    (span, verdict.kind, verdict.notice_days, Int(verdict.percent))
  })

  (lines, result.pay.premium_cents)
}

test "an extension that was undone at once gives no notice of a later one" {
  (shift, longer) = (hours(9, 17), hours(9, 21))
  changes = [
    posted(shift),
    amended(13, shift, longer),
    amended(13, longer, shift),
    amended(0, shift, longer),
  ]
  expect priced(changes, longer) == ([(hours(17, 21).span, :added, 0, 50)], 3200)
}

test "a whole day that was published and deleted gives no notice of a call-in" {
  (all_day, shift) = (hours(0, 24), hours(17, 21))
  changes = [amended(13, none, all_day), amended(13, all_day, none), amended(0, none, shift)]
  expect priced(changes, shift) == ([(shift.span, :added, 0, 50)], 3200)
}

test "hours that are deleted and published again on one day keep their notice" {
  shift = hours(17, 21)
  changes = [amended(10, none, shift), amended(0, shift, none), amended(0, none, shift)]
  expect priced(changes, shift) == ([(shift.span, :added, 10, 10)], 640)
}

test "added hours that come back on a later day count from then, however they were taken off" {
  (shift, evening, longer) = (hours(9, 17), hours(17, 21), hours(9, 21))
  deleted = [amended(10, none, evening), amended(8, evening, none), amended(5, none, evening)]
  expect priced(deleted, evening) == ([(evening.span, :added, 5, 25)], 1600)

  edited = [
    posted(shift),
    amended(10, shift, longer),
    amended(8, longer, shift),
    amended(5, shift, longer),
  ]
  expect priced(edited, longer) == ([(evening.span, :added, 5, 25)], 1600)
}

test "moved hours that come back on a later day count from then" {
  (shift, moved) = (hours(9, 17), hours(9, 17, south))
  changes = [
    posted(shift),
    amended(10, shift, moved),
    amended(9, moved, none),
    amended(1, none, moved),
  ]
  expect priced(changes, moved) == ([(moved.span, :moved, 1, 50)], 6400)
}

test "a deleted shift that comes back in two steps counts from that day, all of it" {
  (shift, longer) = (hours(9, 17), hours(9, 21))
  changes = [
    amended(10, none, longer),
    amended(8, longer, none),
    amended(1, none, shift),
    amended(1, shift, longer),
  ]
  expect priced(changes, longer) == ([(longer.span, :added, 1, 50)], 9600)
}

test "promised hours that come back earn nothing, and the rest are cut on that day" {
  (shift, morning) = (hours(9, 17), hours(9, 13))
  deleted = [posted(shift), amended(10, shift, none)]
  expect priced(deleted + [amended(0, none, shift)], shift) == ([], 0)
  expect priced(deleted + [amended(0, none, morning)], morning)
    == ([(hours(13, 17).span, :cut, 0, 100)], 6400)
}
