import ./example { amended, at, hours, posted, requested, south, today, whole_day }

test "the promised shifts have the worker's changes, and not a manager's late ones" {
  changes = [
    posted(hours(6, 10)),
    posted(hours(20, 28, south)),
    amended(3, hours(6, 10), none),
    requested(3, hours(20, 28, south), hours(21, 28, south)),
  ]
  days = [whole_day(), Day { ..whole_day(), number: today + 1, span: hours(24, 48).span }]
  expect promised_shifts(History { changes, now: at(0) }, days)
    == [hours(6, 10), hours(21, 28, south)]
}

test "a stretch is for the shifts that it overlaps, or else the nearest" {
  (early, late) = (hours(6, 10), hours(16, 20, south))
  expect shifts_for(hours(9, 17).span, [early, late]) == [early, late]
  expect shifts_for(hours(10, 12).span, [early, late]) == [early]
  expect shifts_for(hours(13, 15).span, [early, late]) == [late]
  expect shifts_for(hours(12, 14).span, [early, late]) == [early]  // A tie goes to the earlier.
  expect shifts_for(hours(28, 30).span, [early, late]).is_empty()
}
