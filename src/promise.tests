import ./example { accepted, amended, at, hours, north, posted, requested, south, today }

fn standing_at(hour: Int, changes: [Change]) -> Standing {
  standing_of(changes, Target { minute: at(hour), day: today, deadline: today - 14 })
}

test "a change is a promise up to the deadline, and an amendment after it" {
  expect standing_at(9, [amended(14, none, hours(9, 17))]).promised == :at(north)

  late = standing_at(9, [amended(13, none, hours(9, 17))])
  expect late.promised == :off and late.scheduled() == :at(north)
  expect late.amended_on() == today - 13
}

test "a request changes the promise, but only for the minutes that it alters" {
  changes = [
    posted(hours(9, 17)),
    amended(5, hours(9, 17), hours(9, 17, south)),
    requested(3, hours(9, 17, south), hours(9, 15, south)),
  ]
  expect standing_at(16, changes) == Standing { posted: :at(north), promised: :off }
  expect standing_at(10, changes).promised == :at(north)
  expect standing_at(10, changes).scheduled() == :at(south)
}

test "an edit keeps the notice of the minutes that it leaves alone" {
  changes = [amended(10, none, hours(9, 17)), amended(1, hours(9, 17), hours(9, 18))]
  expect standing_at(9, changes).amended_on() == today - 10
  expect standing_at(17, changes).amended_on() == today - 1
}

test "a deletion counts from the day on which the shift comes back" {
  deleted = [posted(hours(9, 17)), amended(10, hours(9, 17), none)]
  expect standing_at(16, deleted).amended_on() == today - 10
  expect standing_at(16, deleted + [amended(1, none, hours(9, 12))]).amended_on() == today - 1

  // The next day's shift is another one.
  expect standing_at(16, deleted + [amended(1, none, hours(33, 41))]).amended_on() == today - 10
}

test "a new shift isn't the deleted one if it could as well be another that was taken off since" {
  (morning, evening, night) = (hours(6, 10), hours(16, 20), hours(21, 23))
  deleted = [posted(morning), posted(evening), posted(night), amended(10, morning, none)]
  cleared = deleted[..] + [amended(5, evening, none), amended(5, night, none)]
  for (new, notice) in [
    (evening, 10),
    (hours(12, 14), 10),  // It's as close to the one as to the other.
    (hours(11, 14), 1),
    (hours(9, 20), 1),
  ] {
    expect standing_at(6, cleared + [amended(1, none, new)]).amended_on() == today - notice
  }

  // Once the evening is back, a further shift can only be the morning's.
  back = cleared + [amended(3, none, evening), amended(1, none, hours(13, 15))]
  expect standing_at(6, back).amended_on() == today - 1
}

test "of two deleted shifts, bringing back the first counts as moving the second" {
  (morning, evening) = (hours(6, 10), hours(16, 20))
  cleared = [
    posted(morning),
    posted(evening),
    amended(10, morning, none),
    amended(8, evening, none),
  ]
  expect standing_at(16, cleared[..] + [amended(1, none, morning)]).amended_on() == today - 1
  expect standing_at(6, cleared[..] + [amended(1, none, evening)]).amended_on() == today - 10
}

test "an acceptance outlasts a deletion, but not the worker's own request" {
  added = accepted(amended(10, none, hours(9, 17)))
  expect standing_at(9, [added, amended(1, hours(9, 17), none)]).accepted == :at(north)
  expect standing_at(9, [added, requested(1, hours(9, 17), none)]).accepted == :off
}

test "what's done after midnight leaves the day before alone" {
  added = amended(3, none, hours(22, 30))
  later = [Change { ..added, accepted_on: today + 1 }, amended(-1, hours(22, 30), hours(22, 28))]
  expect standing_at(23, later) == standing_at(23, [added])
}
