import ./example { accepted, amended, at, hours, north, posted, requested, south, today }

// The cause of any difference at 10:00, and what it earns under the standard policy.
fn outcome(changes: [Change], actual: Place, excuse: Excuse = :nothing) -> (Cause, Int)? {
  standing =
    promise.standing_of(changes, Target { minute: at(10), day: today, deadline: today - 14 })
  verdict = try judge(standing, actual, excuse, today, policy.standard())
  (verdict.cause, verdict.percent)
}

test "a manager's amendment is priced by its kind and its notice" {
  shift = hours(9, 17)
  expect outcome([posted(shift)], :at(north)) is none
  expect outcome([posted(shift), amended(14, shift, none)], :off) is none
  expect outcome([posted(shift), amended(13, shift, none)], :off) == (:amendment, 20)
  expect outcome([posted(shift), amended(3, shift, hours(9, 17, south))], :at(south))
    == (:amendment, 25)
  expect outcome([amended(1, none, shift)], :at(north)) == (:amendment, 50)
}

test "accepting a change keeps its premium, and asking for it doesn't" {
  shift = hours(9, 17)
  expect outcome([accepted(amended(1, none, shift))], :at(north)) == (:amendment, 50)
  expect outcome([requested(1, none, shift)], :at(north)) == (:request, 0)
  expect outcome([posted(shift), requested(1, shift, none)], :off) == (:request, 0)
}

test "added hours are only a promise once they're accepted" {
  shift = hours(9, 17)
  (added, withdrawn) = (amended(10, none, shift), amended(0, shift, none))
  expect outcome([added], :off) == (:not_accepted, 0)
  expect outcome([added, withdrawn], :off) is none
  expect outcome([accepted(added)], :off) == (:unexplained, 0)
  expect outcome([accepted(added), withdrawn], :off) == (:amendment, 100)
}

test "a settlement pays only if it's on a manager, and breaks the promise" {
  shift = hours(9, 17)
  expect outcome([posted(shift)], :off, :settled(:manager)) == (:settled_on_manager, 100)
  expect outcome([posted(shift)], :off, :settled(:worker)) == (:settled_on_worker, 0)
  expect outcome([], :at(north), :settled(:manager)) == (:settled_on_manager, 50)

  called_back = [posted(shift), amended(3, shift, none)]
  expect outcome(called_back, :at(north), :settled(:manager)) == (:settled_on_manager, 0)
}
