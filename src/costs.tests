import ./differences { History }
import ./example { accepted, amended, at, hours, north, posted, requested, south, whole_day }
import ./pay { HourlyCents, PaidDay }
import ./promise { Change }
import ./span { Slot, Span }

// One worker's differences, once the day is over.
fn day_of(changes: [Change], worked: [Slot], wage: HourlyCents = 1600) -> List<PaidDifference> {
  history = History { changes: copy changes, worked: copy worked, now: at(72) }
  days = [PaidDay { day: whole_day(), hourly_cents: wage }]
  pay.reckon(history, days, whole_day().span).differences
}

fn rows_at(branch_id: Int, differences: [PaidDifference]) -> List<(Kind, Int, Int, Int)> {
  var totals = Totals()
  totals.count(differences, branch_id)
  totals.rows.map(row => (row.kind, Int(row.percent), row.minutes, row.cents()))
}

test "rows go by kind and then by percentage, whatever order their minutes come in" {
  (shift, away) = (hours(9, 17), hours(9, 17, south))
  var all = day_of([posted(away), amended(10, away, shift)], [shift])
  for notice in [0, 10, 3, 1] {
    all += day_of([posted(shift), amended(notice, shift, none)], [])
  }

  all += day_of([amended(0, none, shift)], [shift])
  if each(true, false) { all.reverse() }

  expect rows_at(north, all) == [
    (:added, 50, 480, 6400),
    (:cut, 20, 480, 2560),
    (:cut, 50, 480, 6400),
    (:cut, 100, 960, 25_600),
    (:moved, 10, 480, 1280),
  ]
  expect rows_at(south, all) == []
}

test "a row has each minute at its own wage, and is rounded up once" {
  minute = Slot { branch_id: north, span: Span { start: at(9), end: at(9, 1) } }
  added = [amended(1, none, minute)]
  both = day_of(added, [minute], 1600) + day_of(added, [minute], 2000)
  expect rows_at(north, both[..1]) == [(:added, 50, 1, 14)]
  expect rows_at(north, both[1..]) == [(:added, 50, 1, 17)]
  expect rows_at(north, both) == [(:added, 50, 2, 30)]
}

test "a difference that earns nothing makes no row" {
  shift = hours(9, 17)
  dropped = day_of([posted(shift), requested(1, shift, none)], [])
  unexplained = day_of([posted(shift)], [hours(11, 19)])
  expect rows_at(north, dropped + unexplained) == []
}

test "added hours that are moved and then cut count where they were last accepted" {
  (first, second) = (hours(17, 21, south), hours(17, 21))
  (added, moved, cut) =
    (amended(5, none, first), amended(3, first, second), amended(0, second, none))

  once = day_of([accepted(added), moved, cut], [])
  expect (rows_at(south, once), rows_at(north, once)) == ([(:cut, 100, 240, 6400)], [])
  twice = day_of([accepted(added), accepted(moved), cut], [])
  expect (rows_at(south, twice), rows_at(north, twice)) == ([], [(:cut, 100, 240, 6400)])
}

test "hours that the worker asked to move are cut where they asked for them" {
  (shift, asked) = (hours(9, 17), hours(9, 17, south))
  cut = day_of([posted(shift), requested(5, shift, asked), amended(1, asked, none)], [])
  expect (rows_at(south, cut), rows_at(north, cut)) == ([(:cut, 100, 480, 12_800)], [])
}
