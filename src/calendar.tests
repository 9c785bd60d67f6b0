import tzdata

fn new_york() -> Calendar {
  Calendar { zone: tzdata.load("America/New_York") else panic("it's a zone") }
}

fn date(text: Str) -> Date { Date.parse(text) else panic("it's a date") }
fn moment(text: Str) -> Moment { time.parse(text) else panic("it's a time") }

test "a day is the chain's, and not UTC's" {
  expect new_york().day_of(moment("2027-03-02T04:59:00Z")) == date("2027-03-01").day_number()
  expect new_york().day_of(moment("2027-03-02T05:00:00Z")) == date("2027-03-02").day_number()
}

test "a week in which the clocks change is an hour shorter or longer" {
  expect new_york().week_named(date("2027-03-08")).span.minutes() == 167 * 60
  expect new_york().week_named(date("2027-11-01")).span.minutes() == 169 * 60
  expect new_york().week_named(date("2027-03-09")) fails error.Error { status: 404, .. }
}

test "a span is whole minutes, in order, and a day at most" {
  start = moment("2027-03-01T09:00:00-05:00")
  expect checked_span(start, start + 24h).minutes() == 1440

  end = start + each(0s, -1m, 90s, 24h + 1m)
  expect checked_span(start, end) fails error.Error { status: 400, .. }
  ancient = moment("1969-01-01T00:00:00Z")
  expect checked_span(ancient, ancient + 1h) fails error.Error { status: 400, .. }
}
