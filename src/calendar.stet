// Days and weeks in the chain's time zone, and the minutes that they hold.
import error
import settings
import time { Date, DayNumber }
import zone { Zone }
import ./span { Minute, Span }

pub data Calendar { zone: Zone }

// The calendar that main gave to the handlers.
pub fn chain() -> Calendar { settings.Given<Calendar>.get() }

// The minute that `moment` is in.
pub fn minute_of(moment: Moment) -> Minute { moment.ms().floor_div(60_000) }

pub fn moment_of(minute: Minute) -> Moment { Moment.from_ms(minute * 60_000) }

pub fn span_of(starts_at: Moment, ends_at: Moment) -> Span {
  Span { start: minute_of(starts_at), end: minute_of(ends_at) }
}

// Far from the ends of Minute's range, so that a week or so can be added on either side.
fn is_supported(date: Date) -> Bool { 2000 <= date.year <= 2999 }

pub fn checked_date(field: Str, date: Date) -> Date {
  error.check_field(
    field,
    if is_supported(date) { date } else { none },
    "must be in the years 2000 to 2999",
  )
}

fn checked_minute(field: Str, moment: Moment) -> Minute {
  _ = checked_date(field, time.date(moment))
  minute = minute_of(moment)
  error.check_field(
    field,
    if moment_of(minute) == moment { minute } else { none },
    "must be a whole minute",
  )
}

// Reads a shift's or a stretch's times from a request.
pub fn checked_span(starts_at: Moment, ends_at: Moment) -> Span {
  (start, end) = (checked_minute("starts_at", starts_at), checked_minute("ends_at", ends_at))
  if not start < end <= start + span.longest_shift {
    fail error.bad_request("ends_at must be after starts_at, by 24 hours at most.")
  }

  Span { start, end }
}

pub fn Calendar.day_of(self, moment: Moment) -> DayNumber {
  @zone.to_local(moment).date.day_number()
}

fn Calendar.midnight(self, day: DayNumber) -> Minute {
  minute_of(@zone.start_of_day(Date.from_day_number(day)))
}

pub fn Calendar.span_of_days(self, first: DayNumber, count: Int) -> Span {
  Span { start: @midnight(first), end: @midnight(first + count) }
}

// A pay week, from Monday to Sunday.
pub data Week { monday: Date, span: Span }

pub fn Week.is_over(self) -> Bool { Clock.now() >= moment_of(@span.end) }

pub fn Calendar.week_of(self, day: DayNumber) -> Week {
  monday = Date.from_day_number(day).monday()
  Week { monday, span: @span_of_days(monday.day_number(), 7) }
}

// The week that a path names by its Monday.
pub fn Calendar.week_named(self, monday: Date) -> Week {
  if not is_supported(monday) or monday.weekday() != 1 {
    fail error.new(404, "A week is named by its Monday.")
  }

  @week_of(monday.day_number())
}
