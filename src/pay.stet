// Turns a worker's week into money. Each total is rounded once, in the worker's favor, so it
// doesn't matter how the time was divided.
import json { Json }
import sql { Row }
import ./differences { Day, Difference, History }
import ./span { Minute, Slot, Span }

pub type HourlyCents = Int where 1 <= it <= 1_000_000

pub data PaidDay { day: Day, hourly_cents: HourlyCents }
pub data PaidDifference { difference: Difference, hourly_cents: HourlyCents }

pub data Pay { worked_minutes: Int = 0, wage_cents: Int = 0, premium_cents: Int = 0 }
pub Pay is Json
pub Pay is Row

pub fn Pay.minus(self, other: Pay) -> Pay {
  Pay {
    worked_minutes: @worked_minutes - other.worked_minutes,
    wage_cents: @wage_cents - other.wage_cents,
    premium_cents: @premium_cents - other.premium_cents,
  }
}

pub data Reckoning { pay: Pay, differences: List<PaidDifference> }

pub fn Reckoning.unexplained(self) -> List<PaidDifference> {
  @differences.filter(paid => paid.difference.verdict.cause == :unexplained)
}

// Whether the days fill the span, in order, with no gap or overlap.
fn fills(days: [PaidDay], week: Span) -> Bool {
  not days.is_empty()
    and days[0].day.span.start == week.start
    and days[days.size - 1].day.span.end == week.end
    and every at in 1..days.size { days[at - 1].day.span.end == days[at].day.span.start }
}

// In sixtieths of a cent.
spec fn earned_by(worked: Span, days: [PaidDay]) -> Int {
  days.sum(paid => worked.shared_minutes(paid.day.span) * paid.hourly_cents)
}

spec fn lowest_wage(days: [PaidDay]) -> Int { days.map(paid => paid.hourly_cents).min() else 0 }

fn earnings(worked: Span, days: [PaidDay], week: Span) -> Int {
  require fills(days, week)
  claim result == earned_by(worked, days)
  claim result >= worked.shared_minutes(week) * lowest_wage(days)

  var total = 0
  spec var minutes = 0
  for at, paid in days {
    invariant total == earned_by(worked, days[..at])
    invariant total >= minutes * lowest_wage(days)
    invariant if at == 0 {
      minutes == 0
    } else {
      week.start <= days[at - 1].day.span.end
        and minutes
          == max(min(worked.end, days[at - 1].day.span.end) - max(worked.start, week.start), 0)
    }

    total += worked.shared_minutes(paid.day.span) * paid.hourly_cents
    spec minutes += worked.shared_minutes(paid.day.span)
  }

  total
}

// This is given no schedule, so a wage can't depend on one.
fn wage_cents(worked: [Slot], days: [PaidDay], week: Span) -> Int {
  require fills(days, week)
  claim 0 <= result * 60 - worked.sum(slot => earned_by(slot.span, days)) < 60
  claim result * 60 >= worked.sum(slot => slot.span.shared_minutes(week)) * lowest_wage(days)

  var total = 0
  for at, slot in worked {
    invariant total >= worked[..at].sum(each => each.span.shared_minutes(week)) * lowest_wage(days)

    total += earnings(slot.span, days, week)
  }

  total.ceil_div(60)
}

// In hundredths of a sixtieth of a cent.
fn PaidDifference.premium(self) -> Int {
  @difference.span.minutes() * @difference.verdict.percent * @hourly_cents
}

pub fn reckon(history: History, days: [PaidDay], week: Span) -> Reckoning {
  require fills(days, week)

  // Each clocked minute is paid once, at its day's wage.
  claim result.pay.worked_minutes == history.worked.sum(slot => slot.span.shared_minutes(week))
  claim 0
    <= result.pay.wage_cents * 60 - history.worked.sum(slot => earned_by(slot.span, days))
    < 60

  // None is lost between two days.
  claim result.pay.wage_cents * 60 >= result.pay.worked_minutes * lowest_wage(days)

  differences = days.flat_map(paid => {
    history.differences_on(paid.day).map(difference => {
      PaidDifference { difference, hourly_cents: paid.hourly_cents }
    })
  })

  pay = Pay {
    worked_minutes: history.worked.sum(slot => slot.span.shared_minutes(week)),
    wage_cents: wage_cents(history.worked, days, week),
    premium_cents: differences.sum(each => each.premium()).ceil_div(60 * 100),
  }

  Reckoning { pay, differences }
}
