// Turns a worker's week into money. Each total is rounded once, in the worker's favor, so it
// doesn't matter how the time was divided.
import json { Json }
import sql { Row }
import ./differences { Day, Difference, History }
import ./minutes { is_true_of_its_minutes, total_percent, verdict_at }
import ./span { Minute, Slot, Span }

pub type HourlyCents = Int where 1 <= it <= 1_000_000

pub data PaidDay { day: Day, hourly_cents: HourlyCents }
pub data PaidDifference { difference: Difference, hourly_cents: HourlyCents }

pub data Pay { worked_minutes: Int = 0, wage_cents: Int = 0, premium_cents: Int = 0 }
pub Pay is Json
pub Pay is Row

pub fn Pay.minus(self, other: Pay) -> Pay {
  Pay {
    worked_minutes: @worked_minutes - other.worked_minutes,
    wage_cents: @wage_cents - other.wage_cents,
    premium_cents: @premium_cents - other.premium_cents,
  }
}

pub data Reckoning { pay: Pay, differences: List<PaidDifference> }

pub fn Reckoning.unexplained(self) -> List<PaidDifference> {
  @differences.filter(paid => paid.difference.verdict.cause == :unexplained)
}

// Whether the days fill the span, in order, with no gap or overlap.
fn fills(days: [PaidDay], week: Span) -> Bool {
  not days.is_empty()
    and days[0].day.span.start == week.start
    and days[days.size - 1].day.span.end == week.end
    and every at in 1..days.size { days[at - 1].day.span.end == days[at].day.span.start }
}

// In sixtieths of a cent.
spec fn earned_by(worked: Span, days: [PaidDay]) -> Int {
  days.sum(paid => worked.shared_minutes(paid.day.span) * paid.hourly_cents)
}

spec fn lowest_wage(days: [PaidDay]) -> Int { days.map(paid => paid.hourly_cents).min() else 0 }

fn earnings(worked: Span, days: [PaidDay], week: Span) -> Int {
  require fills(days, week)
  claim result == earned_by(worked, days)
  claim result >= worked.shared_minutes(week) * lowest_wage(days)

  var total = 0
  spec var minutes = 0
  for at, paid in days {
    invariant total == earned_by(worked, days[..at])
    invariant total >= minutes * lowest_wage(days)
    invariant if at == 0 {
      minutes == 0
    } else {
      week.start <= days[at - 1].day.span.end
        and minutes
          == max(min(worked.end, days[at - 1].day.span.end) - max(worked.start, week.start), 0)
    }

    total += worked.shared_minutes(paid.day.span) * paid.hourly_cents
    spec minutes += worked.shared_minutes(paid.day.span)
  }

  total
}

// This is given no schedule, so a wage can't depend on one.
fn wage_cents(worked: [Slot], days: [PaidDay], week: Span) -> Int {
  require fills(days, week)
  claim 0 <= result * 60 - worked.sum(slot => earned_by(slot.span, days)) < 60
  claim result * 60 >= worked.sum(slot => slot.span.shared_minutes(week)) * lowest_wage(days)

  var total = 0
  for at, slot in worked {
    invariant total >= worked[..at].sum(each => each.span.shared_minutes(week)) * lowest_wage(days)

    total += earnings(slot.span, days, week)
  }

  total.ceil_div(60)
}

// In hundredths of a sixtieth of a cent.
pub fn PaidDifference.premium(self) -> Int {
  @difference.span.minutes() * @difference.verdict.percent * @hourly_cents
}

// The same, for each minute of the days at its own percentage and its own day's wage.
pub spec fn premium_of(history: History, days: [PaidDay]) -> Int {
  days.sum(paid => total_percent(history, paid.day, paid.day.span.end) * paid.hourly_cents)
}

spec fn premium_in(listed: [PaidDifference]) -> Int {
  listed.sum(each => {
    (each.difference.span.end - each.difference.span.start) * each.difference.verdict.percent
      * each.hourly_cents
  })
}

// Whether the difference is in this day, and has its wage and its minutes' verdict.
spec fn is_from(history: History, paid: PaidDay, each: PaidDifference) -> Bool {
  paid.day.span.start <= each.difference.span.start < each.difference.span.end <= paid.day.span.end
    and each.hourly_cents == paid.hourly_cents
    and is_true_of_its_minutes(history, paid.day, each.difference)
}

spec fn has_all_of(history: History, day: Day, listed: [PaidDifference]) -> Bool {
  every minute in day.span.start..day.span.end {
    verdict_at(history, day, minute) is none
      or any each in listed { each.difference.span.has(minute) }
  }
}

spec fn is_in_order(listed: [PaidDifference]) -> Bool {
  every at in 1..listed.size {
    listed[at - 1].difference.span.end <= listed[at].difference.span.start
  }
}

fn differences_of_day(history: History, paid: PaidDay) -> List<PaidDifference> {
  claim premium_in(result)
    == total_percent(history, paid.day, paid.day.span.end) * paid.hourly_cents
  claim every each in result { is_from(history, paid, each) }
  claim has_all_of(history, paid.day, result) and is_in_order(result)

  found = history.differences_on(paid.day)
  proof sum_scaled(
    found,
    paid.hourly_cents,
    each => (each.span.end - each.span.start) * each.verdict.percent,
    each => (each.span.end - each.span.start) * each.verdict.percent * paid.hourly_cents,
  )
  found.map(difference => PaidDifference { difference, hourly_cents: paid.hourly_cents })
}

// Whether the list has each minute that has a verdict, once, with that verdict and its day's wage.
pub spec fn is_listed(history: History, days: [PaidDay], listed: [PaidDifference]) -> Bool {
  (every each in listed {
    any paid in days { is_from(history, paid, each) }
  })
    and (every paid in days { has_all_of(history, paid.day, listed) })
    and is_in_order(listed)
}

fn differences_in(history: History, days: [PaidDay], week: Span) -> List<PaidDifference> {
  require fills(days, week)
  claim premium_in(result) == premium_of(history, days)
  claim is_listed(history, days, result)

  var listed = List<PaidDifference>()
  for at, paid in days {
    // The three parts of `is_listed` hold for the days that are done.
    invariant every each in listed {
      any done in days[..at] { is_from(history, done, each) }
    }

    invariant every done in days[..at] { has_all_of(history, done.day, listed) }
    invariant is_in_order(listed)
    invariant every each in listed {
      at > 0 and each.difference.span.end <= days[at - 1].day.span.end
    }

    listed += differences_of_day(history, paid)
  }

  listed
}

pub fn reckon(history: History, days: [PaidDay], week: Span) -> Reckoning {
  require fills(days, week)

  // Each clocked minute is paid once, at its day's wage.
  claim result.pay.worked_minutes == history.worked.sum(slot => slot.span.shared_minutes(week))
  claim 0
    <= result.pay.wage_cents * 60 - history.worked.sum(slot => earned_by(slot.span, days))
    < 60

  // None is lost between two days.
  claim result.pay.wage_cents * 60 >= result.pay.worked_minutes * lowest_wage(days)

  // Each minute earns its own premium once, at its day's wage.
  claim 0 <= result.pay.premium_cents * 6000 - premium_of(history, days) < 6000
  claim is_listed(history, days, result.differences)
  claim is_explained(history, days)
    == every each in result.differences { each.difference.verdict.cause != :unexplained }

  differences = differences_in(history, days, week)
  proof days_are_apart(days, week)
  proof unexplained_is_listed(history, days, differences)

  pay = Pay {
    worked_minutes: history.worked.sum(slot => slot.span.shared_minutes(week)),
    wage_cents: wage_cents(history.worked, days, week),
    premium_cents: differences.sum(each => each.premium()).ceil_div(60 * 100),
  }

  Reckoning { pay, differences }
}

pub spec fn is_explained(history: History, days: [PaidDay]) -> Bool {
  every paid in days {
    every minute in paid.day.span.start..paid.day.span.end {
      verdict_at(history, paid.day, minute)?.cause != :unexplained
    }
  }
}

// Payroll's list is empty only if no minute is unexplained, and never holds a week up otherwise.
proof fn unexplained_is_listed(history: History, days: [PaidDay], listed: [PaidDifference]) {
  require is_listed(history, days, listed)
  require every a in days {
    every b in days {
      a == b or a.day.span.end <= b.day.span.start or b.day.span.end <= a.day.span.start
    }
  }

  claim is_explained(history, days)
    == every each in listed { each.difference.verdict.cause != :unexplained }
}

proof fn days_are_apart(days: [PaidDay], week: Span) {
  require fills(days, week)
  claim every later in 0..days.size {
    every earlier in 0..later { days[earlier].day.span.end <= days[later].day.span.start }
  }
}
