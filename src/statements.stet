// What a worker has earned in a week, and why.
import json { Json }
import time { Date }
import server/db { Tx }
import server/http
import server/verbs { Verbs }
import ./access { Member }
import ./calendar { Week }
import ./differences { Day }
import ./explanations { Explanation }
import ./hours { Hours }
import ./matching
import ./pay { PaidDifference, Pay }
import ./policy { Kind }
import ./promise { Initiator }
import ./span { Span }
import ./timeclock { Stretch }
import ./timesheets { SettlementRow, Timesheet }
import ./verdict { Cause }

pub fn add_routes(edit router: http.Router<Text>) {
  router.with(timesheets.limits(), group => {
    group.query("GET /weeks/:monday/workers/:id", show_statement)
  })
}

// A branch is null where the worker was off.
pub data DifferenceView {
  worker_id: Int,
  starts_at: Moment,
  ends_at: Moment,
  minutes: Int,
  kind: Kind,
  cause: Cause,
  initiator: Initiator?,
  posted_branch_id: Int?,
  promised_branch_id: Int?,
  scheduled_branch_id: Int?,
  worked_branch_id: Int?,
  notice_days: Int?,
  premium_percent: Int,
  hourly_cents: Int??,  // It's left out for a manager.
}

pub DifferenceView is Json { writes_null = true }

pub fn view_of(reader: Member, worker_id: Int, paid: PaidDifference) -> DifferenceView {
  claim (result.hourly_cents is not none) == (reader.role == :payroll or reader.id == worker_id)

  difference = paid.difference
  DifferenceView {
    worker_id,
    starts_at: calendar.moment_of(difference.span.start),
    ends_at: calendar.moment_of(difference.span.end),
    minutes: difference.span.minutes(),
    kind: difference.verdict.kind,
    cause: difference.verdict.cause,
    initiator: difference.verdict.cause.initiator,
    posted_branch_id: difference.places.posted.branch_id(),
    promised_branch_id: difference.places.promised.branch_id(),
    scheduled_branch_id: difference.places.scheduled.branch_id(),
    worked_branch_id: difference.places.actual.branch_id(),
    notice_days: difference.verdict.notice_days,
    premium_percent: difference.verdict.percent,
    hourly_cents: if reader.sees_pay_of(worker_id) { some(some(paid.hourly_cents)) } else { none },
  }
}

data Match { promised: Hours, worked: List<Stretch> }
data Matches { shifts: List<Match>, unpromised: List<Stretch> }

// A stretch that has just begun has no minutes yet, but belongs to its week too.
fn reaches(during: Span, week: Week) -> Bool {
  week.span.has(during.start) or week.span.shared_minutes(during) > 0
}

// A week's edge can fall inside a shift, or between a shift and its stretch. So this matches the
// days around the week too, and then keeps whatever has a part in the week.
fn matches_in(sheet: Timesheet, days_around: [Day]) -> Matches {
  (week, now) = (sheet.week, sheet.history.now)
  promised = matching.promised_shifts(sheet.history, days_around)
  var shifts = promised.map(shift => Match { promised: hours.of_slot(shift), worked: [] })
  var unpromised = List<Stretch>()
  for stretch in sheet.stretches {
    found = matching.shifts_for(stretch.slot(now).span, promised)
    if found.is_empty() { unpromised.push(stretch) }
    for at, shift in promised {
      if found.has(shift) { shifts[at].worked.push(stretch) }
    }
  }

  shifts.retain(each => {
    reaches(each.promised.slot().span, week)
      or each.worked.any(stretch => reaches(stretch.slot(now).span, week))
  })

  unpromised.retain(stretch => reaches(stretch.slot(now).span, week))
  Matches { shifts, unpromised }
}

data Statement is Json {
  earned: Pay,
  paid: Pay,
  matches: Matches,
  differences: List<DifferenceView>,
  settlements: List<SettlementRow>,
  explanations: List<Explanation>,
}

fn show_statement(member: Member, edit tx: Tx, monday: Date, id: Int) -> Statement {
  scope = access.pay_of(edit tx, member, id)
  sheet = timesheets.load(edit tx, scope, calendar.chain().week_named(monday))[0]
  reckoning = sheet.reckon()
  Statement {
    earned: reckoning.pay,
    paid: sheet.paid,
    matches: matches_in(sheet, timesheets.days_around(edit tx, sheet)),
    differences: reckoning.differences.map(each => view_of(member, id, each)),
    settlements: sheet.settlements,
    explanations: explanations.in_week(edit tx, scope, sheet.week),
  }
}
