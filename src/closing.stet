// Payroll closes a week, which issues its payslips. To put a mistake right, it reopens the week and
// closes it again, and further payslips make up the difference.
import error
import json { Json }
import sql { Row }
import time { Date }
import server/db { Page, Tx }
import server/http
import server/owned
import server/verbs { Verbs }
import ./access { Member, PayScope, Payroll }
import ./calendar { Week }
import ./pay { Pay }
import ./policy { most_tolerated_minutes }
import ./span { Span }
import ./terms
import ./timesheets { Timesheet }

pub fn add_routes(edit router: http.Router<Text>) {
  router.read("GET /weeks", list_weeks)
  router.read("GET /payslips", list_payslips)
  router.change("POST /weeks/:monday/reopen", reopen)
  router.with(timesheets.limits(), group => { group.change("POST /weeks/:monday/close", close) })
}

fn has_closed_week(edit tx: Tx, first: Date, last: Date?) -> Bool {
  closed = tx.one<Date>("""
    select monday from {access.weeks()}
    where is_closed and monday >= {first.monday()} and monday <= coalesce({last}::date, 'infinity')
    limit 1
    """)
  closed is not none
}

// Fails if a closed week has a day from `first` to `last`. The database would refuse the write
// anyway, but this tells the caller why.
pub fn check_open(edit tx: Tx, first: Date, last: Date?) {
  if has_closed_week(edit tx, first, last) {
    fail error.conflict("That affects a week which is closed.", code: "week_closed")
  }
}

// A minute's cause depends on the clock up to this far from it. Turning up anywhere in its shift
// accepts it, and whether that was only running over depends on up to a grace beyond.
const clock_reach = span.longest_shift + most_tolerated_minutes

fn closed_weeks_near(edit tx: Tx, altered: [Span]) -> List<Week> {
  chain = calendar.chain()
  var nearby = List<Week>()
  for during in altered {
    for minute in [during.start - clock_reach, during.end + clock_reach] {
      nearby.push_unique(chain.week_of(chain.day_of(calendar.moment_of(minute))))
    }
  }

  nearby.filter(week => has_closed_week(edit tx, week.monday, week.monday))
}

fn unexplained_in(edit tx: Tx, scope: PayScope, weeks: [Week]) -> List<Span> {
  weeks
    .flat_map(week => timesheets.load(edit tx, scope, week))
    .flat_map(sheet => sheet.reckon().unexplained())
    .map(each => each.difference.span)
}

// Calls `alter`, which changes the clock during `altered`, and fails if that makes time unexplained
// in a closed week. One that was closed under older rules may have some already.
pub fn keep_explained<E>(
  edit tx: Tx,
  scope: PayScope,
  altered: [Span],
  alter: fn(edit Tx) fails E,
) {
  weeks = closed_weeks_near(edit tx, altered)
  known = unexplained_in(edit tx, scope, weeks)
  alter(edit tx)
  for during in unexplained_in(edit tx, scope, weeks) {
    if known.sum(each => each.shared_minutes(during)) < during.minutes() {
      fail error.conflict(
        "That leaves time unexplained in a week which is closed.",
        code: "week_closed",
      )
    }
  }
}

// Clocking and scheduling only alter the present and the future, so they never look for a closed
// week. This wait is far longer than one of those requests can take, so none is still under way.
// It can't be under the half hour that the database's own rule waits.
const closing_delay = 1h

data NewPayslip is Row { monday: Date, worker_id: Int, due: Pay, issued_by: Int }

// Returns none if nothing is due.
fn payslip_for(sheet: Timesheet, payroll: Payroll) -> NewPayslip? {
  claim succeeds == pay.is_explained(sheet.history, sheet.days)

  // With the payslips that the week has already, it comes to just what's earned.
  spec earned = sheet.reckon().pay
  claim if succeeds {
    owed = result?.due else Pay {}
    sheet.paid.worked_minutes + owed.worked_minutes == earned.worked_minutes
      and sheet.paid.wage_cents + owed.wage_cents == earned.wage_cents
      and sheet.paid.premium_cents + owed.premium_cents == earned.premium_cents
  }

  claim if succeeds and result is some(payslip) {
    payslip.worker_id == sheet.worker_id and payslip.monday == sheet.week.monday
  }

  reckoning = sheet.reckon()
  if not reckoning.unexplained().is_empty() {
    fail error.conflict(
      "Worker {sheet.worker_id} has an unexplained difference.",
      code: "unexplained",
    )
  }

  due = reckoning.pay.minus(sheet.paid)
  if due == Pay {} { return none }
  NewPayslip { monday: sheet.week.monday, worker_id: sheet.worker_id, due, issued_by: payroll.id }
}

// Postgres has its own copy of the zone's rules, and refuses this if they have the week end later.
fn mark_closed(edit tx: Tx, payroll: Payroll, week: Week) {
  (starts_at, ends_at) = (calendar.moment_of(week.span.start), calendar.moment_of(week.span.end))
  _ = tx.execute_and_count("""
    insert into {access.weeks_for_payroll(payroll)} (monday, is_closed, starts_at, ends_at)
    values ({week.monday}, true, {starts_at}, {ends_at})
    on conflict (monday) do update set is_closed = true, starts_at = {starts_at}, ends_at = {ends_at}
    """) catch e {
    if e.cause != :constraint("week_is_over") { fail e }
    fail error.conflict("That week isn't over yet by the database's reckoning.", code: "not_over")
  }
}

data Closed is Json { payslips: Int }

fn close(payroll: Payroll, edit tx: Tx, monday: Date) -> Closed {
  week = calendar.chain().week_named(monday)

  // Until Sunday's grace has run out, an absence at its end can still look like lateness.
  grace = 1m * terms.policy_on(edit tx, monday.day_number() + 6).grace_minutes
  delay = max(closing_delay, grace)
  if Clock.now() < calendar.moment_of(week.span.end) + delay {
    fail error.conflict(
      "That week can be closed {delay.seconds() / 60} minutes after it ends.",
      code: "not_over",
    )
  }

  check_open(edit tx, monday, monday)
  mark_closed(edit tx, payroll, week)

  var payslips = List<NewPayslip>(), after = 0
  loop {
    sheets = timesheets.load(edit tx, access.crew_after(edit tx, payroll, after), week)
    after = sheets.last()?.worker_id else break
    for sheet in sheets {
      if payslip_for(sheet, payroll) is some(payslip) { payslips.push(payslip) }
    }
  }

  Closed { payslips: tx.insert_all(access.payslips_to_issue(payroll), payslips) }
}

fn reopen(payroll: Payroll, edit tx: Tx, monday: Date) {
  week = calendar.chain().week_named(monday)
  tx.must_change(
    "update {access.weeks_for_payroll(payroll)} set is_closed = false where monday = {week.monday}"
  )
}

data WeekState is Json, Row { monday: Date, is_closed: Bool }

// Every week that has ever been closed.
fn list_weeks(_: Member, paging: owned.Wanted<500>) -> Page<WeekState> {
  db.page<WeekState>(access.weeks(), "monday desc", paging.page())
}

data Payslip is Json, Row { id: Int, monday: Date, worker_id: Int, issued_at: Moment, due: Pay }
data Filter is http.Query { monday: Date? = none }

fn list_payslips(member: Member, filter: Filter, paging: owned.Wanted<500>) -> Page<Payslip> {
  var rows = access.payslips_seen_by(member)
  if filter.monday is some(monday) {
    rows = rows.where("monday = {calendar.chain().week_named(monday).monday}")
  }

  db.page<Payslip>(rows, "id", paging.page())
}
