// Reads all that bears on some workers' week, and hands it to the rules.
import json { Json }
import sql { Row }
import time { Date, DayNumber }
import server/db { Tx }
import server/http
import ./access { PayScope }
import ./answers { Answer, Answered }
import ./calendar { Calendar, Week }
import ./changes { ChangeRow }
import ./differences { Day, History, Settlement }
import ./pay { HourlyCents, PaidDay, Pay, Reckoning }
import ./promise { Change, Initiator }
import ./span { Span }
import ./terms
import ./timeclock { Stretch }
import ./turnout

// For the routes that reckon. A usual timesheet takes microseconds, but one that's cut at every
// minute takes about as long as a request is normally allowed, and mustn't hold up the chain's pay.
pub fn limits() -> http.Options { http.Options { cpu: 5s, time_limit: 10m } }

pub data SettlementRow {
  worker_id: Int,
  starts_at: Moment,
  ends_at: Moment,
  scheduled_branch_id: Int?,
  worked_branch_id: Int?,
  initiator: Initiator,
  note: Text,
  settled_by: Int,
}

pub SettlementRow is Json
pub SettlementRow is Row

fn SettlementRow.settlement(self) -> Settlement {
  Settlement {
    span: calendar.span_of(@starts_at, @ends_at),
    scheduled: span.place_of(@scheduled_branch_id),
    actual: span.place_of(@worked_branch_id),
    by: @initiator,
  }
}

pub data AnswerRow {
  worker_id: Int,
  explanation_id: Int,
  made_by: Int,
  answer: Answer,
  starts_at: Moment,
  ends_at: Moment,
  scheduled_branch_id: Int?,
  worked_branch_id: Int?,
}

pub AnswerRow is Row

fn AnswerRow.answered(self) -> Answered {
  Answered {
    explanation_id: @explanation_id,
    span: calendar.span_of(@starts_at, @ends_at),
    scheduled: span.place_of(@scheduled_branch_id),
    actual: span.place_of(@worked_branch_id),
    side: if @made_by == @worker_id { :worker } else { :manager },
    answer: @answer,
  }
}

pub data Timesheet {
  worker_id: Int,
  week: Week,
  days: List<PaidDay>,
  history: History,
  stretches: List<Stretch>,  // Those of the days around the week too.
  settlements: List<SettlementRow>,
  paid: Pay,  // The total of the week's payslips so far.
}

pub fn Timesheet.reckon(self) -> Reckoning { pay.reckon(@history, @days, @week.span) }

// A statement's matches can depend on this many days on each side of its week: a stretch that
// reaches out of the week, its shift, another stretch for that, and a shift that's nearer to that
// one.
const days_aside = 4

// How far from the week a shift can start, and still bear on those days. A cut in the week needs
// less, at four shifts and two nights: its own shift, one that's created up to a night from that,
// another that the new one may stand for, and one that overlaps the third and brings it back.
const margin = Duration.from_seconds(60 * (days_aside * 24 * 60 + span.longest_shift))

data Paid is Row { worker_id: Int, total: Pay }
data Wage is Row { worker_id: Int, from_day: Date, hourly_cents: HourlyCents }

fn wage_on(wages: [Wage], day: DayNumber) -> HourlyCents {
  wages.last_where(wage => wage.from_day.day_number() <= day)?.hourly_cents
    else panic("the crew are hired with a wage that has no first day")
}

fn change_of(row: ChangeRow, chain: Calendar) -> Change {
  move = row.columns.move()
  Change {
    before: move.before.map(hours => hours.slot()),
    after: move.after.map(hours => hours.slot()),
    by: row.initiator,
    made_in: calendar.minute_of(row.made_at),
    made_on: chain.day_of(row.made_at),
    accepted_on: row.accepted_at.map(moment => chain.day_of(moment)),
  }
}

fn days_from(edit tx: Tx, first: DayNumber, count: Int) -> List<Day> {
  chain = calendar.chain()
  var days = List<Day>()
  for number in first..first + count {
    days.push(Day {
      number,
      span: chain.span_of_days(number, 1),
      policy: terms.policy_on(edit tx, number),
    })
  }

  days
}

// The week's days, and those on each side that its history is complete for.
pub fn days_around(edit tx: Tx, sheet: Timesheet) -> List<Day> {
  monday = sheet.week.monday.day_number()
  before = days_from(edit tx, monday - days_aside, days_aside)
  after = days_from(edit tx, monday + 7, days_aside)
  before + sheet.days.map(paid => paid.day) + after
}

// The running week has no payslips, and a write that looked for them would make the closing of
// another week start again.
fn paid_for(edit tx: Tx, scope: PayScope, week: Week) -> List<Paid> {
  if not week.is_over() { return [] }
  tx.all<Paid>("""
    select worker_id, sum(worked_minutes)::bigint as worked_minutes,
      sum(wage_cents)::bigint as wage_cents, sum(premium_cents)::bigint as premium_cents
    from {scope.payslips()} where monday = {week.monday} group by worker_id
    """)
}

// One for each worker in the scope, in its order.
pub fn load(edit tx: Tx, scope: PayScope, week: Week) -> List<Timesheet> {
  chain = calendar.chain()
  now = calendar.minute_of(Clock.now())
  first = calendar.moment_of(week.span.start) - margin
  last = calendar.moment_of(week.span.end) + margin

  // Turning up on Saturday can accept Monday's hours, if Sunday is short. And whether Sunday's last
  // minutes only run over depends on the Monday after.
  turnout_days = days_from(edit tx, week.monday.day_number() - 2, 10)
  days = turnout_days[2..9]
  wages =
    tx.all<Wage>("select * from {scope.wages()} order by from_day").group_by(row => row.worker_id)
  changed = tx.all<ChangeRow>("""
    select * from {scope.changes()}
    where old_starts_at between {first} and {last} or new_starts_at between {first} and {last}
    order by id
    """)
    .group_by(row => row.worker_id)
  clocked = tx.all<Stretch>("""
    select * from {scope.stretches()}
    where (ends_at is null or (ends_at > {first} and ends_at > starts_at)) and starts_at < {last}
    order by starts_at
    """)
    .group_by(row => row.worker_id)
  settled = tx.all<SettlementRow>("""
    select * from {scope.settlements()}
    where starts_at >= {calendar.moment_of(week.span.start)}
      and starts_at < {calendar.moment_of(week.span.end)}
    order by id
    """)
    .group_by(row => row.worker_id)
  answered = tx.all<AnswerRow>("select * from {scope.answers(week.span)} order by explanation_id")
    .group_by(row => row.worker_id)
  paid = paid_for(edit tx, scope, week).group_by(row => row.worker_id)

  scope.worker_ids.map(worker_id => {
    settlements = rows_of(settled, worker_id)
    history = History {
      changes: rows_of(changed, worker_id).map(row => change_of(row, chain)),
      worked: rows_of(clocked, worker_id).map(stretch => stretch.slot(now)),
      settlements: settlements.map(row => row.settlement()),
      answered: rows_of(answered, worker_id).map(row => row.answered()),
      now,
    }

    paid_days =
      days.map(day => PaidDay { day, hourly_cents: wage_on(rows_of(wages, worker_id), day.number) })
    Timesheet {
      worker_id,
      week,
      days: paid_days,
      history: turnout.with_turning_up(history, turnout_days),
      stretches: copy rows_of(clocked, worker_id),
      settlements: copy settlements,
      paid: rows_of(paid, worker_id).first()?.total else Pay {},
    }
  })
}

fn rows_of<T>(by_worker: Map<Int, List<T>>, worker_id: Int) -> [T] {
  if by_worker.get(worker_id) is some(rows) { rows } else { [] }
}
