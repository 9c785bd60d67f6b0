// The worker and a manager each say who initiated a difference. Every explanation is kept as it was
// made, and what stands is worked out from them whenever a timesheet is read.
import error
import format
import json { Json }
import sql { Row }
import server/db { Tx }
import server/http
import server/row
import server/verbs { Verbs }
import ./access { Explainer, PayScope }
import ./answers { Answer }
import ./calendar { Week }
import ./closing
import ./differences { Difference }
import ./rations
import ./settlements { Note }
import ./timesheets

pub fn add_routes(edit router: http.Router<Text>) {
  router.with(timesheets.limits(), group => {
    group.change("POST /workers/:id/explanations", explain)
  })
}

pub data Said { answer: Answer, note: Text, by: Int, at: Moment }
pub Said is Json

pub Said is Row {
  by as "made_by"
  at as "made_at"
}

data Numbered is Row { id: Int, said: Said }

pub fn said_in(edit tx: Tx, scope: PayScope, ids: [Int]) -> Map<Int, Said> {
  if ids.is_empty() { return Map() }
  rows = tx.all<Numbered>("select * from {scope.explanations()} where id = any({ids})")
  Map.of(rows, each => (each.id, each.said))
}

pub data Explanation { starts_at: Moment, ends_at: Moment, said: format.Flat<Said> }
pub Explanation is Json
pub Explanation is Row

// Oldest first, with those that were replaced or have lapsed.
pub fn in_week(edit tx: Tx, scope: PayScope, week: Week) -> List<Explanation> {
  tx.all<Explanation>("""
    select * from {scope.explanations()}
    where starts_at >= {calendar.moment_of(week.span.start)}
      and starts_at < {calendar.moment_of(week.span.end)}
    order by id
    """)
}

fn may_answer(caller: Explainer, difference: Difference) -> Bool {
  match difference.verdict.cause {
    :unexplained => caller.viewer.sees(caller.worker_id, difference.places)
    :grace | :meal_break | :not_accepted => caller.is_the_worker()
    else => false
  }
}

data NewExplanation is Json { starts_at: Moment, ends_at: Moment, answer: Answer, note: Note }

data NewPart is Row {
  explanation_id: Int,
  starts_at: Moment,
  ends_at: Moment,
  scheduled_branch_id: Int?,
  worked_branch_id: Int?,
}

// It may cover part of a difference, or several in a row.
fn explain(caller: Explainer, edit tx: Tx, new: NewExplanation) {
  wanted = calendar.checked_span(new.starts_at, new.ends_at)
  chain = calendar.chain()
  week = chain.week_of(chain.day_of(new.starts_at))

  // Looking for a closed week makes any closing that's under way start again, so the running week's
  // explanations don't.
  if week.is_over() { closing.check_open(edit tx, week.monday, week.monday) }
  sheet = timesheets.load(edit tx, caller.scope(), week)[0]

  covered = sheet.reckon().differences.map(paid => paid.difference).filter(each => {
    may_answer(caller, each) and each.span.shared_minutes(wanted) > 0
  })

  if covered.sum(each => each.span.shared_minutes(wanted)) != wanted.minutes() {
    fail error.conflict(
      "Only time in one week, that's on your list or is your own excused time, can be explained.",
      code: "nothing_to_explain",
    )
  }

  if caller.is_the_worker() { rations.spend(edit tx, caller.worker_id) }
  explanation_id = row.required(tx.execute_one<Int>("""
    insert into {access.explanations_to_record(caller)} (
      worker_id, starts_at, ends_at, answer, note, made_by, made_at)
    values (
      {caller.worker_id}, {new.starts_at}, {new.ends_at}, {new.answer}, {new.note},
      {caller.viewer.member.id}, {Clock.now()})
    returning id
    """))
  _ = tx.insert_all(
    access.parts_to_record(caller),
    covered.map(each => NewPart {
      explanation_id,
      starts_at: calendar.moment_of(max(each.span.start, wanted.start)),
      ends_at: calendar.moment_of(min(each.span.end, wanted.end)),
      scheduled_branch_id: each.places.scheduled.branch_id(),
      worked_branch_id: each.places.actual.branch_id(),
    }),
  )
}
