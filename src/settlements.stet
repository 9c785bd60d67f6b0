// Payroll's findings on who initiated a difference.
import error
import json { Json }
import server/db { Tx }
import server/http
import server/verbs { Verbs }
import ./access { Payroll }
import ./calendar
import ./closing
import ./promise { Initiator }
import ./timesheets { SettlementRow }

pub fn add_routes(edit router: http.Router<Text>) {
  router.with(timesheets.limits(), group => {
    group.change("POST /workers/:id/settlements", settle)
  })
}

pub type Note = Text where 1 <= it.char_count() <= 1000

data NewSettlement is Json { starts_at: Moment, ends_at: Moment, initiator: Initiator, note: Note }

// It may cover part of a difference, or several in a row, and overrules any earlier settlement.
fn settle(payroll: Payroll, edit tx: Tx, id: Int, new: NewSettlement) {
  wanted = calendar.checked_span(new.starts_at, new.ends_at)
  chain = calendar.chain()
  week = chain.week_of(chain.day_of(new.starts_at))
  closing.check_open(edit tx, week.monday, week.monday)
  sheet = timesheets.load(edit tx, access.pay_for_payroll(edit tx, payroll, id), week)[0]

  covered = sheet.reckon().differences.map(paid => paid.difference).filter(each => {
    each.places.scheduled != each.places.actual and each.span.shared_minutes(wanted) > 0
  })

  if covered.sum(each => each.span.shared_minutes(wanted)) != wanted.minutes() {
    fail error.conflict(
      "Only time in one week, in which the clock and the schedule disagree, can be settled.",
      code: "nothing_to_settle",
    )
  }

  _ = tx.insert_all(
    access.settlements_for_payroll(payroll),
    covered.map(each => SettlementRow {
      worker_id: id,
      starts_at: calendar.moment_of(max(each.span.start, wanted.start)),
      ends_at: calendar.moment_of(min(each.span.end, wanted.end)),
      scheduled_branch_id: each.places.scheduled.branch_id(),
      worked_branch_id: each.places.actual.branch_id(),
      initiator: new.initiator,
      note: new.note,
      settled_by: payroll.id,
    }),
  )
}
