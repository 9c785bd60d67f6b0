// Payroll mends the clock, as when someone forgot to clock in or out. What was there before is
// kept, and the worker can see it.
import error
import json { Json }
import sql { Row }
import time { Date }
import server/db { Page, Tx }
import server/http
import server/owned
import server/verbs { Verbs }
import ./access { Member, Payroll }
import ./branches
import ./calendar
import ./closing
import ./hours { Hours }
import ./settlements { Note }
import ./span { Span }
import ./timeclock { Stretch }
import ./timesheets

pub fn add_routes(edit router: http.Router<Text>) {
  router.query("GET /workers/:id/corrections", list_corrections)
  router.with(timesheets.limits(), group => {
    group.change("POST /workers/:id/corrections", correct)
  })
}

data Edits { removed: List<Stretch>, added: List<Hours> }
Edits is Json { is_saved = true }

data Correction is Json, Row {
  id: Int,
  made_by: Int,
  made_at: Moment,
  note: Text,
  edits: json.AsText<Edits>,
}

fn list_corrections(
  member: Member,
  edit tx: Tx,
  id: Int,
  paging: owned.Wanted<100>,
) -> Page<Correction> {
  tx.page<Correction>(access.pay_of(edit tx, member, id).corrections(), "id desc", paging.page())
}

fn check_weeks_are_open(edit tx: Tx, during: Span) {
  chain = calendar.chain()
  first = chain.day_of(calendar.moment_of(during.start))
  last = chain.day_of(calendar.moment_of(max(during.start, during.end - 1)))
  closing.check_open(edit tx, Date.from_day_number(first), Date.from_day_number(last))
}

fn remove_stretch(edit tx: Tx, payroll: Payroll, worker_id: Int, id: Int) -> Stretch {
  stretch = tx.execute_one<Stretch>("""
    delete from {access.stretches_for_payroll(payroll)}
    where id = {id} and worker_id = {worker_id} returning *
    """)
    else fail error.new(404, "The worker has no stretch {id}.")
  check_weeks_are_open(edit tx, stretch.slot(calendar.minute_of(Clock.now())).span)
  stretch
}

fn add_stretch(edit tx: Tx, payroll: Payroll, worker_id: Int, hours: Hours) {
  Hours { branch_id, starts_at, ends_at } = hours
  check_weeks_are_open(edit tx, calendar.checked_span(starts_at, ends_at))
  branches.check_exists(edit tx, branch_id)
  if ends_at > Clock.now() {
    fail error.conflict("That hasn't been worked yet.", code: "in_the_future")
  }

  _ = tx.execute_one<Int>("""
    insert into {access.stretches_for_payroll(payroll)} (worker_id, branch_id, starts_at, ends_at)
    values ({worker_id}, {branch_id}, {starts_at}, {ends_at}) on conflict do nothing returning id
    """)
    else fail error.conflict("That overlaps another stretch.", code: "overlap")
}

data NewCorrection is Json { remove: List<Int> = [], add: List<Hours> = [], note: Note }

fn correct(payroll: Payroll, edit tx: Tx, id: Int, new: NewCorrection) {
  if new.remove.is_empty() and new.add.is_empty() {
    fail error.bad_request("Send stretches to remove, to add or both.")
  }

  scope = access.pay_for_payroll(edit tx, payroll, id)
  now = calendar.minute_of(Clock.now())
  named = tx.all<Stretch>("select * from {scope.stretches()} where id = any({new.remove})")
  altered = named.map(stretch => stretch.slot(now).span)
    + new.add.map(hours => calendar.checked_span(hours.starts_at, hours.ends_at))

  var removed = List<Stretch>()
  closing.keep_explained(edit tx, scope, altered, same => {
    for stretch_id in new.remove {
      removed.push(remove_stretch(edit same, payroll, id, stretch_id))
    }

    for hours in new.add { add_stretch(edit same, payroll, id, hours) }
  })

  tx.execute("""
    insert into {access.corrections_for_payroll(payroll)} (worker_id, made_by, note, edits)
    values ({id}, {payroll.id}, {new.note}, {json.AsText(Edits { removed, added: new.add })})
    """)
}
