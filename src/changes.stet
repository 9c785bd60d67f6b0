// The record of changes to shifts, and a worker's acceptance of one.
import error
import json { Json }
import sql { Row }
import server/db { Page, Tx }
import server/http
import server/owned
import server/verbs { Verbs }
import ./access { Crew, Member }
import ./hours { Hours, Move, MoveRow }
import ./promise { Initiator }

pub fn add_routes(edit router: http.Router<Text>) {
  router.read("GET /changes", list_changes)
  router.change("POST /changes/:id/accept", accept)
}

pub data ChangeRow {
  id: Int,
  worker_id: Int,
  shift_id: Int,
  initiator: Initiator,
  made_by: Int,
  made_at: Moment,
  accepted_at: Moment?,
  columns: MoveRow,
}

pub ChangeRow is Row

data ChangeView is Json {
  id: Int,
  worker_id: Int,
  shift_id: Int,
  initiator: Initiator,
  made_by: Int,
  made_at: Moment,
  accepted_at: Moment?,
  before: Hours?,
  after: Hours?,
}

fn ChangeRow.view(self) -> ChangeView {
  ChangeRow { id, worker_id, shift_id, initiator, made_by, made_at, accepted_at, columns } = self
  Move { before, after } = columns.move()
  ChangeView { id, worker_id, shift_id, initiator, made_by, made_at, accepted_at, before, after }
}

data Filter is http.Query { worker_id: Int? = none }

fn list_changes(member: Member, filter: Filter, paging: owned.Wanted<500>) -> Page<ChangeView> {
  var rows = access.changes_seen_by(member)
  if filter.worker_id is some(id) { rows = rows.where("worker_id = {id}") }
  page = db.page<ChangeRow>(rows, "id desc", paging.page())
  Page { items: page.items.map(change => change.view()), next: page.next }
}

fn accept(worker: Crew, edit tx: Tx, id: Int) {
  changes = access.own_changes(worker)
  change = error.found(tx.find<ChangeRow>(changes, id))
  if change.accepted_at is not none { return }
  if change.initiator == :worker {
    fail error.conflict("Only a manager's change can be accepted.", code: "own_change")
  }

  // Otherwise a worker could accept hours that were already withdrawn, and be paid for losing them.
  later = tx.one<Int>("""
    select id from {changes}
    where shift_id = {change.shift_id} and id > {id} and initiator = {Initiator.manager} limit 1
    """)
  if later is not none {
    fail error.conflict("The shift has changed again.", code: "superseded")
  }

  tx.must_change("update {changes} set accepted_at = {Clock.now()} where id = {id}")
}
