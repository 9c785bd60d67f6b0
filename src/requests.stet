// A worker asks for a change, and a manager approves or declines it as it stands. A trade is a
// request that another worker, its partner, approves. There's no other way for a change to count as
// a worker's.
import error
import json { Json }
import sql { Row }
import server/db { Page, Tx }
import server/http { Created }
import server/owned
import server/row
import server/verbs { Verbs }
import ./access { Crew, Member }
import ./branches
import ./hours { Hours, Move, MoveRow }
import ./rations
import ./schedule { Shift }

pub fn add_routes(edit router: http.Router<Text>) {
  router.read("GET /requests", list_requests)
  router.change("POST /requests", add_request)
  router.change("POST /trades", offer_trade)
  router.change("POST /requests/:id/approve", approve)
  router.change("POST /requests/:id/decline", decline)
  router.change("POST /requests/:id/withdraw", withdraw)
}

type Status = pending | approved | declined | withdrawn
Status is Json
Status is Row

data Request is Row {
  id: Int,
  worker_id: Int,
  shift_id: Int?,
  partner_id: Int?,
  partner_shift_id: Int?,
  status: Status,
  columns: MoveRow,
}

data RequestView is Json {
  id: Int,
  worker_id: Int,
  shift_id: Int?,
  partner_id: Int?,
  status: Status,
  before: Hours?,
  after: Hours?,
}

fn Request.view(self) -> RequestView {
  Request { id, worker_id, shift_id, partner_id, status, columns, .. } = self
  Move { before, after } = columns.move()
  RequestView { id, worker_id, shift_id, partner_id, status, before, after }
}

data Filter is http.Query { status: Status? = none }

fn list_requests(member: Member, filter: Filter, paging: owned.Wanted<500>) -> Page<RequestView> {
  var rows = access.requests_of(member).read_only()
  if filter.status is some(status) { rows = rows.where("status = {status}") }
  page = db.page<Request>(rows, "id desc", paging.page())
  Page { items: page.items.map(request => request.view()), next: page.next }
}

data Added is Json { id: Int }

fn shift_of(edit tx: Tx, worker_id: Int, id: Int) -> Shift {
  shift = error.found(schedule.find(edit tx, id))
  if shift.worker_id != worker_id { fail error.not_found() }
  shift
}

fn save(
  edit tx: Tx,
  worker: Crew,
  shift: Shift?,
  after: Hours?,
  partner_id: Int? = none,
  partner_shift_id: Int? = none,
) -> Created<Added> {
  schedule.check_move(edit tx, worker.id, shift, after)
  rations.spend(edit tx, worker.id)
  columns = Move { before: shift.map(each => each.hours()), after }.row()
  id = row.required(tx.execute_one<Int>("""
    insert into {access.own_requests(worker)} (
      worker_id, shift_id, partner_id, partner_shift_id,
      old_branch_id, old_starts_at, old_ends_at,
      new_branch_id, new_starts_at, new_ends_at)
    values (
      {worker.id}, {shift?.id}, {partner_id}, {partner_shift_id},
      {columns.old_branch_id}, {columns.old_starts_at}, {columns.old_ends_at},
      {columns.new_branch_id}, {columns.new_starts_at}, {columns.new_ends_at})
    returning id
    """))
  Created(Added { id })
}

// With no hours it asks to drop the shift, and with no shift it asks for an extra one.
data NewRequest is Json { shift_id: Int?, hours: Hours? }

fn add_request(worker: Crew, edit tx: Tx, new: NewRequest) -> Created<Added> {
  if new.shift_id is none and new.hours is none {
    fail error.bad_request("Send a shift_id, hours or both.")
  }

  if new.hours is some(hours) { branches.check_exists(edit tx, hours.branch_id) }
  shift: Shift? = if new.shift_id is some(id) { shift_of(edit tx, worker.id, id) } else { none }
  save(edit tx, worker, shift, new.hours)
}

// With no `partner_shift_id`, the shift is given away for nothing in return.
data NewTrade is Json { shift_id: Int, partner_id: Int, partner_shift_id: Int? }

fn offer_trade(worker: Crew, edit tx: Tx, new: NewTrade) -> Created<Added> {
  if new.partner_id == worker.id { fail error.bad_request("A trade is with someone else.") }
  access.check_is_crew(edit tx, new.partner_id)

  given = shift_of(edit tx, worker.id, new.shift_id)
  taken: Shift? = if new.partner_shift_id is some(id) {
    shift_of(edit tx, new.partner_id, id)
  } else {
    none
  }

  schedule.check_move(edit tx, new.partner_id, taken, given.hours())
  save(
    edit tx,
    worker,
    given,
    taken.map(each => each.hours()),
    new.partner_id,
    new.partner_shift_id,
  )
}

// Ends a pending request, and returns it. The caller has yet to check that the member may do so.
fn end_request(edit tx: Tx, member: Member, id: Int, status: Status) -> Request {
  requests = access.requests_of(member)
  request = error.found(tx.find<Request>(requests, id))
  if request.status != :pending {
    fail error.conflict("It's already {request.status}.", code: "not_pending")
  }

  tx.must_change("update {requests} set status = {status} where id = {id}")
  request
}

// The shift that a request is about. It has to be as the worker saw it, since a manager could
// otherwise pass off a later change as part of the request.
fn unchanged_shift(edit tx: Tx, id: Int?, hours: Hours?) -> Shift? {
  shift = schedule.find(edit tx, try id)
  if shift.map(each => each.hours()) != hours {
    fail error.conflict("The shift has changed since it was asked for.", code: "out_of_date")
  }

  shift
}

fn approve(member: Member, edit tx: Tx, id: Int) {
  request = end_request(edit tx, member, id, :approved)
  move = request.columns.move()
  if request.partner_id is some(partner_id) {
    if partner_id != member.id { fail error.forbidden() }
    theirs = unchanged_shift(edit tx, request.partner_shift_id, move.after)
    schedule.grant(edit tx, member, id, partner_id, theirs, move.before)
  } else {
    access.check_runs(edit tx, member.id, move.branch_ids())
  }

  shift = unchanged_shift(edit tx, request.shift_id, move.before)
  schedule.grant(edit tx, member, id, request.worker_id, shift, move.after)
  if request.partner_id is some(partner_id) { rations.spend(edit tx, partner_id) }
}

fn decline(member: Member, edit tx: Tx, id: Int) {
  request = end_request(edit tx, member, id, :declined)
  if request.worker_id == member.id { fail error.forbidden() }
}

fn withdraw(member: Member, edit tx: Tx, id: Int) {
  request = end_request(edit tx, member, id, :withdrawn)
  if request.worker_id != member.id { fail error.forbidden() }
}
