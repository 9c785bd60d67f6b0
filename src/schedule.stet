// The one way to change a shift. Each change is recorded with who initiated it, since premiums are
// worked out from those records, and never from the shifts as they now are.
import error
import json { Json }
import sql { Row }
import server/db { Tx }
import server/row
import ./access { Manager, Member }
import ./calendar
import ./hours { Hours, Move, MoveRow }
import ./promise { Initiator }
import ./span

pub data Shift { id: Int, worker_id: Int, branch_id: Int, starts_at: Moment, ends_at: Moment }
pub Shift is Json
pub Shift is Row

pub fn Shift.hours(self) -> Hours {
  Hours { branch_id: @branch_id, starts_at: @starts_at, ends_at: @ends_at }
}

pub fn find(edit tx: Tx, id: Int) -> Shift? { tx.find<Shift>(access.posted_shifts(), id) }

fn alters_the_past(move: Move) -> Bool {
  span.differ_before(
    calendar.minute_of(Clock.now()),
    move.before.map(hours => hours.slot()),
    move.after.map(hours => hours.slot()),
  )
}

// Fails if the worker's schedule can't make this move now. `shift` is what it starts from.
pub fn check_move(edit tx: Tx, worker_id: Int, shift: Shift?, after: Hours?) {
  if after is some(hours) { hours.check_times() }

  if alters_the_past(Move { before: shift.map(each => each.hours()), after }) {
    fail error.conflict("Time that has passed can't be rescheduled.", code: "in_the_past")
  }

  hours = after else return
  clash = tx.one<Int>("""
    select id from {access.posted_shifts()}
    where worker_id = {worker_id} and ends_at > {hours.starts_at} and starts_at < {hours.ends_at}
      and id is distinct from {shift?.id}
    limit 1
    """)
  if clash is some(id) {
    fail error.conflict("That overlaps shift {id}.", code: "overlap")
  }
}

data Asked is Row { id: Int, columns: MoveRow }

// Fails if the worker has asked about `shift`, or for some of `after`, and that can still be
// approved. Otherwise a manager could do as they were asked, and it would earn a premium.
fn check_answered(edit tx: Tx, worker_id: Int, shift: Shift?, after: Hours?) {
  earliest = after.map(hours => hours.starts_at - 1m * span.longest_shift)  // for the index
  asked = tx.all<Asked>("""
    select * from {access.unanswered_requests(worker_id)} request
    where (shift_id = {shift?.id}
        or (new_branch_id = {after?.branch_id}
          and new_starts_at > {earliest} and new_starts_at < {after?.ends_at}
          and new_ends_at > {after?.starts_at}))
      and (shift_id is null or exists (
        select 1 from {access.posted_shifts()} shift
        where shift.id = request.shift_id
          and (shift.branch_id, shift.starts_at, shift.ends_at)
            = (request.old_branch_id, request.old_starts_at, request.old_ends_at)))
    order by id
    """)
  request = asked.first_where(each => not alters_the_past(each.columns.move())) else return
  fail error.conflict("Request {request.id} has to be answered first.", code: "request_pending")
}

data Origin is Row { initiator: Initiator, made_by: Int, request_id: Int? = none }

data NewChange is Row {
  worker_id: Int,
  shift_id: Int,
  made_at: Moment,
  origin: Origin,
  move: MoveRow,
}

// Returns the shift's id.
fn apply(edit tx: Tx, origin: Origin, worker_id: Int, shift: Shift?, after: Hours?) -> Int {
  check_move(edit tx, worker_id, shift, after)
  if origin.initiator == :manager { check_answered(edit tx, worker_id, shift, after) }

  shifts = access.shifts_to_change()
  shift_id = match (shift, after) {
    (none, some(hours)) => row.required(tx.execute_one<Int>("""
      insert into {shifts} (worker_id, branch_id, starts_at, ends_at)
      values ({worker_id}, {hours.branch_id}, {hours.starts_at}, {hours.ends_at}) returning id
      """))
    (some(current), some(hours)) => {
      Hours { branch_id, starts_at, ends_at } = hours
      tx.save(shifts, current, Shift { ..current, branch_id, starts_at, ends_at })
      current.id
    }
    (some(current), none) => {
      tx.delete(shifts, current)
      current.id
    }
    (none, none) => panic("a change has a shift, or new hours")
  }

  move = Move { before: shift.map(each => each.hours()), after }
  tx.insert(access.changes_to_record(), NewChange {
    worker_id,
    shift_id,
    made_at: Clock.now(),
    origin,
    move: move.row(),
  })

  shift_id
}

// A manager's own change. Returns the shift's id.
pub fn amend(edit tx: Tx, manager: Manager, worker_id: Int, shift: Shift?, after: Hours?) -> Int {
  access.check_runs(
    edit tx,
    manager.id,
    Move { before: shift.map(each => each.hours()), after }.branch_ids(),
  )
  apply(edit tx, Origin { initiator: :manager, made_by: manager.id }, worker_id, shift, after)
}

// A change that the worker asked for. The database refuses it unless that request is approved.
pub fn grant(
  edit tx: Tx,
  approver: Member,
  request_id: Int,
  worker_id: Int,
  shift: Shift?,
  after: Hours?,
) {
  _ = apply(
    edit tx,
    Origin { initiator: :worker, made_by: approver.id, request_id },
    worker_id,
    shift,
    after,
  )
}
