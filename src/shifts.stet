// Managers publish and amend schedules, and everyone can read them.
import error
import json { Json }
import time { Date }
import server/db { Page, Tx }
import server/http { Created }
import server/owned
import server/verbs { Verbs }
import ./access { Manager, Member }
import ./calendar
import ./hours { Hours }
import ./schedule { Shift }

pub fn add_routes(edit router: http.Router<Text>) {
  router.read("GET /weeks/:monday/shifts", list_shifts)
  router.change("POST /branches/:id/shifts", publish_shifts)
  router.change("PUT /shifts/:id", amend_shift)
  router.change("DELETE /shifts/:id", delete_shift)
}

data Filter is http.Query { branch_id: Int? = none, worker_id: Int? = none }

fn list_shifts(_: Member, monday: Date, filter: Filter, paging: owned.Wanted<500>) -> Page<Shift> {
  week = calendar.chain().week_named(monday).span
  var rows = access.posted_shifts().where(
    "starts_at >= {calendar.moment_of(week.start)} and starts_at < {calendar.moment_of(week.end)}"
  )
  if filter.branch_id is some(id) { rows = rows.where("branch_id = {id}") }
  if filter.worker_id is some(id) { rows = rows.where("worker_id = {id}") }
  db.page<Shift>(rows, "starts_at, id", paging.page())
}

data NewShift { worker_id: Int, starts_at: Moment, ends_at: Moment }
data Schedule is Json { shifts: List<NewShift> }
data Published is Json { ids: List<Int> }

fn publish_shifts(manager: Manager, edit tx: Tx, id: Int, new: Schedule) -> Created<Published> {
  var ids = List<Int>()
  for NewShift { worker_id, starts_at, ends_at } in new.shifts {
    access.check_is_crew(edit tx, worker_id)
    ids.push(schedule.amend(edit tx, manager, worker_id, none, Hours {
      branch_id: id,
      starts_at,
      ends_at,
    }))
  }

  Created(Published { ids })
}

fn amend_shift(manager: Manager, edit tx: Tx, id: Int, hours: Hours) {
  shift = error.found(schedule.find(edit tx, id))
  _ = schedule.amend(edit tx, manager, shift.worker_id, shift, hours)
}

fn delete_shift(manager: Manager, edit tx: Tx, id: Int) {
  shift = error.found(schedule.find(edit tx, id))
  _ = schedule.amend(edit tx, manager, shift.worker_id, shift, none)
}
