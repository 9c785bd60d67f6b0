// The list of a week's unexplained differences. Payroll has all of them, the crew their own, and a
// manager those of their branches.
import format
import json { Json }
import time { Date }
import server/db { Page, Tx }
import server/http
import server/verbs { Verbs }
import ./access { PayScope, Viewer }
import ./answers { Run, WaitingFor }
import ./calendar
import ./differences { Difference }
import ./explanations { Said }
import ./pay { PaidDifference }
import ./statements { DifferenceView }
import ./timesheets { Timesheet }

pub fn add_routes(edit router: http.Router<Text>) {
  // A week that differs at every minute, with the longest notes, takes about the usual memory.
  router.with(http.Options { ..timesheets.limits(), memory: 512 << 20 }, group => {
    group.query("GET /weeks/:monday/unexplained", list_unexplained)
  })
}

data Item {
  difference: format.Flat<DifferenceView>,
  worker_says: Said?,
  manager_says: Said?,
  waiting_for: WaitingFor,
}

Item is Json { writes_null = true }

// The worker's differences that the viewer may see, cut wherever the answers change.
fn runs_of(sheet: Timesheet, viewer: Viewer) -> List<(PaidDifference, Run)> {
  var found = List<(PaidDifference, Run)>()
  for paid in sheet.reckon().unexplained() {
    Difference { span, places, .. } = paid.difference
    if not viewer.sees(sheet.worker_id, places) { continue }
    for run in answers.runs_in(sheet.history.answered, span, (places.scheduled, places.actual)) {
      difference = Difference { ..paid.difference, span: run.span }
      found.push((PaidDifference { ..paid, difference }, run))
    }
  }

  found
}

fn items_of(
  edit tx: Tx,
  viewer: Viewer,
  scope: PayScope,
  sheet: Timesheet,
  wanted: WaitingFor?,
) -> List<Item> {
  runs = runs_of(sheet, viewer).filter(((_, run)) => wanted is none or run.waiting_for == wanted)
  ids = runs.flat_map(((_, run)) => [run.by_worker, run.by_manager].filter_map(id => id))
  said = explanations.said_in(edit tx, scope, ids)
  runs.map(((paid, run)) => Item {
    difference: format.Flat(statements.view_of(viewer.member, sheet.worker_id, paid)),
    worker_says: run.by_worker.map(id => copy said[id]),
    manager_says: run.by_manager.map(id => copy said[id]),
    waiting_for: run.waiting_for,
  })
}

// A page ends with the batch of workers that brings it to this many differences.
const full_page = 500

// Or sooner, with the worker who brings its notes to this many bytes, as each item repeats them.
const full_notes = 1_000_000

fn Item.note_bytes(self) -> Int {
  (@worker_says?.note.size else 0) + (@manager_says?.note.size else 0)
}

data Filter is http.Query { after: Int = 0, waiting_for: WaitingFor? = none }

fn list_unexplained(viewer: Viewer, edit tx: Tx, monday: Date, filter: Filter) -> Page<Item> {
  week = calendar.chain().week_named(monday)
  var items = List<Item>(), after = filter.after, note_bytes = 0
  while items.size < full_page {
    scope = viewer.crew_after(edit tx, week.span, after)
    sheets = timesheets.load(edit tx, scope, week)
    after = sheets.last()?.worker_id else return Page { items, next: none }
    for sheet in sheets {
      theirs = items_of(edit tx, viewer, scope, sheet, filter.waiting_for)
      note_bytes += theirs.sum(item => item.note_bytes())
      items += theirs
      if note_bytes >= full_notes { return Page { items, next: "{sheet.worker_id}" } }
    }
  }

  Page { items, next: "{after}" }
}
