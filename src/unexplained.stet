// The list of a week's unexplained differences. Payroll has all of them, the crew their own, and a
// manager those of their branches.
import time { Date }
import server/db { Page, Tx }
import server/http
import server/verbs { Verbs }
import ./access { Viewer }
import ./calendar
import ./statements { DifferenceView }
import ./timesheets { Timesheet }

pub fn add_routes(edit router: http.Router<Text>) {
  router.with(timesheets.limits(), group => {
    group.query("GET /weeks/:monday/unexplained", list_unexplained)
  })
}

fn items_of(sheet: Timesheet, viewer: Viewer) -> List<DifferenceView> {
  sheet.reckon()
    .unexplained()
    .filter(paid => viewer.sees(sheet.worker_id, paid.difference.places))
    .map(paid => statements.view_of(viewer.member, sheet.worker_id, paid))
}

// A page ends with the batch of workers that brings it to this many differences.
const full_page = 500

data Paging is http.Query { after: Int = 0 }

fn list_unexplained(
  viewer: Viewer,
  edit tx: Tx,
  monday: Date,
  paging: Paging,
) -> Page<DifferenceView> {
  week = calendar.chain().week_named(monday)
  var items = List<DifferenceView>(), after = paging.after
  while items.size < full_page {
    sheets = timesheets.load(edit tx, viewer.crew_after(edit tx, week.span, after), week)
    after = sheets.last()?.worker_id else return Page { items, next: none }
    for sheet in sheets { items += items_of(sheet, viewer) }
  }

  Page { items, next: "{after}" }
}
