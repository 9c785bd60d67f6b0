// What short notice costs a branch in a week.
import json { Json }
import time { Date }
import server/db { Tx }
import server/http
import server/verbs { Verbs }
import ./access { BranchReader }
import ./branches
import ./calendar
import ./costs { Total, Totals }
import ./policy { Kind }
import ./timesheets

pub fn add_routes(edit router: http.Router<Text>) {
  router.with(timesheets.limits(), group => {
    group.query("GET /weeks/:monday/branches/:id/premiums", show_premiums)
  })
}

data TotalView {
  kind: Kind,
  premium_percent: Int,
  minutes: Int,
  premium_cents: Int?,  // It's left out for a manager.
}

fn view_of(reader: BranchReader, total: Total) -> TotalView {
  claim (result.premium_cents is not none) == reader.is_payroll()

  TotalView {
    kind: total.kind,
    premium_percent: total.percent,
    minutes: total.minutes,
    premium_cents: if reader.is_payroll() { total.cents() } else { none },
  }
}

data Premiums is Json { rows: List<TotalView> }

fn show_premiums(reader: BranchReader, edit tx: Tx, monday: Date) -> Premiums {
  week = calendar.chain().week_named(monday)
  branches.check_exists(edit tx, reader.branch_id)

  var totals = Totals(), after = 0
  loop {
    sheets = timesheets.load(edit tx, reader.crew_after(edit tx, week.span, after), week)
    after = sheets.last()?.worker_id else break
    for sheet in sheets {
      seen =
        sheet.reckon().differences.filter(paid => reader.sees(sheet.worker_id, paid.difference))
      totals.count(seen, reader.branch_id)
    }
  }

  Premiums { rows: totals.rows.map(total => view_of(reader, total)) }
}
