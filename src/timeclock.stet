// Crew clock in and out at any branch. The schedule isn't consulted, so no work is turned away.
import error
import json { Json }
import sql { Row }
import server/db { Tx }
import server/http { Created }
import server/row
import server/verbs { Verbs }
import ./access { Crew }
import ./branches
import ./calendar
import ./span { Minute, Slot, Span }

pub fn add_routes(edit router: http.Router<Text>) {
  router.change("POST /clock/in", clock_in)
  router.change("POST /clock/out", clock_out)
}

// Time on the clock. It has no end while the worker is clocked in.
pub data Stretch { id: Int, worker_id: Int, branch_id: Int, starts_at: Moment, ends_at: Moment? }
pub Stretch is Json
pub Stretch is Row

// What has been worked so far.
pub fn Stretch.slot(self, now: Minute) -> Slot {
  start = calendar.minute_of(@starts_at)
  end = @ends_at.map(moment => calendar.minute_of(moment)) else max(start, now)
  Slot { branch_id: @branch_id, span: Span { start, end } }
}

data ClockIn is Json { branch_id: Int }

// A minute that's partly worked is paid, so a stretch is rounded outward. If the last stretch has
// this minute already, the new one begins where that ends.
fn clock_in(worker: Crew, edit tx: Tx, punch: ClockIn) -> Created<Stretch> {
  branches.check_exists(edit tx, punch.branch_id)
  stretches = access.own_stretches(worker)

  var starts_at = calendar.moment_of(calendar.minute_of(Clock.now()))
  last = tx.one<Stretch>("select * from {stretches} order by ends_at desc nulls first limit 1")
  if last is some(stretch) {
    ends_at = stretch.ends_at else fail error.conflict("Clock out first.", code: "clocked_in")
    starts_at = max(starts_at, ends_at)
  }

  Created(row.required(tx.execute_one<Stretch>("""
    insert into {stretches} (worker_id, branch_id, starts_at)
    values ({worker.id}, {punch.branch_id}, {starts_at}) returning *
    """)))
}

fn clock_out(worker: Crew, edit tx: Tx) -> Stretch {
  ends_at = calendar.moment_of(Clock.now().ms().ceil_div(60_000))
  ended = tx.execute_one<Stretch>("""
    update {access.own_stretches(worker)} set ends_at = greatest(starts_at, {ends_at})
    where ends_at is null returning *
    """)
  ended else fail error.conflict("Clock in first.", code: "clocked_out")
}
