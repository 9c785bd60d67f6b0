// Each request or trade can add a change, and a week's closing has to go through all of those, and
// every explanation. So a worker gets only so many a day, and can't hold up the chain's pay.
import error
import time { Date }
import server/db { Tx }
import server/row
import ./access
import ./calendar

const daily_limit = 100

// Counts one against the worker's day, or fails with 429. It's only kept if the transaction is.
pub fn spend(edit tx: Tx, worker_id: Int) {
  today = Date.from_day_number(calendar.chain().day_of(Clock.now()))
  used = row.required(tx.execute_one<Int>("""
    insert into {access.rations_of(worker_id)} (worker_id, day, used) values ({worker_id}, {today}, 1)
    on conflict (worker_id, day) do update set used = ration.used + 1 returning used
    """))
  if used > daily_limit {
    fail error.new(
      429,
      "You may make {daily_limit} requests, trades and explanations a day.",
      code: "daily_limit",
    )
  }
}
