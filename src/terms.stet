// The chain's policy and each worker's wage. Both apply from a day on, so earlier days keep theirs.
import error
import json { Json }
import time { Date, DayNumber }
import server/db { Tx }
import server/http { Staff }
import server/verbs { Verbs }
import ./access { Member, Payroll }
import ./calendar
import ./closing
import ./pay { HourlyCents }
import ./policy { Policy }

pub fn add_routes(edit router: http.Router<Text>) {
  router.query("GET /policy/:day", show_policy)
  router.change("PUT /policy/:day", set_policy)
  router.change("PUT /workers/:id/wage/:day", set_wage)
}

pub fn policy_on(edit tx: Tx, day: DayNumber) -> Policy {
  found = tx.one<json.AsText<Policy>>("""
    select terms from {access.policies()} where from_day <= {Date.from_day_number(day)}
    order by from_day desc limit 1
    """)
  found?.value else policy.standard()
}

fn show_policy(_: Member, edit tx: Tx, day: Date) -> Policy {
  policy_on(edit tx, calendar.checked_date("day", day).day_number())
}

// A change that has been made keeps its price. So once there are schedules, a new policy needs full
// notice itself, by its own measure and by that of the one it replaces.
fn set_policy(admin: Staff<Text>, edit tx: Tx, day: Date, new: Policy) {
  from_day = calendar.checked_date("day", day).day_number()
  needed_days = if access.has_any_change(edit tx) {
    max(max(policy_on(edit tx, from_day).full_notice_days(), new.full_notice_days()), 1)
  } else {
    0
  }

  if from_day - calendar.chain().day_of(Clock.now()) < needed_days {
    fail error.conflict(
      "The policy has to begin at least {needed_days} days from today.",
      code: "too_soon",
    )
  }

  tx.execute("""
    insert into {access.policies_for_admin(admin)} (from_day, terms) values ({day}, {json.AsText(new)})
    on conflict (from_day) do update set terms = excluded.terms
    """)
}

data NewWage is Json { hourly_cents: HourlyCents }

fn set_wage(payroll: Payroll, edit tx: Tx, id: Int, day: Date, new: NewWage) {
  access.check_is_crew(edit tx, id)
  from_day = calendar.checked_date("day", day)
  closing.check_open(edit tx, from_day, none)
  tx.execute("""
    insert into {access.wages_for_payroll(payroll)} (worker_id, from_day, hourly_cents)
    values ({id}, {from_day}, {new.hourly_cents})
    on conflict (worker_id, from_day) do update set hourly_cents = excluded.hourly_cents
    """)
}
