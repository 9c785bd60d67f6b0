// The database's own rules about closed weeks, tried with statements that no route would send.
import keys { KeyChecks }
import sql
import server/scenarios { move_clock }
import ./scene {
  Chain, add_person, admin, close_week, earned, fake_keys, go_to, is_refused, punch_in, rule_on,
  say, with_chain, with_chain_in, work,
}

with scenarios
with Keys, KeyChecks = fake_keys()

// Ann has a stretch, an explanation, a settlement, a wage and a policy in the week of the 8th,
// which is closed. She has another of each in the week after.
fn with_closed_week(scene: fn(Chain)) {
  with_chain(chain => {
    for day in ["09", "16"] {
      policy = chain.pat.client.get("/policy/2027-03-01").body
      expect admin().put("/policy/2027-03-{day}", policy).status() == 204
      wage = "/workers/{chain.ann.id}/wage/2027-03-{day}"
      expect chain.pat.client.put(wage, `{"hourly_cents":1500}`).status() == 204
      work([chain.ann], chain.north, "{day} 09:00", "{day} 17:00")
      expect say(chain.ann, chain.ann, "{day} 09:00", "{day} 17:00", "clock").status() == 204
      expect rule_on(chain.pat, chain.ann, "{day} 09:00", "{day} 17:00", "manager").status() == 204
    }

    go_to("18 09:00")
    expect close_week(chain.pat, "08").status() == 200
    scene(chain)
  })
}

// Each would alter the closed week. Row 1 is in it, and row 2 is in the week after.
fn alterations(chain: Chain) -> List<Sql> {
  [
    """
      insert into stretch (worker_id, branch_id, starts_at, ends_at)
      values ({chain.bo.id}, {chain.north}, '2027-03-10 09:00Z', '2027-03-10 10:00Z')
      """,
    """
      insert into stretch (worker_id, branch_id, starts_at)
      values ({chain.bo.id}, {chain.north}, '2027-03-07 09:00Z')
      """,
    "update stretch set ends_at = ends_at - interval '1 minute' where id = 1",
    "update stretch set ends_at = ends_at + interval '1 minute' where id = 1",
    "update stretch set branch_id = {chain.south} where id = 1",
    "update stretch set worker_id = {chain.bo.id} where id = 1",
    "update stretch set starts_at = '2027-03-15 09:00Z', ends_at = '2027-03-15 10:00Z' where id = 1",
    "update stretch set starts_at = '2027-03-14 23:59Z' where id = 2",
    "delete from stretch where id = 1",
    """
      insert into settlement (worker_id, starts_at, ends_at, initiator, note, settled_by)
      values ({chain.ann.id}, '2027-03-09 09:00Z', '2027-03-09 10:00Z', 'worker', '', {chain.pat.id})
      """,
    "update settlement set initiator = 'worker' where id = 1",
    "update settlement set ends_at = ends_at - interval '1 minute' where id = 1",
    "update settlement set starts_at = '2027-03-14 23:59Z' where id = 2",
    "delete from settlement where id = 1",
    """
      insert into explanation (worker_id, starts_at, ends_at, answer, note, made_by, made_at)
      values ({chain.ann.id}, '2027-03-09 09:00Z', '2027-03-09 10:00Z', 'worker', '', {chain.max.id}, now())
      """,
    "insert into explanation_part values (1, '2027-03-09 10:00Z', '2027-03-09 11:00Z')",
    "insert into wage values ({chain.ann.id}, '2027-03-14', 1)",
    "insert into wage values ({chain.bo.id}, '2027-02-01', 1)",
    "update wage set hourly_cents = 1 where from_day = '0001-01-01'",
    "update wage set from_day = '2027-03-15' where from_day = '2027-03-09'",
    "update wage set from_day = '2027-03-13' where from_day = '2027-03-16'",
    "delete from wage where from_day = '2027-03-09'",
    "insert into policy select '2027-03-14', terms from policy limit 1",
    "update policy set from_day = '2027-03-15' where from_day = '2027-03-09'",
    "delete from policy where from_day = '2027-03-09'",
  ]
}

test "the database keeps a closed week's clock, settlements, explanations, wages and policy fixed" {
  with_closed_week(chain => {
    for statement in alterations(chain) { expect is_refused(statement) }
    expect is_refused("update chain set time_zone = 'Asia/Tokyo'")
    expect is_refused("delete from chain")
  })
}

test "the database allows each of those alterations once the week is reopened" {
  set_time_limit(120s)
  with_closed_week(chain => {
    expect chain.pat.client.post("/weeks/2027-03-08/reopen", "").status() == 204
    expect not is_refused(alterations(chain)[each(0..alterations(chain).size)])
  })
}

test "the database never lets an explanation be altered or removed, even in an open week" {
  with_closed_week(_ => {
    expect is_refused("update explanation set note = 'unsaid' where id = 2")
    expect is_refused(
      "update explanation_part set worked_branch_id = null where explanation_id = 2"
    )
    expect is_refused("delete from explanation_part where explanation_id = 2")

    // This one has no part, whose key would keep it anyway.
    expect not is_refused("""
      insert into explanation (id, worker_id, starts_at, ends_at, answer, note, made_by, made_at)
      select 3, worker_id, starts_at, ends_at, answer, note, made_by, made_at from explanation where id = 2
      """)
    expect is_refused("delete from explanation where id = 3")
  })
}

test "closing a week leaves the others open, and the chain can still hire" {
  with_closed_week(chain => {
    expect not is_refused("update stretch set starts_at = '2027-03-15 00:00Z' where id = 2")
    expect not is_refused("delete from settlement where id = 2")
    expect not is_refused("update wage set from_day = '2027-03-15' where from_day = '2027-03-16'")
    expect not is_refused("delete from policy where from_day = '2027-03-16'")
    expect earned(add_person("cy", "crew"), "08").wage_cents == 0
  })
}

test "someone who was clocked in when their week was closed can clock out" {
  with_chain(chain => {
    go_to("07 22:00")
    _ = punch_in(chain.ann, chain.north)
    go_to("08 01:00")
    expect rule_on(chain.pat, chain.ann, "07 22:00", "08 00:00", "worker").status() == 204
    expect close_week(chain.pat, "01").int_at("payslips") == 1

    expect is_refused("update stretch set ends_at = '2027-03-07 23:59Z'")
    expect chain.ann.client.post("/clock/out", "").status() == 200
    expect earned(chain.ann, "01").worked_minutes == 120
  })
}

fn is_minute_refused(chain: Chain, start: Moment) -> Bool {
  is_refused("""
    insert into stretch (worker_id, branch_id, starts_at, ends_at)
    values ({chain.ann.id}, {chain.north}, {start}, {start + 1m})
    """)
}

test "the database's week ends at the chain's midnights, even as its clocks change" {
  (zone, monday, first, last) =
    each(("America/New_York", "08", "08 05:00", "15 03:59"), ("CET", "22", "21 23:00", "28 21:59"))
  with_chain_in(zone, chain => {
    go_to("30 09:00")
    expect close_week(chain.pat, monday).status() == 200
    (start, end) = (scene.moment(first), scene.moment(last))
    expect [start - 1m, start, end, end + 1m].map(minute => is_minute_refused(chain, minute))
      == [false, true, true, false]
  })
}

test "the database refuses to close a week that isn't over" {
  with_chain(_ => {
    go_to("08 00:29")
    expect not is_refused("insert into week values ('2027-03-01', false)")
    expect is_refused("update week set is_closed = true")
    expect is_refused("insert into week values ('2027-03-08', true)")
    expect is_refused("update week set is_closed = true, ends_at = '2027-03-07 21:59Z'")
    go_to("08 00:30")
    expect not is_refused("update week set is_closed = true")
  })
}

// Postgres has its own copy of the zone's rules, which may be older or newer than the server's.
fn shift_its_midnights(hours: Int) {
  expect not is_refused("create table zone_error (hours bigint)")
  expect not is_refused("insert into zone_error values ({hours})")
  expect not is_refused("""
    create or replace function chain_midnight(day date) returns timestamptz language sql stable
      return (select (day + hours * interval '1 hour') at time zone 'UTC' from zone_error)
    """)
}

test "Monday's first hour can be settled, though Postgres takes it for Sunday's last" {
  with_chain(chain => {
    shift_its_midnights(1)
    work([chain.ann], chain.north, "08 00:00", "08 01:00")
    go_to("16 09:00")
    expect close_week(chain.pat, "01").status() == 200
    expect rule_on(chain.pat, chain.ann, "08 00:00", "08 01:00", "worker").status() == 204
    expect close_week(chain.pat, "08").int_at("payslips") == 1
  })
}

test "a closed week is just the server's, wherever Postgres puts midnight" {
  with_chain(chain => {
    shift_its_midnights(each(-2, -1, 1, 2))
    go_to("15 02:30")
    expect close_week(chain.pat, "08").status() == 200

    wage = "/workers/{chain.ann.id}/wage/2027-03-15"
    expect chain.pat.client.put(wage, `{"hourly_cents":1500}`).status() == 204
    policy = chain.pat.client.get("/policy/2027-03-15").body
    expect admin().put("/policy/2027-03-15", policy).status() == 204

    go_to("16 09:00")
    expect is_refused("update wage set from_day = '2027-03-14' where from_day = '2027-03-15'")
    expect is_refused("update policy set from_day = '2027-03-14'")
    minutes = ["07 23:59", "08 00:00", "14 23:59", "15 00:00"].map(when => scene.moment(when))
    expect minutes.map(minute => is_minute_refused(chain, minute)) == [false, true, true, false]
  })
}

test "a closed week gains no explanation, up to its last minute, wherever Postgres puts midnight" {
  with_chain(chain => {
    shift_its_midnights(each(-2, 0, 2))
    go_to("15 02:30")
    expect close_week(chain.pat, "08").status() == 200

    go_to("16 09:00")
    refusals = ["14 23:59", "15 00:00", "16 08:00"].map(when => {
      start = scene.moment(when)
      is_refused("""
        insert into explanation (worker_id, starts_at, ends_at, answer, note, made_by, made_at)
        values ({chain.ann.id}, {start}, {start + 1m}, 'clock', '', {chain.ann.id}, now())
        """)
    })

    expect refusals == [true, false, false]
  })
}

test "an early end doesn't let a write close a week before it's over" {
  with_chain(_ => {
    go_to("07 23:00")
    expect is_refused("""
      insert into week (monday, is_closed, ends_at) values ('2027-03-01', true, '2027-03-07 22:00Z')
      """)
  })
}

test "closing waits for Postgres, where that has the week end later" {
  with_chain(chain => {
    shift_its_midnights(1)
    go_to("08 01:29")
    expect close_week(chain.pat, "01").status() == 409
    go_to("08 01:30")
    expect close_week(chain.pat, "01").status() == 200
  })
}

// Both sides of each half hour, in minutes from the server's end of the week of the 1st.
fn around_the_end(look: fn(Int)) {
  for mark in -120..=180 by 30 {
    for minute in [mark - 1, mark] {
      move_clock(scene.moment("08 00:00") + 1m * minute - Clock.now())
      look(minute)
    }
  }
}

test "a write closes a week only half an hour after both its own end and Postgres's" {
  set_time_limit(120s)
  with_chain(_ => {
    hours = each(-2..=2)
    shift_its_midnights(hours)
    around_the_end(minute => {
      for early_hours in -2..=2 {
        end = 60 * (hours - early_hours)
        closing: Sql = """
          insert into week (monday, is_closed, ends_at)
          values ('2027-03-01', true, {scene.moment("08 00:00") + 1m * end})
          on conflict (monday) do update set ends_at = excluded.ends_at
          """
        expect is_refused(closing) == (minute < max(end, 60 * hours) + 30)
      }
    })
  })
}

test "a closing is not_over until the server and Postgres both allow it" {
  with_chain(chain => {
    hours = each(-2..=2)
    shift_its_midnights(hours)
    around_the_end(minute => {
      reply = close_week(chain.pat, "01")
      if minute < max(60, 60 * hours + 30) {
        expect reply.status() == 409 and reply.text_at("code") == "not_over"
      } else {
        expect reply.status() == 200
        _ = chain.pat.client.post("/weeks/2027-03-01/reopen", "")
      }
    })
  })
}
