import keys { KeyChecks }
import server/scenarios { Reply }
import ./scene {
  Person, close_week, earned, fake_keys, go_to, hours_json, publish, punch_in, rule_on, unexplained,
  with_chain, work,
}

with scenarios
with Keys, KeyChecks = fake_keys()

fn send(payroll: Person, worker: Person, remove: [Int], add: [Text]) -> Reply {
  lists = "\"remove\":{json.encode(remove)},\"add\":[{add.join(",")}]"
  payroll.client.post("/workers/{worker.id}/corrections", "\{{lists},\"note\":\"forgot\"}")
}

test "a forgotten clock-out is mended, and the worker sees what was there" {
  with_chain(chain => {
    _ = publish(chain.max, chain.north, chain.ann, "22 09:00", "22 17:00")
    go_to("22 09:00")
    open = punch_in(chain.ann, chain.north).int_at("id")
    go_to("23 08:00")
    expect unexplained(chain, "22").int_at("items.size") == 2

    day = hours_json(chain.north, "22 09:00", "22 17:00")
    expect send(chain.max, chain.ann, [open], [day]).status() == 403
    expect send(chain.pat, chain.bo, [open], [day]).status() == 404
    expect send(chain.pat, chain.ann, [], [day]).text_at("code") == "overlap"
    too_late = hours_json(chain.north, "23 07:00", "23 09:00")
    expect send(chain.pat, chain.ann, [open], [day, too_late]).text_at("code") == "in_the_future"
    expect send(chain.pat, chain.ann, [open], [day]).status() == 204

    expect unexplained(chain, "22").int_at("items.size") == 0
    expect earned(chain.ann, "22").worked_minutes == 480
    expect punch_in(chain.ann, chain.north).status() == 201

    path = "/workers/{chain.ann.id}/corrections"
    expect chain.ann.client.get(path).int_at("items.0.edits.removed.0.id") == open
    expect chain.bo.client.get(path).status() == 403
  })
}

test "work that comes to light after closing is still paid" {
  with_chain(chain => {
    _ = publish(chain.max, chain.north, chain.ann, "08 00:00", "08 00:02")
    work([chain.ann], chain.north, "07 23:57", "08 00:02")
    go_to("09 09:00")
    expect close_week(chain.pat, "01").int_at("payslips") == 1

    missed = hours_json(chain.north, "03 09:00", "03 11:00")
    expect send(chain.pat, chain.ann, [], [missed]).text_at("code") == "week_closed"
    expect send(chain.pat, chain.ann, [1], []).text_at("code") == "week_closed"

    _ = chain.pat.client.post("/weeks/2027-03-01/reopen", "")
    expect send(chain.pat, chain.ann, [], [missed]).status() == 204
    _ = rule_on(chain.pat, chain.ann, "03 09:00", "03 11:00", "worker")
    _ = close_week(chain.pat, "01")
    expect chain.ann.client.get("/payslips").json_at("items.1.due")
      == `{"worked_minutes":120,"wage_cents":2400,"premium_cents":0}`
  })
}

test "a stretch may end where a closed week begins, but not reach into it" {
  with_chain(chain => {
    go_to("16 09:00")
    expect close_week(chain.pat, "08").status() == 200
    expect send(chain.pat, chain.ann, [], [hours_json(chain.north, "07 22:00", "08 00:01")])
        .text_at("code")
      == "week_closed"
    expect send(chain.pat, chain.ann, [], [hours_json(chain.north, "07 22:00", "08 00:00")])
        .status()
      == 204
    expect chain.bo.client.get("/workers/{chain.bo.id}/corrections").int_at("items.size") == 0
  })
}

test "a correction on Monday can't turn a closed Sunday's break into an absence" {
  with_chain(chain => {
    _ = publish(chain.max, chain.north, chain.ann, "21 20:00", "22 04:00")
    work([chain.ann], chain.north, "21 20:00", "21 23:30")
    work([chain.ann], chain.north, "22 00:05", "22 04:00")
    expect close_week(chain.pat, "15").status() == 200

    expect send(chain.pat, chain.ann, [2], []).status() == 409
    shorter = hours_json(chain.north, "22 00:05", "22 03:00")
    expect send(chain.pat, chain.ann, [2], [shorter]).status() == 204

    _ = chain.pat.client.post("/weeks/2027-03-15/reopen", "")
    expect send(chain.pat, chain.ann, [3], []).status() == 204
    expect close_week(chain.pat, "15").text_at("code") == "unexplained"
  })
}

test "what's unexplained in a closed week already holds up only a correction that adds to it" {
  with_chain(chain => {
    _ = publish(chain.max, chain.north, chain.ann, "21 20:00", "22 04:00")
    work([chain.ann], chain.north, "21 23:00", "21 23:30")
    work([chain.ann], chain.north, "22 00:05", "22 04:00")

    // No route would close it now, but it could have been closed under older rules.
    expect not scene.is_refused("insert into week values ('2027-03-15', true)")
    expect send(chain.pat, chain.ann, [2], []).text_at("code") == "week_closed"
    shorter = hours_json(chain.north, "22 00:05", "22 03:00")
    expect send(chain.pat, chain.ann, [2], [shorter]).status() == 204
  })
}

test "a correction can't accept added hours that were missed in a closed week" {
  with_chain(chain => {
    go_to("20 09:00")
    _ = publish(chain.max, chain.north, chain.ann, "21 00:30", "22 00:30")
    go_to("29 09:00")
    expect close_week(chain.pat, "22").status() == 200

    turned_up = hours_json(chain.north, "21 00:30", "21 00:31")
    expect send(chain.pat, chain.ann, [], [turned_up]).text_at("code") == "week_closed"
    _ = chain.pat.client.post("/weeks/2027-03-22/reopen", "")
    expect send(chain.pat, chain.ann, [], [turned_up]).status() == 204
    expect close_week(chain.pat, "22").text_at("code") == "unexplained"
  })
}
