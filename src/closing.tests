import keys { KeyChecks }
import tasks
import server/scenarios { kill, start }
import ./scene {
  Chain, close_week, earned, fake_keys, go_to, is_refused, publish, rule_on, statement, with_chain,
  work,
}

with scenarios
with Keys, KeyChecks = fake_keys()

// Ann is posted from 9 to 5 on the 22nd, and leaves at 3. It's now the week after.
fn leave_early(chain: Chain) {
  _ = publish(chain.max, chain.north, chain.ann, "22 09:00", "22 17:00")
  work([chain.ann], chain.north, "22 09:00", "22 15:00")
  go_to("29 09:00")
}

fn settle_on(chain: Chain, initiator: Str) -> Int {
  rule_on(chain.pat, chain.ann, "22 15:00", "22 17:00", initiator).status()
}

test "payroll closes a week once it's over and explained" {
  with_chain(chain => {
    go_to("08 00:59")
    expect close_week(chain.pat, "01").text_at("code") == "not_over"

    leave_early(chain)
    expect close_week(chain.pat, "22").text_at("code") == "unexplained"
    expect settle_on(chain, "manager") == 204
    expect close_week(chain.max, "22").status() == 403
    expect close_week(chain.pat, "22").int_at("payslips") == 1

    expect chain.ann.client.get("/payslips?monday=2027-03-22").json_at("items.0.due")
      == `{"worked_minutes":360,"wage_cents":7200,"premium_cents":2400}`
    expect chain.bo.client.get("/payslips").int_at("items.size") == 0
    expect chain.max.client.get("/payslips").status() == 403
    expect scene.admin().get("/payslips").status() == 403
  })
}

test "six minutes off the schedule hold up both weeks, though each has only three" {
  with_chain(chain => {
    _ = publish(chain.max, chain.north, chain.ann, "07 16:00", "07 23:57")
    work([chain.ann], chain.north, "07 16:00", "08 00:03")
    go_to("16 09:00")
    for monday in ["01", "08"] {
      expect close_week(chain.pat, monday).text_at("code") == "unexplained"
    }
  })
}

test "a week isn't closed while a long grace still hides an absence" {
  with_chain(chain => {
    lenient = `{"tiers":[],"grace_minutes":120,"break_minutes":0}`
    expect scene.admin().put("/policy/2027-03-01", lenient).status() == 204
    _ = publish(chain.max, chain.north, chain.ann, "21 23:00", "22 07:00")

    // Ann never comes, but she isn't yet two hours late.
    go_to("22 01:00")
    expect close_week(chain.pat, "15").status() == 409
    go_to("22 02:00")
    expect close_week(chain.pat, "15").text_at("code") == "unexplained"
  })
}

test "a closed week stays as it is, and reopening it pays only the difference" {
  with_chain(chain => {
    leave_early(chain)
    _ = settle_on(chain, "worker")
    _ = close_week(chain.pat, "22")

    wage = `{"hourly_cents":1500}`
    expect settle_on(chain, "manager") == 409
    for day in ["2027-03-01", "2027-03-28"] {
      expect chain.pat.client.put("/workers/{chain.ann.id}/wage/{day}", wage).text_at("code")
        == "week_closed"
    }

    expect chain.pat.client.put("/workers/{chain.ann.id}/wage/2027-03-29", wage).status() == 204
    expect is_refused("update payslip set wage_cents = 0") and is_refused("delete from payslip")

    expect chain.max.client.post("/weeks/2027-03-22/reopen", "").status() == 403
    expect chain.pat.client.post("/weeks/2027-03-22/reopen", "").status() == 204
    expect chain.pat.client.get("/weeks").json_at("items")
      == `[{"monday":"2027-03-22","is_closed":false}]`
    expect settle_on(chain, "manager") == 204
    _ = close_week(chain.pat, "22")

    expect chain.pat.client.get("/payslips").json_at("items.1.due")
      == `{"worked_minutes":0,"wage_cents":0,"premium_cents":2400}`
    expect statement(chain.ann, "22").json_at("paid")
      == statement(chain.ann, "22").json_at("earned")
  })
}

test "a payslip with too low a premium stays, and reopening its week pays the rest" {
  with_chain(chain => {
    go_to("09 09:00")
    withdrawn = publish(chain.max, chain.north, chain.ann, "22 00:00", "23 00:00")
    _ = chain.max.client.delete("/shifts/{withdrawn}")
    go_to("22 08:00")
    _ = publish(chain.max, chain.north, chain.ann, "22 17:00", "22 21:00")
    work([chain.ann], chain.north, "22 17:00", "22 21:00")
    go_to("29 09:00")

    // The week was closed with the call-in paid at 10%, which no route would do.
    expect not is_refused("insert into week values ('2027-03-22', true)")
    expect not is_refused("""
      insert into payslip (monday, worker_id, worked_minutes, wage_cents, premium_cents, issued_by)
      values ('2027-03-22', {chain.ann.id}, 240, 4800, 480, {chain.pat.id})
      """)
    issued = chain.ann.client.get("/payslips").json_at("items.0")
    expect statement(chain.ann, "22").int_at("paid.premium_cents") == 480
    expect earned(chain.ann, "22").premium_cents == 2400

    _ = chain.pat.client.post("/weeks/2027-03-22/reopen", "")
    expect close_week(chain.pat, "22").int_at("payslips") == 1
    payslips = chain.ann.client.get("/payslips")
    expect payslips.json_at("items.0") == issued
    expect payslips.json_at("items.1.due")
      == `{"worked_minutes":0,"wage_cents":0,"premium_cents":1920}`
  })
}

test "when two closings and a settlement race, the week is paid once, as it ends up" {
  with_chain(chain => {
    leave_early(chain)
    _ = settle_on(chain, "worker")
    statuses = tasks.map_index(3, i => {
      if i == 1 { settle_on(chain, "manager") } else { close_week(chain.pat, "22").status() }
    })

    expect [statuses[0], statuses[2]].sorted() == [200, 409]

    payslips = chain.pat.client.get("/payslips")
    expect payslips.int_at("items.size") == 1
    expect payslips.int_at("items.0.due.premium_cents") == if statuses[1] == 204 { 2400 } else { 0 }
    expect payslips.json_at("items.0.due") == json.encode(earned(chain.ann, "22"))
  })
}

test "a closing whose reply is lost isn't paid twice" {
  set_time_limit(120s)
  with_chain(chain => {
    leave_early(chain)
    _ = settle_on(chain, "worker")
    _ = simulate(only: [:lost_reply], () => close_week(chain.pat, "22"))
    kill()
    start([])
    _ = close_week(chain.pat, "22")
    expect chain.pat.client.get("/payslips").int_at("items.size") == 1
  })
}

test "reopening a week opens no other, and closing it again fixes it again" {
  with_chain(chain => {
    leave_early(chain)
    _ = settle_on(chain, "manager")
    for monday in ["15", "22"] { expect close_week(chain.pat, monday).status() == 200 }

    expect chain.pat.client.post("/weeks/2027-03-22/reopen", "").status() == 204
    expect chain.pat.client.get("/weeks").json_at("items")
      == `[{"monday":"2027-03-22","is_closed":false},{"monday":"2027-03-15","is_closed":true}]`
    expect settle_on(chain, "worker") == 204
    expect close_week(chain.pat, "22").int_at("payslips") == 1
    expect chain.ann.client.get("/payslips").int_at("items.1.due.premium_cents") == -2400
    expect settle_on(chain, "manager") == 409
  })
}

test "when a closing races a rise, the payslip has it only if it was allowed" {
  with_chain(chain => {
    leave_early(chain)
    _ = settle_on(chain, "worker")
    (rise, closer) = ("/workers/{chain.ann.id}/wage/2027-03-22", each(0, 1))
    statuses = tasks.map_index(2, i => {
      if i == closer { return close_week(chain.pat, "22").status() }
      chain.pat.client.put(rise, `{"hourly_cents":1500}`).status()
    })

    paid = chain.ann.client.get("/payslips").int_at("items.0.due.wage_cents")
    expect statuses[closer] == 200
    expect [(204, 9000), (409, 7200)].has((statuses[1 - closer], paid))
    expect earned(chain.ann, "22").wage_cents == paid
  })
}
