import keys { KeyChecks }
import server/access_test { Customer }
import server/scenarios { Reply, anonymous }
import server/two_worlds
import ./scene {
  Chain, add_chain, add_person, admin, ask, close_week, fake_keys, go_to, hours_json, offer,
  publish, rule_on, say, with_server,
}

with scenarios
with Keys, KeyChecks = fake_keys()

fn with_closed_week(scene: fn()) {
  with_server(() => {
    go_to("09 09:00")
    _ = close_week(add_person("payroll", "payroll"), "01")
    scene()
  })
}

// A worker who has a row in every table, with their own branch, manager and partner for trades.
fn set_up_worker(name: Str) -> Customer {
  (worker, partner) = (add_person(name, "crew"), add_person("{name}'s partner", "crew"))
  (manager, payroll) = (add_person("{name}'s manager", "manager"), add_person("payroll", "payroll"))
  branch = admin().post("/branches", json.object().put("name", name).finish()).int_at("id")
  _ = admin().put("/branches/{branch}/managers/{manager.id}", "")

  _ = payroll.client.post("/weeks/2027-03-01/reopen", "")
  missed = ["02", "08"].map(day => hours_json(branch, "{day} 09:00", "{day} 17:00")).join(",")
  _ = payroll.client.post(
    "/workers/{worker.id}/corrections",
    "\{\"add\":[{missed}],\"note\":\"{name} forgot\"}",
  )
  _ = rule_on(payroll, worker, "02 09:00", "02 17:00", "manager")
  expect close_week(payroll, "01").status() == 200

  for person in [worker, manager] {
    body = scene.times("08 09:00", "08 17:00").put("answer", "clock").put("note", "{name} says so")
    expect person.client.post("/workers/{worker.id}/explanations", body.finish()).status() == 204
    _ = person.client.get("/weeks/2027-03-08/unexplained")
  }

  shift = publish(manager, branch, worker, "22 09:00", "22 17:00")
  _ = ask(worker, shift, hours_json(branch, "22 09:00", "22 12:00"))
  _ = offer(worker, shift, partner, none)
  _ = offer(partner, publish(manager, branch, partner, "23 09:00", "23 17:00"), worker, none)
  _ = scene.statement(worker, "01")
  _ = manager.client.get("/weeks/2027-03-22/branches/{branch}/premiums")
  _ = add_person("{name}'s admin", "admin")
  Customer {
    people: [worker.client, partner.client, manager.client],
    staff: [payroll.client, admin()],
    staff_only: [
      "/accounts/:id/token",
      "POST /accounts",
      "POST /branches",
      "/branches/:id/managers/:manager_id",
      "PUT /policy/:day",
      "/workers/:id/wage/:day",
      "/workers/:id/settlements",
      "POST /workers/:id/corrections",
      "/weeks/:monday/close",
      "/weeks/:monday/reopen",
    ],
  }
}

// This finds each route by itself, including any that's added later.
test "each route keeps workers and branches apart" {
  set_time_limit(10m)
  access_test.run(with_closed_week, set_up_worker, [
    // The whole chain sees these.
    :shared("GET /accounts"),
    :shared("GET /branches"),
    :shared("GET /policy/:day"),
    :shared("GET /weeks"),
    :shared("GET /weeks/:monday/shifts"),
    // The crew may work at any branch, and trade with anyone.
    :shared_input("POST /branches/:id/shifts", "worker_id"),
    :shared_input("POST /clock/in", "branch_id"),
    :shared_input("POST /requests", "branch_id"),
    :shared_input("POST /trades", "partner_id"),
  ])
}

// Ann and Bo both left early on the 2nd. Payroll gives Ann this wage and this finding, and then
// closes the week.
fn pay_ann(chain: Chain, hourly_cents: Int, initiator: Str) -> Reply {
  wage = json.object().put("hourly_cents", hourly_cents).finish()
  expect chain.pat.client.put("/workers/{chain.ann.id}/wage/2027-03-01", wage).status() == 204
  expect rule_on(chain.pat, chain.ann, "02 15:00", "02 17:00", initiator).status() == 204
  expect rule_on(chain.pat, chain.bo, "02 15:00", "02 17:00", "worker").status() == 204
  close_week(chain.pat, "01")
}

// This finds each route by itself too, and compares refusals as well as replies.
test "nobody but payroll and Ann can tell what she's paid" {
  set_time_limit(10m)
  two_worlds.run(with_server, worlds => {
    chain = add_chain()
    for worker in [chain.ann, chain.bo] {
      _ = publish(chain.max, chain.north, worker, "02 09:00", "02 17:00")
    }

    scene.work([chain.ann, chain.bo], chain.north, "02 09:00", "02 15:00")
    scene.work([chain.ann], chain.north, "08 09:00", "08 15:00")  // This stays on Max's list.
    go_to("09 09:00")
    _ = worlds.secretly_either(
      owner: chain.ann.client,
      outsiders: [chain.bo.client, chain.max.client, admin(), anonymous()],
      () => pay_ann(chain, 1600, "manager"),
      () => pay_ann(chain, 2000, "worker"),
    )

    // It can't make up these by itself.
    for person in [chain.bo, chain.max] {
      _ = say(person, chain.ann, "08 09:00", "08 10:00", "worker")
    }

    shift = publish(chain.max, chain.north, chain.ann, "10 09:00", "10 17:00")
    expect chain.max.client.delete("/shifts/{shift}").status() == 204
    policy = admin().get("/policy/2027-03-01").body
    expect admin().put("/policy/2027-04-05", policy).status() == 204

    worlds.also_get([
      "/payslips?monday=2027-03-01",
      "/weeks/2027-03-01/unexplained",
      "/weeks/2027-03-08/unexplained",
      "/weeks/2027-03-01/workers/{chain.ann.id}",
      "/weeks/2027-03-01/workers/{chain.bo.id}",
      "/weeks/2027-03-01/branches/{chain.north}/premiums",
    ])
  })
}

test "nobody but payroll, Ann and that branch's managers can tell what she said" {
  set_time_limit(10m)
  two_worlds.run(with_server, worlds => {
    Chain { ann, bo, max, sue, north, south, .. } = add_chain()

    // Sue runs only South, where Ann has another difference.
    scene.work([ann], north, "02 09:00", "02 15:00")
    scene.work([ann, bo], south, "02 15:00", "02 17:00")
    expect say(max, ann, "02 09:00", "02 15:00", "manager").status() == 204
    _ = worlds.secretly_either(
      owner: ann.client,
      outsiders: [bo.client, sue.client, admin()],
      () => say(ann, ann, "02 09:00", "02 15:00", "manager"),
      () => say(ann, ann, "02 09:00", "02 14:00", "clock"),
    )

    for person in [bo, sue] { _ = say(person, ann, "02 09:00", "02 17:00", "worker") }
    expect say(sue, ann, "02 15:00", "02 17:00", "worker").status() == 204
    worlds.also_get([
      "/weeks/2027-03-01/unexplained",
      "/weeks/2027-03-01/unexplained?waiting_for=payroll",
      "/weeks/2027-03-01/workers/{ann.id}",
      "/weeks/2027-03-01/branches/{south}/premiums",
    ])
  })
}
