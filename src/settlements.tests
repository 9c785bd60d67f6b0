import keys { KeyChecks }
import server/scenarios { move_clock }
import ./scene {
  earned, fake_keys, go_to, publish, rule_on, statement, unexplained, with_chain, work,
}

with scenarios
with Keys, KeyChecks = fake_keys()

test "leaving early is unexplained, until payroll finds who initiated it" {
  with_chain(chain => {
    for worker in [chain.ann, chain.bo] {
      _ = publish(chain.max, chain.north, worker, "22 09:00", "22 17:00")
    }

    work([chain.ann, chain.bo], chain.north, "22 09:02", "22 14:00")
    go_to("23 09:00")

    listed = unexplained(chain, "22")
    expect listed.int_at("items.size") == 2
    expect listed.int_at("items.1.worker_id") == chain.bo.id
    expect listed.int_at("items.1.minutes") == 180 and listed.text_at("items.1.kind") == "cut"
    expect earned(chain.ann, "22").premium_cents == 0

    expect rule_on(chain.pat, chain.ann, "22 14:00", "22 17:00", "manager").status() == 204
    expect rule_on(chain.pat, chain.bo, "22 14:00", "22 17:00", "worker").status() == 204
    expect unexplained(chain, "22").int_at("items.size") == 0
    expect [chain.ann, chain.bo].map(each => earned(each, "22").premium_cents) == [3600, 0]
    expect [chain.ann, chain.bo].map(each => earned(each, "22").worked_minutes) == [298, 298]
    expect statement(chain.bo, "22").text_at("settlements.0.note") == "asked both"

    expect rule_on(chain.pat, chain.bo, "22 16:00", "22 17:00", "manager").status() == 204
    expect earned(chain.bo, "22").premium_cents == 1200
  })
}

test "only payroll settles, and only where the clock and the schedule disagree" {
  with_chain(chain => {
    shift = publish(chain.max, chain.north, chain.ann, "22 09:00", "22 17:00")
    _ = publish(chain.max, chain.north, chain.bo, "22 22:00", "23 06:00")
    go_to("21 09:00")
    _ = chain.max.client.delete("/shifts/{shift}")
    expect rule_on(chain.pat, chain.bo, "22 22:00", "23 06:00", "worker").status() == 409

    // A manager's amendment can't be put down to the worker.
    go_to("24 09:00")
    expect rule_on(chain.pat, chain.ann, "22 09:00", "22 17:00", "worker").status() == 409
    expect rule_on(chain.pat, chain.bo, "22 21:59", "23 06:00", "worker").status() == 409
    expect rule_on(chain.max, chain.bo, "22 22:00", "23 06:00", "worker").status() == 403
    expect rule_on(chain.pat, chain.bo, "22 22:00", "23 06:00", "worker").status() == 204
    expect unexplained(chain, "22").int_at("items.size") == 0
  })
}

test "five minutes with no shift are paid and listed, and five beside a shift are grace" {
  scene.with_chain_at_16(chain => {
    _ = publish(chain.max, chain.north, chain.bo, "22 09:00", "22 17:00")
    go_to("22 08:55")
    _ = scene.punch_in(chain.bo, chain.north)
    work([chain.ann], chain.north, "22 09:00", "22 09:05")
    move_clock(scene.moment("22 17:05") - 30s - Clock.now())
    _ = chain.bo.client.post("/clock/out", "")
    go_to("29 09:00")

    bos = scene.statement(chain.bo, "22")
    expect [0, 1].map(at => bos.text_at("differences.{at}.cause")) == ["grace", "grace"]
    expect earned(chain.ann, "22").wage_cents == 134
    listed = unexplained(chain, "22")
    expect listed.int_at("items.size") == 1 and listed.int_at("items.0.worker_id") == chain.ann.id
    expect scene.close_week(chain.pat, "22").text_at("code") == "unexplained"
  })
}
