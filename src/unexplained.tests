import json
import keys { KeyChecks }
import server/scenarios
import ./hours { Hours }
import ./scene { admin, fake_keys, go_to, list_of, publish, with_three_branches, work }

with scenarios
with Keys, KeyChecks = fake_keys()

test "the crew list their own differences, and a manager their branches', without the wage" {
  with_three_branches((chain, eve) => {
    _ = publish(chain.max, chain.north, chain.ann, "22 09:00", "22 17:00")
    work([chain.ann], chain.north, "22 09:00", "22 15:00")
    go_to("23 09:00")

    item = list_of(chain.pat).json_at("items.0")
    expect item.contains(`,"hourly_cents":1600`)
    expect list_of(chain.ann).json_at("items") == "[{item}]"
    expect list_of(chain.max).json_at("items") == "[{item.replace(`,"hourly_cents":1600`, "")}]"
    for other in [chain.bo, chain.sue, eve] { expect list_of(other).json_at("items") == "[]" }
    expect admin().get("/weeks/2027-03-22/unexplained").status() == 403

    _ = admin().delete("/branches/{chain.north}/managers/{chain.max.id}")
    expect list_of(chain.max).json_at("items") == "[]"
  })
}

test "a manager gets just the differences that were scheduled or worked at their branch" {
  with_three_branches((chain, eve) => {
    _ = publish(chain.max, chain.north, chain.ann, "22 09:00", "22 17:00")
    work([chain.ann], chain.south, "22 12:00", "22 19:00")
    go_to("23 09:00")

    minutes = [chain.max, chain.sue, eve].map(manager => {
      listed = list_of(manager)
      List.filled_by(listed.int_at("items.size"), at => listed.int_at("items.{at}.minutes"))
    })

    expect minutes == [[180, 300], [300, 120], []]
  })
}

test "a manager's list has a shift and a stretch that began in an earlier week" {
  with_three_branches((chain, _) => {
    _ = publish(chain.max, chain.north, chain.ann, "21 00:01", "22 00:01")
    go_to("10 09:00")
    _ = scene.punch_in(chain.bo, chain.south)
    go_to("22 09:00")
    if each(true, false) { _ = chain.bo.client.post("/clock/out", "") }

    expect list_of(chain.max).int_at("items.0.worker_id") == chain.ann.id
    expect list_of(chain.sue).int_at("items.0.worker_id") == chain.bo.id
  })
}

test "a page ends early once its notes are long, and the next goes on from there" {
  with_three_branches((chain, _) => {
    work([chain.bo], chain.north, "22 09:00", "22 10:00")
    go_to("23 09:00")

    // Ann changes branch every minute, so each is an item.
    stretches = List.filled_by(300, n => {
      start = scene.moment("22 09:00") + 1m * n
      branch_id = if n % 2 == 0 { chain.north } else { chain.south }
      json.encode(Hours { branch_id, starts_at: start, ends_at: start + 1m })
    })

    path = "/workers/{chain.ann.id}"
    _ = chain.pat.client.post(
      "{path}/corrections",
      "\{\"add\":[{stretches.join(",")}],\"note\":\"x\"}",
    )
    expect list_of(chain.pat).int_at("items.size") == 301

    body = scene.times("22 09:00", "22 14:00").put("answer", "clock").put("note", "🍳".repeat(1000))
    expect chain.ann.client.post("{path}/explanations", body.finish()).status() == 204
    first = list_of(chain.pat)
    expect first.int_at("items.size") == 300
    second = list_of(chain.pat, "?after={first.text_at("next")}")
    expect second.int_at("items.size") == 1 and second.int_at("items.0.worker_id") == chain.bo.id
  })
}
