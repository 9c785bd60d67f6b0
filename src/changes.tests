import keys { KeyChecks }
import server/scenarios
import ./scene { fake_keys, hours_json, is_refused, publish, with_chain }

with scenarios
with Keys, KeyChecks = fake_keys()

test "a change is shown to its worker, its branches' managers and payroll" {
  with_chain(chain => {
    id = publish(chain.max, chain.north, chain.ann, "05 09:00", "05 17:00")
    _ = chain.max.client.put("/shifts/{id}", hours_json(chain.south, "05 09:00", "05 17:00"))

    readers = [chain.ann, chain.bo, chain.max, chain.sue, chain.pat]
    expect readers.map(each => each.client.get("/changes").int_at("items.size")) == [2, 0, 2, 1, 2]

    newest = chain.ann.client.get("/changes")
    expect newest.text_at("items.0.initiator") == "manager"
    expect newest.int_at("items.0.made_by") == chain.max.id
    expect newest.int_at("items.0.before.branch_id") == chain.north
    expect newest.int_at("items.0.after.branch_id") == chain.south
  })
}

test "only its worker accepts a change, and only while it stands" {
  with_chain(chain => {
    id = publish(chain.max, chain.north, chain.ann, "05 09:00", "05 17:00")
    _ = chain.max.client.put("/shifts/{id}", hours_json(chain.north, "05 09:00", "05 12:00"))
    expect chain.ann.client.post("/changes/1/accept", "").text_at("code") == "superseded"
    expect chain.bo.client.post("/changes/2/accept", "").status() == 404
    expect chain.max.client.post("/changes/2/accept", "").status() == 403
    for _ in 0..2 {
      expect chain.ann.client.post("/changes/2/accept", "").status() == 204
    }

    expect chain.ann.client.get("/changes").text_at("items.0.accepted_at").starts_with("2027-03-01")
  })
}

test "the database refuses to rewrite a change" {
  with_chain(chain => {
    _ = publish(chain.max, chain.north, chain.ann, "05 09:00", "05 17:00")
    expect is_refused("update shift_change set made_at = made_at - interval '20 days'")
    expect is_refused("update shift_change set shift_id = 0")
    expect is_refused("delete from shift_change")
    expect not is_refused("update shift_change set accepted_at = now()")
    expect is_refused("update shift_change set accepted_at = null")
  })
}
