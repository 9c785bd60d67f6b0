import keys { KeyChecks }
import tasks
import server/scenarios
import ./scene {
  Chain, Person, ask, fake_keys, go_to, hours_json, is_refused, offer, publish, with_chain,
}

with scenarios
with Keys, KeyChecks = fake_keys()

test "an approved request changes the shift, on the worker's initiative" {
  with_chain(chain => {
    shift = publish(chain.max, chain.north, chain.ann, "05 09:00", "05 17:00")
    id = ask(chain.ann, shift, hours_json(chain.south, "05 09:00", "05 12:00")).int_at("id")
    expect chain.sue.client.get("/requests?status=pending").int_at("items.0.id") == id
    expect chain.bo.client.get("/requests").int_at("items.size") == 0

    // Sue runs only one of the two branches.
    approvers = [chain.ann, chain.bo, chain.sue, chain.pat, chain.max, chain.max]
    expect approvers.map(each => each.client.post("/requests/{id}/approve", "").status())
      == [403, 404, 403, 403, 204, 409]

    change = chain.ann.client.get("/changes")
    expect change.text_at("items.0.initiator") == "worker"
    expect change.int_at("items.0.after.branch_id") == chain.south
  })
}

test "a worker asks only about their own shifts, or for an extra one" {
  with_chain(chain => {
    shift = publish(chain.max, chain.north, chain.ann, "05 09:00", "05 17:00")
    expect ask(chain.bo, shift, none).status() == 404
    expect ask(chain.max, shift, none).status() == 403
    expect ask(chain.ann, none, none).status() == 400
    expect ask(chain.ann, none, hours_json(99, "06 09:00", "06 17:00")).status() == 404
    expect ask(chain.ann, none, hours_json(chain.south, "05 16:00", "05 20:00")).text_at("code")
      == "overlap"

    id = ask(chain.ann, none, hours_json(chain.south, "05 17:00", "05 20:00")).int_at("id")
    expect chain.sue.client.post("/requests/{id}/approve", "").status() == 204
    expect chain.ann.client.get("/weeks/2027-03-01/shifts").int_at("items.size") == 2
  })
}

test "a request can't be approved once its shift has changed, or begun" {
  with_chain(chain => {
    shift = publish(chain.max, chain.north, chain.ann, "05 09:00", "05 17:00")
    first = ask(chain.ann, shift, none).int_at("id")
    longer = ask(chain.ann, shift, hours_json(chain.north, "05 09:00", "05 20:00")).int_at("id")
    expect chain.max.client.post("/requests/{longer}/approve", "").status() == 204
    expect chain.max.client.post("/requests/{first}/approve", "").text_at("code") == "out_of_date"
    expect chain.ann.client.post("/requests/{first}/decline", "").status() == 403
    expect chain.max.client.post("/requests/{first}/withdraw", "").status() == 403
    expect chain.max.client.post("/requests/{first}/decline", "").status() == 204

    second = ask(chain.ann, shift, none).int_at("id")
    go_to("05 10:00")
    expect chain.max.client.post("/requests/{second}/approve", "").text_at("code") == "in_the_past"
  })
}

test "a request that's withdrawn as it's approved ends one way or the other" {
  with_chain(chain => {
    id = ask(chain.ann, publish(chain.max, chain.north, chain.ann, "05 09:00", "05 17:00"), none)
      .int_at("id")
    calls = [(chain.max, "approve"), (chain.ann, "withdraw")]
    statuses =
      tasks.map_index(2, i => calls[i].0.client.post("/requests/{id}/{calls[i].1}", "").status())
    expect statuses.sorted() == [204, 409]
    expect chain.ann.client.get("/weeks/2027-03-01/shifts").int_at("items.size")
      == if statuses[0] == 204 { 0 } else { 1 }
  })
}

test "the database refuses to call a change the worker's without their approved request" {
  with_chain(chain => {
    id = ask(chain.ann, publish(chain.max, chain.north, chain.ann, "05 09:00", "05 17:00"), none)
      .int_at("id")
    request_id: Int? = each(none, id)
    expect is_refused("""
      insert into shift_change (worker_id, shift_id, initiator, made_by, made_at, request_id)
      values ({chain.ann.id}, 1, 'worker', {chain.max.id}, now(), {request_id})
      """)
  })
}

// Tries to record that the worker gave up the 5th from 09:00 to `end`, by request 1.
fn is_drop_refused(chain: Chain, worker: Person, end: Str) -> Bool {
  is_refused("""
    insert into shift_change (
      worker_id, shift_id, initiator, made_by, made_at, request_id,
      old_branch_id, old_starts_at, old_ends_at)
    values (
      {worker.id}, 1, 'worker', {chain.max.id}, now(), 1,
      {chain.north}, {scene.moment("05 09:00")}, {scene.moment(end)})
    """)
}

test "the database lets a request stand for just the change that it asked for, once" {
  with_chain(chain => {
    shift = publish(chain.max, chain.north, chain.ann, "05 09:00", "05 17:00")
    expect offer(chain.ann, shift, chain.bo, none).int_at("id") == 1
    expect is_refused("update request set old_ends_at = old_ends_at + interval '3 hours'")
    expect is_drop_refused(chain, chain.ann, "05 17:00")

    expect not is_refused("update request set status = 'approved'")
    expect is_refused("update request set status = 'pending'")
    expect is_drop_refused(chain, chain.ann, "05 20:00")
    expect is_drop_refused(chain, chain.bo, "05 17:00")
    expect not is_drop_refused(chain, chain.ann, "05 17:00")
    expect is_drop_refused(chain, chain.ann, "05 17:00")
  })
}

test "a swap takes effect when the partner agrees, and is both workers' doing" {
  with_chain(chain => {
    anns = publish(chain.max, chain.north, chain.ann, "05 09:00", "05 17:00")
    bos = publish(chain.max, chain.south, chain.bo, "05 12:00", "05 20:00")
    id = offer(chain.ann, anns, chain.bo, bos).int_at("id")

    approvers = [chain.ann, chain.max, chain.bo]
    expect approvers.map(each => each.client.post("/requests/{id}/approve", "").status())
      == [403, 403, 204]

    for (worker, branch) in [(chain.ann, chain.south), (chain.bo, chain.north)] {
      change = worker.client.get("/changes")
      expect change.text_at("items.0.initiator") == "worker"
      expect change.int_at("items.0.after.branch_id") == branch
    }
  })
}

test "a trade that can't be completed changes nothing" {
  with_chain(chain => {
    anns = publish(chain.max, chain.north, chain.ann, "05 09:00", "05 17:00")
    bos = publish(chain.max, chain.north, chain.bo, "06 09:00", "06 17:00")
    expect offer(chain.ann, anns, chain.ann, none).status() == 400
    expect offer(chain.ann, anns, chain.max, none).status() == 404
    expect offer(chain.ann, bos, chain.bo, none).status() == 404

    id = offer(chain.ann, anns, chain.bo, bos).int_at("id")
    _ = publish(chain.max, chain.south, chain.ann, "06 16:00", "06 20:00")
    expect chain.bo.client.post("/requests/{id}/approve", "").text_at("code") == "overlap"
    expect chain.bo.client.get("/changes").int_at("items.size") == 1
  })
}

test "a shift that's offered to two people goes to only one" {
  with_chain(chain => {
    shift = publish(chain.max, chain.north, chain.ann, "05 09:00", "05 17:00")
    partners = [chain.bo, scene.add_person("cy", "crew")]
    ids = partners.map(partner => offer(chain.ann, shift, partner, none).int_at("id"))
    statuses =
      tasks.map_index(2, i => partners[i].client.post("/requests/{ids[i]}/approve", "").status())
    expect statuses.sorted() == [204, 409]
    expect chain.ann.client.get("/weeks/2027-03-01/shifts").int_at("items.size") == 1
  })
}

test "a swap is for the partner's own shift, as it was when it was offered" {
  with_chain(chain => {
    anns = publish(chain.max, chain.north, chain.ann, "05 09:00", "05 17:00")
    bos = publish(chain.max, chain.north, chain.bo, "06 09:00", "06 17:00")
    expect offer(chain.ann, anns, scene.add_person("cy", "crew"), bos).status() == 404

    id = offer(chain.ann, anns, chain.bo, bos).int_at("id")
    _ = chain.max.client.put("/shifts/{bos}", hours_json(chain.north, "06 09:00", "06 21:00"))
    expect chain.bo.client.post("/requests/{id}/approve", "").text_at("code") == "out_of_date"
  })
}
