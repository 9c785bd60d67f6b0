// A manager has to answer a request before changing what it's about.
import keys { KeyChecks }
import tasks
import server/scenarios { Reply }
import ./scene {
  Chain, add_person, answer, ask, earned, fake_keys, go_to, hours_json, offer, publish, punch_in,
  times, try_publish, with_chain, with_chain_at_16,
}

with scenarios
with Keys, KeyChecks = fake_keys()

fn is_held_up_by(reply: Reply, request_id: Int) -> Bool {
  reply.status() == 409
    and reply.text_at("code") == "request_pending"
    and reply.text_at("error").starts_with("Request {request_id} ")
}

fn end_at(chain: Chain, shift_id: Int, end: Str) -> Reply {
  chain.max.client.put("/shifts/{shift_id}", hours_json(chain.north, "22 09:00", end))
}

test "a shift that Ann asked to drop can't be changed until that's answered" {
  with_chain_at_16(chain => {
    shift = publish(chain.max, chain.north, chain.ann, "22 09:00", "22 17:00")
    request = ask(chain.ann, shift, none).int_at("id")
    go_to("21 09:00")
    expect is_held_up_by(chain.max.client.delete("/shifts/{shift}"), request)
    expect is_held_up_by(end_at(chain, shift, "22 13:00"), request)
    expect chain.sue.client.delete("/shifts/{shift}").status() == 403

    verb = each("approve", "decline", "withdraw")
    expect answer(if verb == "withdraw" { chain.ann } else { chain.max }, request, verb).status()
      == 204
    if verb != "approve" {
      expect chain.max.client.delete("/shifts/{shift}").status() == 204
    }

    expect earned(chain.ann, "22").premium_cents == if verb == "approve" { 0 } else { 12_800 }
  })
}

test "hours that Ann asked for can't be published for her at that branch" {
  with_chain(chain => {
    request = ask(chain.ann, none, hours_json(chain.north, "22 17:00", "22 21:00")).int_at("id")
    shifts = [chain.bo, chain.ann].map(
      worker => times("22 19:00", "22 23:00").put("worker_id", worker.id).finish()
    )
    body = "\{\"shifts\":[{shifts.join(",")}]}"
    expect is_held_up_by(chain.max.client.post("/branches/{chain.north}/shifts", body), request)
    expect chain.ann.client.get("/weeks/2027-03-22/shifts").int_at("items.size") == 0

    // Nor can they be reached by way of another branch, though that's in the request's way.
    shift = publish(chain.max, chain.south, chain.ann, "22 19:00", "22 23:00")
    at_north = hours_json(chain.north, "22 19:00", "22 23:00")
    expect is_held_up_by(chain.max.client.put("/shifts/{shift}", at_north), request)
    expect try_publish(chain.max, chain.north, chain.ann, "22 09:00", "22 17:00").status() == 201
    expect try_publish(chain.max, chain.north, chain.bo, "22 17:00", "22 21:00").status() == 201
  })
}

test "a request whose time has passed holds nothing up, and nor does a trade" {
  with_chain_at_16(chain => {
    anns = publish(chain.max, chain.north, chain.ann, "22 09:00", "22 17:00")
    bos = publish(chain.max, chain.north, chain.bo, "22 09:00", "22 17:00")
    expect ask(chain.ann, anns, none).status() == 201
    expect offer(chain.bo, bos, add_person("cy", "crew"), none).status() == 201
    go_to("21 09:00")
    expect chain.max.client.delete("/shifts/{bos}").status() == 204

    go_to("22 09:00")
    _ = punch_in(chain.ann, chain.north)
    go_to("22 13:00")
    expect end_at(chain, anns, "22 13:00").status() == 204
    expect chain.ann.client.post("/clock/out", "").status() == 200
    expect [chain.ann, chain.bo].map(each => earned(each, "22").premium_cents) == [6400, 12_800]
  })
}

test "a request holds up a shift that has begun, for as long as it can be approved" {
  with_chain(chain => {
    shift = publish(chain.max, chain.north, chain.ann, "22 09:00", "22 17:00")
    request = ask(chain.ann, shift, hours_json(chain.north, "22 09:00", "22 13:00")).int_at("id")
    go_to("22 13:00")
    expect is_held_up_by(end_at(chain, shift, "22 14:00"), request)
    go_to("22 13:01")
    expect end_at(chain, shift, "22 14:00").status() == 204
  })
}

test "when a request races a deletion, only one of them is made" {
  with_chain(chain => {
    shift = publish(chain.max, chain.north, chain.ann, "22 09:00", "22 17:00")
    asker = each(0, 1)
    statuses = tasks.map_index(2, i => {
      if i == asker { return ask(chain.ann, shift, none).status() }
      chain.max.client.delete("/shifts/{shift}").status()
    })

    expect [(201, 409), (404, 204)].has((statuses[asker], statuses[1 - asker]))
  })
}
