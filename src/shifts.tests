import keys { KeyChecks }
import tasks
import server/scenarios
import ./scene { fake_keys, go_to, hours_json, publish, try_publish, with_chain }

with scenarios
with Keys, KeyChecks = fake_keys()

test "a manager publishes, amends and deletes shifts, and the crew see them" {
  with_chain(chain => {
    id = publish(chain.max, chain.north, chain.ann, "22 09:00", "22 17:00")
    _ = publish(chain.sue, chain.south, chain.bo, "23 09:00", "23 17:00")
    later = hours_json(chain.south, "22 11:00", "22 19:00")
    expect chain.max.client.put("/shifts/{id}", later).status() == 204

    listed = chain.bo.client.get("/weeks/2027-03-22/shifts?worker_id={chain.ann.id}")
    expect listed.int_at("items.size") == 1
    expect listed.text_at("items.0.starts_at") == "2027-03-22T11:00:00.000Z"

    expect chain.sue.client.delete("/shifts/{id}").status() == 204
    expect chain.bo.client.get("/weeks/2027-03-22/shifts").int_at("items.size") == 1
    expect chain.bo.client.get("/weeks/2027-03-15/shifts").int_at("items.size") == 0
  })
}

test "a manager changes only their own branches' shifts" {
  with_chain(chain => {
    north = publish(chain.max, chain.north, chain.ann, "22 09:00", "22 17:00")
    south = publish(chain.sue, chain.south, chain.bo, "22 09:00", "22 17:00")
    sue = chain.sue.client
    expect try_publish(chain.sue, chain.north, chain.ann, "23 09:00", "23 17:00").status() == 403
    expect sue.delete("/shifts/{north}").status() == 403
    expect sue.put("/shifts/{north}", hours_json(chain.south, "22 09:00", "22 17:00")).status()
      == 403
    expect sue.put("/shifts/{south}", hours_json(chain.north, "22 09:00", "22 17:00")).status()
      == 403
    expect chain.ann.client.delete("/shifts/{north}").status() == 403
    expect try_publish(chain.max, chain.north, chain.pat, "23 09:00", "23 17:00").status() == 404
  })
}

test "a shift that has begun can be ended early, but what has passed stays" {
  with_chain(chain => {
    id = publish(chain.max, chain.north, chain.ann, "02 09:00", "02 17:00")
    go_to("02 12:00")
    max = chain.max.client
    expect max.delete("/shifts/{id}").text_at("code") == "in_the_past"
    expect max.put("/shifts/{id}", hours_json(chain.north, "02 09:00", "02 11:59")).text_at("code")
      == "in_the_past"
    expect try_publish(chain.max, chain.north, chain.bo, "02 11:59", "02 17:00").text_at("code")
      == "in_the_past"
    expect max.put("/shifts/{id}", hours_json(chain.north, "02 09:00", "02 12:00")).status() == 204
  })
}

test "when two branches book a worker at once, only one gets them" {
  with_chain(chain => {
    bookers = [(chain.max, chain.north), (chain.sue, chain.south)]
    statuses = tasks.map_index(2, i => {
      try_publish(bookers[i].0, bookers[i].1, chain.ann, "22 09:00", "22 17:00").status()
    })

    expect statuses.sorted() == [201, 409]
  })
}

test "a retry doesn't publish twice, even if a reply is lost" {
  with_chain(chain => {
    max = scene.Person {
      id: chain.max.id,
      client: chain.max.client.with_header("idempotency-key", "k"),
    }

    _ = simulate(
      only: [:lost_reply],
      () => try_publish(max, chain.north, chain.ann, "22 09:00", "22 17:00"),
    )
    expect try_publish(max, chain.north, chain.ann, "22 09:00", "22 17:00").status() == 201
    expect chain.ann.client.get("/weeks/2027-03-22/shifts").int_at("items.size") == 1
  })
}

test "a manager who's taken off a branch loses just that one, and nobody else does" {
  with_chain(chain => {
    expect scene.admin().delete("/branches/{chain.south}/managers/{chain.max.id}").status() == 204
    expect try_publish(chain.max, chain.south, chain.ann, "22 09:00", "22 17:00").status() == 403
    expect try_publish(chain.max, chain.north, chain.ann, "22 09:00", "22 17:00").status() == 201
    expect try_publish(chain.sue, chain.south, chain.bo, "22 09:00", "22 17:00").status() == 201
  })
}
