// A worker's requests and trades are limited to 100 a day.
import keys { KeyChecks }
import tasks
import server/scenarios { Reply, kill, start }
import ./scene {
  Chain, Person, answer, ask, fake_keys, go_to, hours_json, offer, publish, punch_in, with_chain,
  with_chain_in,
}

with scenarios
with Keys, KeyChecks = fake_keys()

fn ask_for_extra(chain: Chain, worker: Person) -> Reply {
  ask(worker, none, hours_json(chain.north, "25 09:00", "25 17:00"))
}

fn use_up(chain: Chain, worker: Person, count: Int) {
  for _ in 0..count { expect ask_for_extra(chain, worker).status() == 201 }
}

test "the 101st request or trade of a day is refused, until the chain's midnight" {
  with_chain_in("America/New_York", chain => {
    Chain { ann, bo, max, north, .. } = chain
    trades = ["22", "23", "24"].map(day => {
      offer(bo, publish(max, north, bo, "{day} 09:00", "{day} 17:00"), ann, none).int_at("id")
    })

    use_up(chain, ann, 99)
    expect answer(ann, trades[0], "approve").status() == 204
    kill()
    start([])

    expect ask_for_extra(chain, ann).status() == 429
    expect answer(ann, trades[1], "approve").status() == 429
    expect bo.client.get("/requests?status=pending").int_at("items.size") == 2
    expect ann.client.get("/changes").int_at("items.size") == 1

    expect answer(ann, trades[2], "decline").status() == 204
    expect answer(ann, ann.client.get("/requests").int_at("items.0.id"), "withdraw").status() == 204
    expect punch_in(ann, north).status() == 201

    // Midnight there is at 05:00 in UTC.
    go_to("02 04:59")
    expect ask_for_extra(chain, ann).status() == 429
    go_to("02 05:00")
    expect ask_for_extra(chain, ann).status() == 201
    expect answer(ann, trades[1], "approve").status() == 204
  })
}

test "calls that race for the last of a day's 100 don't get more" {
  with_chain(chain => {
    shift = publish(chain.max, chain.north, chain.bo, "22 09:00", "22 17:00")
    trade = offer(chain.bo, shift, chain.ann, none).int_at("id")
    use_up(chain, chain.ann, 98)
    statuses = tasks.map_index(5, i => {
      if i == 1 { return answer(chain.ann, trade, "approve").status() }
      ask_for_extra(chain, chain.ann).status()
    })

    expect statuses.count(status => status < 300) == 2
    expect statuses.count(status => status == 429) == 3
  })
}

test "a request that's sent again with its key counts once" {
  with_chain(chain => {
    use_up(chain, chain.ann, 98)
    repeating = Person { ..chain.ann, client: chain.ann.client.with_header("idempotency-key", "k") }
    use_up(chain, repeating, 3)
    expect [0, 1].map(_ => ask_for_extra(chain, chain.ann).status()) == [201, 429]
  })
}
