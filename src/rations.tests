// A worker's requests and trades are limited to 100 a day.
import keys { KeyChecks }
import random { Rng }
import tasks
import server/scenarios { Reply, kill, start }
import server/test_db
import ./scene {
  Chain, Person, answer, ask, fake_keys, go_to, hours_json, offer, publish, punch_in, with_chain,
  with_chain_in,
}

with scenarios
with Keys, KeyChecks = fake_keys()

fn ask_for_extra(chain: Chain, worker: Person) -> Reply {
  ask(worker, none, hours_json(chain.north, "25 09:00", "25 17:00"))
}

fn use_up(chain: Chain, worker: Person, count: Int) {
  for _ in 0..count { expect ask_for_extra(chain, worker).status() == 201 }
}

test "the 101st request or trade of a day is refused, until the chain's midnight" {
  with_chain_in("America/New_York", chain => {
    Chain { ann, bo, max, north, .. } = chain
    trades = ["22", "23", "24"].map(day => {
      offer(bo, publish(max, north, bo, "{day} 09:00", "{day} 17:00"), ann, none).int_at("id")
    })

    use_up(chain, ann, 99)
    expect answer(ann, trades[0], "approve").status() == 204
    kill()
    start([])

    expect ask_for_extra(chain, ann).status() == 429
    expect answer(ann, trades[1], "approve").status() == 429
    expect bo.client.get("/requests?status=pending").int_at("items.size") == 2
    expect ann.client.get("/changes").int_at("items.size") == 1

    expect answer(ann, trades[2], "decline").status() == 204
    expect answer(ann, ann.client.get("/requests").int_at("items.0.id"), "withdraw").status() == 204
    expect punch_in(ann, north).status() == 201

    // Midnight there is at 05:00 in UTC.
    go_to("02 04:59")
    expect ask_for_extra(chain, ann).status() == 429
    go_to("02 05:00")
    expect ask_for_extra(chain, ann).status() == 201
    expect answer(ann, trades[1], "approve").status() == 204
  })
}

test "calls that race for the last of a day's 100 don't get more" {
  with_chain(chain => {
    shift = publish(chain.max, chain.north, chain.bo, "22 09:00", "22 17:00")
    trade = offer(chain.bo, shift, chain.ann, none).int_at("id")
    use_up(chain, chain.ann, 98)
    statuses = tasks.map_index(5, i => {
      if i == 1 { return answer(chain.ann, trade, "approve").status() }
      ask_for_extra(chain, chain.ann).status()
    })

    expect statuses.count(status => status < 300) == 2
    expect statuses.count(status => status == 429) == 3
  })
}

test "a request that's sent again with its key counts once" {
  with_chain(chain => {
    use_up(chain, chain.ann, 98)
    repeating = Person { ..chain.ann, client: chain.ann.client.with_header("idempotency-key", "k") }
    use_up(chain, repeating, 3)
    expect [0, 1].map(_ => ask_for_extra(chain, chain.ann).status()) == [201, 429]
  })
}

// ## Generated days, on which Ann and Bo swap two shifts back and forth

// `by` is 0 for Ann and 1 for Bo. An offer can be approved while the shifts are as it found them.
data Offer { id: Int, by: Int, is_swapped: Bool }

data Swapping {
  chain: Chain,
  shifts: List<Int>,
  rng: Rng,
  is_swapped: Bool = false,
  offers: List<Offer> = [],
  used: [Int; 2] = [0, 0],
}

fn Swapping.worker(self, who: Int) -> Person {
  if who == 0 { @chain.ann } else { @chain.bo }
}

// Checks the reply to a call that has nothing else wrong with it. Returns whether it went through.
fn Swapping.count(edit self, who: Int, reply: Reply, status: Int) -> Bool {
  is_allowed = @used[who] < 100
  expect reply.status() == if is_allowed { status } else { 429 }
  if is_allowed { @used[who] += 1 }
  is_allowed
}

fn Swapping.answer_an_offer(edit self) {
  latest = @offers.last() else return
  (owner, partner) = (@worker(latest.by), @worker(1 - latest.by))
  match @rng.below(8) {
    0 => expect answer(partner, latest.id, "decline").status() == 204
    1 => expect answer(owner, latest.id, "withdraw").status() == 204
    _ if latest.is_swapped != @is_swapped => {
      expect answer(partner, latest.id, "approve").text_at("code") == "out_of_date"
      expect answer(partner, latest.id, "decline").status() == 204
    }
    else => {
      if not @count(1 - latest.by, answer(partner, latest.id, "approve"), 204) { return }
      @is_swapped = not @is_swapped
    }
  }

  _ = @offers.pop()
}

fn Swapping.step(edit self) {
  who = @rng.below(2)
  match @rng.below(8) {
    0 => expect ask(@worker(who), @shifts[1 - who], none).status() == 404
    1 => _ = @count(who, ask_for_extra(@chain, @worker(who)), 201)
    2..=4 => {
      reply = offer(@worker(who), @shifts[who], @worker(1 - who), @shifts[1 - who])
      if @count(who, reply, 201) {
        @offers.push(Offer { id: reply.int_at("id"), by: who, is_swapped: @is_swapped })
      }
    }
    else => @answer_an_offer()
  }
}

test "whatever two workers send, each gets just 100 requests and trades a day" {
  set_time_limit(120s)
  with_chain(chain => {
    shifts: List<Int> = [
      publish(chain.max, chain.north, chain.ann, "22 09:00", "22 17:00"),
      publish(chain.max, chain.north, chain.bo, "23 09:00", "23 17:00"),
    ]
    var story = Swapping { chain, shifts, rng: random.new(u64(each(0..4))) }
    for when in ["01 23:59", "02 00:00"] {
      go_to(when)
      story.used = [0, 0]
      before = test_db.rows("select id from shift_change").size
      while story.used != [100, 100] { story.step() }
      for _ in 0..40 { story.step() }
      expect test_db.rows("select id from shift_change").size - before <= 2 * 100
    }
  })
}
