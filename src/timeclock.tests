import keys { KeyChecks }
import tasks
import server/scenarios { move_clock }
import ./scene { fake_keys, go_to, is_refused, punch_in, with_chain }

with scenarios
with Keys, KeyChecks = fake_keys()

test "a minute that's partly worked is on the clock, once" {
  with_chain(chain => {
    go_to("02 09:00")
    move_clock(50s)
    expect punch_in(chain.ann, chain.north).text_at("starts_at") == "2027-03-02T09:00:00.000Z"

    go_to("02 12:00")
    move_clock(10s)
    expect chain.ann.client.post("/clock/out", "").text_at("ends_at") == "2027-03-02T12:01:00.000Z"
    for _ in 0..2 {
      expect punch_in(chain.ann, chain.south).text_at("starts_at") == "2027-03-02T12:01:00.000Z"
      expect chain.ann.client.post("/clock/out", "").text_at("ends_at")
        == "2027-03-02T12:01:00.000Z"
    }
  })
}

test "a worker is clocked in at one branch at a time" {
  with_chain(chain => {
    expect chain.ann.client.post("/clock/out", "").text_at("code") == "clocked_out"
    expect punch_in(chain.ann, 99).status() == 404
    expect punch_in(chain.max, chain.north).status() == 403

    statuses = tasks.map_index(2, i => punch_in(chain.ann, [chain.north, chain.south][i]).status())
    expect statuses.sorted() == [201, 409]
    expect chain.bo.client.post("/clock/out", "").text_at("code") == "clocked_out"
    expect is_refused("""
      insert into stretch (worker_id, branch_id, starts_at, ends_at)
      values ({chain.ann.id}, {chain.north}, '2027-03-01 08:00Z', '2027-03-01 10:00Z')
      """)
  })
}
