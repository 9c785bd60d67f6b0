// Helpers for the tests that run the real server, beside an empty database and on a simulated
// clock. A scene begins on Monday 2027-03-01, just after 09:00 UTC.
import json
import keys { FakeKeys }
import sql
import time
import server/db { Schema }
import server/scenarios { Reply, TestClient, as_user, move_clock }
import server/test_db
import ./database
import ./main
import ./pay { Pay }

const admin_token: Str = "the admin's token for tests"

// The test database accepts any client, so its password is empty.
pub fn fake_keys() -> FakeKeys {
  FakeKeys.with_keys([("DATABASE_URL", "".bytes), ("ADMIN_TOKEN", admin_token.bytes)])
}

pub fn with_server(scene: fn()) { with_server_in("UTC", scene) }

fn with_server_in(zone: Str, scene: fn()) {
  test_db.run(main.main, database.Migrations.steps, settings: ["TIME_ZONE={zone}"], scene)
}

fn with_token(name: Str, token: Str) -> TestClient {
  as_user(name).with_header("authorization", "Bearer {token}")
}

pub fn admin() -> TestClient { with_token("admin", admin_token) }

pub data Person { id: Int, client: TestClient }

// The crew earn $12 an hour.
pub fn add_person(name: Str, role: Str) -> Person {
  wage: Int? = if role == "crew" { 1200 } else { none }
  body = json.object().put("name", name).put("role", role).put("hourly_cents", wage).finish()
  id = admin().post("/accounts", body).int_at("id")
  Person { id, client: with_token(name, admin().post("/accounts/{id}/token", "").text_at("token")) }
}

// Ann and Bo are crew. Max runs both branches, Sue runs only South, and Pat is payroll.
pub data Chain {
  north: Int,
  south: Int,
  ann: Person,
  bo: Person,
  max: Person,
  sue: Person,
  pat: Person,
}

pub fn add_chain() -> Chain {
  chain = Chain {
    north: admin().post("/branches", `{"name":"North"}`).int_at("id"),
    south: admin().post("/branches", `{"name":"South"}`).int_at("id"),
    ann: add_person("ann", "crew"),
    bo: add_person("bo", "crew"),
    max: add_person("max", "manager"),
    sue: add_person("sue", "manager"),
    pat: add_person("pat", "payroll"),
  }

  postings = [(chain.north, chain.max.id), (chain.south, chain.max.id), (chain.south, chain.sue.id)]
  for (branch, manager) in postings {
    expect admin().put("/branches/{branch}/managers/{manager}", "").status() == 204
  }

  chain
}

pub fn with_chain(scene: fn(Chain)) { with_chain_in("UTC", scene) }

pub fn with_chain_in(zone: Str, scene: fn(Chain)) { with_server_in(zone, () => scene(add_chain())) }

// Ann and Bo earn $16 an hour here.
pub fn with_chain_at_16(scene: fn(Chain)) {
  with_chain(chain => {
    for worker in [chain.ann, chain.bo] {
      wage = "/workers/{worker.id}/wage/2027-03-01"
      expect chain.pat.client.put(wage, `{"hourly_cents":1600}`).status() == 204
    }

    scene(chain)
  })
}

// The same, but Max runs only North, and the scene is also given Eve, who runs East.
pub fn with_three_branches(scene: fn(Chain, Person)) {
  with_chain_at_16(chain => {
    east = admin().post("/branches", `{"name":"East"}`).int_at("id")
    eve = add_person("eve", "manager")
    expect admin().put("/branches/{east}/managers/{eve.id}", "").status() == 204
    expect admin().delete("/branches/{chain.south}/managers/{chain.max.id}").status() == 204
    scene(chain, eve)
  })
}

// Times are in March 2027 and in UTC, so "22 09:00" is nine o'clock on Monday the 22nd.
pub fn stamp(when: Str) -> Text { "2027-03-{when.replace(" ", "T")}:00Z" }

pub fn moment(when: Str) -> Moment { time.parse(stamp(when)) else panic("it's a time") }

pub fn go_to(when: Str) { move_clock(moment(when) - Clock.now()) }

pub fn times(start: Str, end: Str) -> json.Writer {
  json.object().put("starts_at", stamp(start)).put("ends_at", stamp(end))
}

pub fn hours_json(branch_id: Int, start: Str, end: Str) -> Text {
  times(start, end).put("branch_id", branch_id).finish()
}

pub fn try_publish(manager: Person, branch_id: Int, worker: Person, start: Str, end: Str) -> Reply {
  shift = times(start, end).put("worker_id", worker.id).finish()
  manager.client.post("/branches/{branch_id}/shifts", "\{\"shifts\":[{shift}]}")
}

// Returns the shift's id.
pub fn publish(manager: Person, branch_id: Int, worker: Person, start: Str, end: Str) -> Int {
  try_publish(manager, branch_id, worker, start, end).int_at("ids.0")
}

pub fn ask(worker: Person, shift_id: Int?, hours: Str?) -> Reply {
  worker.client.post(
    "/requests",
    "\{\"shift_id\":{json.encode(shift_id)},\"hours\":{hours else "null"}}",
  )
}

pub fn offer(worker: Person, shift_id: Int, partner: Person, partner_shift_id: Int?) -> Reply {
  body = json.object().put("shift_id", shift_id).put("partner_id", partner.id)
  worker.client.post("/trades", body.put("partner_shift_id", partner_shift_id).finish())
}

// `verb` is approve, decline or withdraw.
pub fn answer(person: Person, request_id: Int, verb: Str) -> Reply {
  person.client.post("/requests/{request_id}/{verb}", "")
}

pub fn punch_in(worker: Person, branch_id: Int) -> Reply {
  worker.client.post("/clock/in", json.object().put("branch_id", branch_id).finish())
}

// Moves the clock through a stretch. Clocking out rounds up, so that's done just before the end.
pub fn work(workers: [Person], branch_id: Int, start: Str, end: Str) {
  go_to(start)
  for worker in workers { expect punch_in(worker, branch_id).status() == 201 }
  go_to(end)
  move_clock(-30s)
  for worker in workers { expect worker.client.post("/clock/out", "").status() == 200 }
  go_to(end)
}

pub fn statement(worker: Person, monday: Str) -> Reply {
  worker.client.get("/weeks/2027-03-{monday}/workers/{worker.id}")
}

pub fn earned(worker: Person, monday: Str) -> Pay {
  json.decode<Pay>(statement(worker, monday).json_at("earned"))
}

pub fn unexplained(chain: Chain, monday: Str) -> Reply {
  chain.pat.client.get("/weeks/2027-03-{monday}/unexplained")
}

// The person's own list, for the week of the 22nd.
pub fn list_of(person: Person, query: Str = "") -> Reply {
  person.client.get("/weeks/2027-03-22/unexplained{query}")
}

pub fn rule_on(payroll: Person, worker: Person, start: Str, end: Str, initiator: Str) -> Reply {
  body = times(start, end).put("initiator", initiator).put("note", "asked both").finish()
  payroll.client.post("/workers/{worker.id}/settlements", body)
}

pub fn say(person: Person, worker: Person, start: Str, end: Str, said: Str) -> Reply {
  body = times(start, end).put("answer", said).put("note", "it was {said}").finish()
  person.client.post("/workers/{worker.id}/explanations", body)
}

pub fn close_week(payroll: Person, monday: Str) -> Reply {
  payroll.client.post("/weeks/2027-03-{monday}/close", "")
}

// Whether one of the database's own rules stops a write that no route would send.
pub fn is_refused(statement: Sql) -> Bool {
  with db.Pool = db.new_pool(), db.Db = test_db.of_scene() {
    _ = db.execute(db.unchecked(statement)) catch e {
      expect e.cause is :rejected | :constraint(_) | :duplicate(_)
      return true
    }
  }

  false
}
