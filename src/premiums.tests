// Ann and Bo earn $16 an hour. Max runs North, and Sue runs South. Most shifts are on the 22nd.
import json
import keys { KeyChecks }
import server/scenarios { Reply }
import ./scene {
  Chain, Person, add_person, admin, answer, ask, close_week, earned, fake_keys, go_to, hours_json,
  publish, rule_on, say, with_three_branches, work,
}

with scenarios
with Keys, KeyChecks = fake_keys()

fn premiums(person: Person, branch_id: Int, monday: Str = "22") -> Reply {
  person.client.get("/weeks/2027-03-{monday}/branches/{branch_id}/premiums")
}

data Shown is Json { kind: Text, premium_percent: Int, minutes: Int, premium_cents: Int }

// As payroll sees them.
fn rows(chain: Chain, branch_id: Int, monday: Str = "22") -> List<(Text, Int, Int, Int)> {
  json.decode_strict<List<Shown>>(premiums(chain.pat, branch_id, monday).json_at("rows"))
    .map(row => (row.kind, row.premium_percent, row.minutes, row.premium_cents))
}

const no_rows: Str = `{"rows":[]}`

// A manager's reply, for two hours that were cut on the day.
const two_hours_cut: Str = `{"rows":[{"kind":"cut","premium_percent":100,"minutes":120}]}`

// Publishes 9 to 5 at North, 20 days ahead. Returns the shift's id.
fn promise(chain: Chain, worker: Person) -> Int {
  go_to("02 09:00")
  publish(chain.max, chain.north, worker, "22 09:00", "22 17:00")
}

fn amend(manager: Person, shift: Int, branch_id: Int, start: Str, end: Str) {
  expect manager.client.put("/shifts/{shift}", hours_json(branch_id, start, end)).status() == 204
}

fn delete(manager: Person, shift: Int) {
  expect manager.client.delete("/shifts/{shift}").status() == 204
}

fn set_wage(chain: Chain, worker: Person, day: Str, hourly_cents: Int) {
  body = json.object().put("hourly_cents", hourly_cents).finish()
  expect chain.pat.client.put("/workers/{worker.id}/wage/2027-03-{day}", body).status() == 204
}

// Ann's promised shift is moved to South three days ahead. Returns its id there.
fn send_ann_south(chain: Chain) -> Int {
  shift = promise(chain, chain.ann)
  go_to("19 09:00")
  delete(chain.max, shift)
  publish(chain.sue, chain.south, chain.ann, "22 09:00", "22 17:00")
}

fn agree_she_was_sent_home(chain: Chain, manager: Person) {
  for person in [chain.ann, manager] {
    expect say(person, chain.ann, "22 15:00", "22 17:00", "manager").status() == 204
  }
}

test "a shift that's changed to later hours has a row for those added, and one for those cut" {
  with_three_branches((chain, _) => {
    shift = promise(chain, chain.ann)
    go_to("21 09:00")
    amend(chain.max, shift, chain.north, "22 11:00", "22 19:00")
    expected: List<(Text, Int, Int, Int)> = [("added", 50, 120, 1600), ("cut", 100, 120, 3200)]
    expect rows(chain, chain.north) == expected  // It's taken to go as scheduled.

    work([chain.ann], chain.north, "22 11:00", "22 19:00")
    expect rows(chain, chain.north) == expected
    expect premiums(chain.max, chain.north).json_at("rows")
      == `[{"kind":"added","premium_percent":50,"minutes":120},`
        + `{"kind":"cut","premium_percent":100,"minutes":120}]`
    for person in [chain.pat, chain.sue] { expect premiums(person, chain.south).body == no_rows }
  })
}

test "workers' cuts at one percentage share a row, each at their own wage" {
  with_three_branches((chain, _) => {
    cy = add_person("cy", "crew")
    set_wage(chain, cy, "01", 1600)
    set_wage(chain, chain.bo, "01", 2000)
    shifts = [chain.ann, chain.bo, cy].map(worker => promise(chain, worker))
    go_to("12 09:00")
    for shift in shifts[..2] { delete(chain.max, shift) }
    go_to("19 09:00")
    delete(chain.max, shifts[2])

    expect rows(chain, chain.north) == [("cut", 20, 960, 5760), ("cut", 50, 480, 6400)]
  })
}

test "a moved shift counts where it's worked" {
  with_three_branches((chain, _) => {
    _ = send_ann_south(chain)
    work([chain.ann], chain.south, "22 09:00", "22 17:00")
    expect rows(chain, chain.south) == [("moved", 25, 480, 3200)]
    expect rows(chain, chain.north) == []
  })
}

test "a moved shift that's then deleted counts where it was promised" {
  with_three_branches((chain, _) => {
    shift = send_ann_south(chain)
    go_to("21 09:00")
    delete(chain.sue, shift)
    expect rows(chain, chain.north) == [("cut", 100, 480, 12_800)]
    expect premiums(chain.max, chain.north).int_at("rows.0.minutes") == 480
    expect rows(chain, chain.south) == []
  })
}

test "added hours that are deleted count where they were accepted, and otherwise nowhere" {
  is_accepted = each(true, false)
  with_three_branches((chain, _) => {
    go_to("17 09:00")
    shift = publish(chain.sue, chain.south, chain.ann, "22 17:00", "22 21:00")
    if is_accepted {
      change = chain.ann.client.get("/changes").int_at("items.0.id")
      expect chain.ann.client.post("/changes/{change}/accept", "").status() == 204
    }

    go_to("22 09:00")
    delete(chain.sue, shift)
    expect rows(chain, chain.south) == if is_accepted { [("cut", 100, 240, 6400)] } else { [] }
  })
}

test "leaving early counts once both say that a manager asked for it, and a request never does" {
  with_three_branches((chain, _) => {
    _ = promise(chain, chain.ann)
    request = ask(chain.bo, promise(chain, chain.bo), none).int_at("id")
    go_to("21 09:00")
    expect answer(chain.max, request, "approve").status() == 204
    work([chain.ann], chain.north, "22 09:00", "22 15:00")
    go_to("23 09:00")
    expect rows(chain, chain.north) == []

    agree_she_was_sent_home(chain, chain.max)
    expect rows(chain, chain.north) == [("cut", 100, 120, 3200)]
    expect premiums(chain.max, chain.north).body == two_hours_cut
  })
}

test "a shift across Sunday's midnight counts in both weeks, open or closed" {
  with_three_branches((chain, _) => {
    shift = publish(chain.max, chain.north, chain.ann, "21 22:00", "22 06:00")
    go_to("21 09:00")
    delete(chain.max, shift)
    expect rows(chain, chain.north, "15") == [("cut", 100, 120, 3200)]
    expect rows(chain, chain.north, "22") == [("cut", 100, 360, 9600)]

    go_to("29 09:00")
    for monday in ["15", "22"] { expect close_week(chain.pat, monday).int_at("payslips") == 1 }
    expect rows(chain, chain.north, "15") == [("cut", 100, 120, 3200)]
    expect rows(chain, chain.north, "22") == [("cut", 100, 360, 9600)]
  })
}

test "a row is rounded once, so it can be less than its workers' statements" {
  with_three_branches((chain, _) => {
    crew = [chain.ann, chain.bo]
    shifts = crew.map(worker => promise(chain, worker))
    go_to("21 09:00")
    for shift in shifts { amend(chain.max, shift, chain.north, "22 09:00", "22 17:01") }
    work(crew, chain.north, "22 09:00", "22 17:01")

    for worker in crew { expect earned(worker, "22").premium_cents == 14 }
    expect rows(chain, chain.north) == [("added", 50, 2, 27)]
  })
}

test "settled time counts at a branch where the worker was never scheduled" {
  with_three_branches((chain, _) => {
    work([chain.ann], chain.south, "22 09:00", "22 11:00")
    expect rule_on(chain.pat, chain.ann, "22 09:00", "22 11:00", "manager").status() == 204
    expect rows(chain, chain.south) == [("added", 50, 120, 1600)]
  })
}

test "a manager's rows are the same whichever way payroll settles, even over an agreement" {
  (initiator, was_agreed) = (each("manager", "worker"), each(true, false))
  with_three_branches((chain, _) => {
    _ = promise(chain, chain.ann)
    work([chain.ann], chain.north, "22 09:00", "22 15:00")
    go_to("23 09:00")
    if was_agreed { agree_she_was_sent_home(chain, chain.max) }
    expect rule_on(chain.pat, chain.ann, "22 15:00", "22 17:00", initiator).status() == 204

    expect rows(chain, chain.north)
      == if initiator == "manager" { [("cut", 100, 120, 3200)] } else { [] }
    expect premiums(chain.max, chain.north).body == no_rows
  })
}

test "a manager's rows don't show what was answered at a branch that isn't theirs" {
  with_three_branches((chain, _) => {
    _ = send_ann_south(chain)
    work([chain.ann], chain.south, "22 09:00", "22 15:00")
    go_to("23 09:00")
    agree_she_was_sent_home(chain, chain.sue)
    expect rows(chain, chain.north) == [("cut", 100, 120, 3200)]
    expect premiums(chain.max, chain.north).body == no_rows

    expect admin().put("/branches/{chain.south}/managers/{chain.max.id}", "").status() == 204
    expect premiums(chain.max, chain.north).body == two_hours_cut
  })
}

test "a manager can read a branch only while they run it" {
  with_three_branches((chain, _) => {
    expect premiums(chain.max, chain.north).status() == 200
    expect premiums(chain.max, chain.north, "23").status() == 404
    expect admin().delete("/branches/{chain.north}/managers/{chain.max.id}").status() == 204
    expect premiums(chain.max, chain.north).status() == 403
  })
}

test "others get 403, and payroll gets 404 for a branch or a week that doesn't exist" {
  with_three_branches((chain, _) => {
    for client in [chain.sue.client, chain.ann.client, admin()] {
      for (monday, branch_id) in [("22", chain.north), ("22", 99), ("23", chain.north)] {
        expect client.get("/weeks/2027-03-{monday}/branches/{branch_id}/premiums").status() == 403
      }
    }

    expect premiums(chain.pat, 99).status() == 404
    expect premiums(chain.pat, chain.north, "23").status() == 404
  })
}
