// Turning up for added hours counts as accepting them.
import keys { KeyChecks }
import server/scenarios { move_clock }
import ./scene {
  Chain, Person, answer, ask, close_week, earned, fake_keys, go_to, hours_json, publish, punch_in,
  rule_on, statement, with_chain_at_16, work,
}

with scenarios
with Keys, KeyChecks = fake_keys()

// Each of Ann's differences in the week of the 22nd, as in "09:00-10:00 amendment".
fn causes(chain: Chain) -> List<Text> {
  shown = statement(chain.ann, "22")
  List.filled_by(shown.int_at("differences.size"), at => {
    times = ["starts_at", "ends_at"].map(field => {
      copy shown.text_at("differences.{at}.{field}")[11..16]
    })

    "{times.join("-")} {shown.text_at("differences.{at}.cause")}"
  })
}

fn premium(worker: Person) -> Int { earned(worker, "22").premium_cents }

// Publishes 9 to 17 for Ann, a day ahead. Returns the shift's id.
fn call_in(chain: Chain) -> Int {
  go_to("21 09:00")
  publish(chain.max, chain.north, chain.ann, "22 09:00", "22 17:00")
}

fn set_hours(chain: Chain, shift_id: Int, start: Str, end: Str) {
  expect chain.max.client.put("/shifts/{shift_id}", hours_json(chain.north, start, end)).status()
    == 204
}

// Ann is promised 9 to 17, and that's changed a day ahead.
fn extend(chain: Chain, start: Str, end: Str) {
  shift = publish(chain.max, chain.north, chain.ann, "22 09:00", "22 17:00")
  go_to("21 09:00")
  set_hours(chain, shift, start, end)
}

test "a worker who turns up and has the shift cut short is paid for the cut" {
  with_chain_at_16(chain => {
    shift = call_in(chain)
    is_cut_first = each(false, true)
    go_to("22 08:00")
    if is_cut_first { set_hours(chain, shift, "22 09:00", "22 10:00") }
    work([chain.ann], chain.north, "22 09:00", "22 10:00")
    if not is_cut_first { set_hours(chain, shift, "22 09:00", "22 10:00") }

    expect premium(chain.ann) == if is_cut_first { 800 } else { 12_000 }
    expect not chain.ann.client.get("/changes").contains("accepted_at")
  })
}

test "a worker who turns up and is sent home reaches payroll's list" {
  with_chain_at_16(chain => {
    _ = call_in(chain)
    work([chain.ann], chain.north, "22 09:00", "22 11:00")
    work([chain.ann], chain.north, "22 11:30", "22 13:00")
    go_to("23 09:00")
    expect causes(chain) == [
      "09:00-11:00 amendment",
      "11:00-11:30 meal_break",
      "11:30-13:00 amendment",
      "13:00-17:00 unexplained",
    ]
    expect premium(chain.ann) == 2800

    expect rule_on(chain.pat, chain.ann, "22 13:00", "22 17:00", "manager").status() == 204
    expect premium(chain.ann) == 9200
  })
}

test "running over promised hours accepts an extension only beyond the grace" {
  with_chain_at_16(chain => {
    (end, cause, cents) = each(("17:05", "not_accepted", 67), ("17:06", "unexplained", 80))
    extend(chain, "22 09:00", "22 21:00")
    work([chain.ann], chain.north, "22 09:00", "22 {end}")
    go_to("23 09:00")
    expect causes(chain) == ["17:00-{end} amendment", "{end}-21:00 {cause}"]
    expect premium(chain.ann) == cents
  })
}

test "so does starting them early" {
  with_chain_at_16(chain => {
    (start, cause) = each(("08:55", "not_accepted"), ("08:54", "unexplained"))
    extend(chain, "22 06:00", "22 17:00")
    work([chain.ann], chain.north, "22 {start}", "22 17:00")
    expect causes(chain) == ["06:00-{start} {cause}", "{start}-09:00 amendment"]
  })
}

test "a shift that's deleted in the minute that the worker arrives earns its cut" {
  with_chain_at_16(chain => {
    shift = call_in(chain)
    go_to("22 09:00")
    _ = punch_in(chain.ann, chain.north)
    move_clock(30s)
    expect chain.max.client.delete("/shifts/{shift}").status() == 204
    _ = chain.ann.client.post("/clock/out", "")
    go_to("23 09:00")
    expect causes(chain).last() == "09:01-17:00 amendment"
  })
}

test "asking to extend a shift accepts nothing, but turning up for its added hours does" {
  with_chain_at_16(chain => {
    longer = hours_json(chain.north, "22 09:00", "22 19:00")
    request = ask(chain.ann, call_in(chain), longer).int_at("id")
    expect answer(chain.max, request, "approve").status() == 204

    (start, cause) = each(("22 17:00", "not_accepted"), ("22 16:00", "unexplained"))
    work([chain.ann], chain.north, start, "22 19:00")
    expect causes(chain)[0] == "09:00-{start[3..]} {cause}"
  })
}

test "turning up goes by the clock as payroll has corrected it" {
  with_chain_at_16(chain => {
    shift = call_in(chain)
    work([chain.ann], chain.south, "22 09:00", "22 10:00")
    set_hours(chain, shift, "22 09:00", "22 10:00")
    expect premium(chain.ann) == 0

    path = "/workers/{chain.ann.id}/corrections"
    at_north = hours_json(chain.north, "22 09:00", "22 10:00")
    _ = chain.pat.client.post(
      path,
      "\{\"remove\":[1],\"add\":[{at_north}],\"note\":\"it was North\"}",
    )
    expect premium(chain.ann) == 12_000
    _ = chain.pat.client.post(path, `{"remove":[2],"note":"she never came"}`)
    expect premium(chain.ann) == 0
  })
}

test "turning up on Sunday accepts the shift's Monday, and not the other way" {
  with_chain_at_16(chain => {
    go_to("20 09:00")
    for worker in [chain.ann, chain.bo] {
      _ = publish(chain.max, chain.north, worker, "21 20:00", "22 04:00")
    }

    work([chain.ann], chain.north, "21 20:00", "21 21:00")
    work([chain.bo], chain.north, "22 03:00", "22 04:00")
    expect causes(chain) == ["00:00-04:00 unexplained"]
    expect statement(chain.bo, "15").text_at("differences.0.cause") == "not_accepted"
    expect statement(chain.bo, "22").text_at("differences.0.cause") == "unexplained"
  })
}

test "turning up on Saturday accepts Monday's hours, where Sunday is an hour short" {
  scene.with_chain_in("America/New_York", chain => {
    // It's from 23:30 on Saturday there, to 00:30 on Monday.
    go_to("12 15:00")
    _ = publish(chain.max, chain.north, chain.ann, "14 04:30", "15 04:30")
    work([chain.ann], chain.north, "14 04:30", "14 04:45")
    go_to("16 09:00")
    expect statement(chain.ann, "15").text_at("differences.0.cause") == "unexplained"
  })
}
