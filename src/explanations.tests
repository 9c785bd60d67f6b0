// Ann and Bo earn $16 an hour. Max runs North, Sue runs South, and Eve runs East.
import keys { KeyChecks }
import tasks
import server/scenarios
import ./scene {
  Chain, Person, admin, close_week, earned, fake_keys, go_to, list_of, publish, rule_on, say,
  statement, with_three_branches, work,
}

with scenarios
with Keys, KeyChecks = fake_keys()

// Ann is promised 9 to 5 at North on the 22nd, and clocks these times. It's then the week after.
fn with_ann_clocking(stretches: [(Str, Str)], scene: fn(Chain)) {
  with_three_branches((chain, _) => {
    _ = publish(chain.max, chain.north, chain.ann, "22 09:00", "22 17:00")
    for (start, end) in stretches { work([chain.ann], chain.north, "22 {start}", "22 {end}") }
    go_to("29 09:00")
    scene(chain)
  })
}

// An answer about Ann's time on the 22nd. Returns the code of a 409, and otherwise the status.
fn answer(chain: Chain, person: Person, start: Str, end: Str, said: Str) -> Text {
  reply = say(person, chain.ann, "22 {start}", "22 {end}", said)
  if reply.status() == 409 { reply.text_at("code") } else { "{reply.status()}" }
}

fn causes(worker: Person) -> List<Text> {
  shown = statement(worker, "22")
  List.filled_by(shown.int_at("differences.size"), at => shown.text_at("differences.{at}.cause"))
}

// Each item's times, and who it's waiting for.
fn waiting(person: Person, query: Str = "") -> List<Text> {
  listed = list_of(person, query)
  List.filled_by(listed.int_at("items.size"), at => {
    [start, end] = ["starts_at", "ends_at"].map(field => listed.text_at("items.{at}.{field}"))
      else panic("there are two")
    "{start[11..16]}-{end[11..16]} {listed.text_at("items.{at}.waiting_for")}"
  })
}

fn premium(worker: Person) -> Int { earned(worker, "22").premium_cents }

fn on_record(worker: Person) -> Int { statement(worker, "22").int_at("explanations.size") }

fn is_held_up(chain: Chain) -> Bool { close_week(chain.pat, "22").text_at("code") == "unexplained" }

test "where both say that a manager sent her home, payroll has nothing to do" {
  with_ann_clocking([("09:00", "15:00")], chain => {
    for person in [chain.ann, chain.max, chain.pat] {
      expect waiting(person) == ["15:00-17:00 both"]
    }

    expect answer(chain, chain.ann, "15:00", "17:00", "manager") == "204"
    expect waiting(chain.max) == ["15:00-17:00 manager"]
    expect premium(chain.ann) == 0 and is_held_up(chain)

    expect answer(chain, chain.max, "15:00", "17:00", "manager") == "204"
    expect causes(chain.ann) == ["agreed_on_manager"] and premium(chain.ann) == 3200
    expect statement(chain.ann, "22").text_at("differences.0.initiator") == "manager"
    for person in [chain.ann, chain.max, chain.pat] {
      expect list_of(person).json_at("items") == "[]"
    }

    expect close_week(chain.pat, "22").int_at("payslips") == 1
    expect chain.ann.client.get("/payslips").int_at("items.0.due.premium_cents") == 3200
    expect statement(chain.ann, "22").json_at("settlements") == "[]"
  })
}

test "an answer can change until the two agree, and payroll has the last word" {
  with_ann_clocking([("09:00", "15:00")], chain => {
    expect answer(chain, chain.max, "15:00", "17:00", "worker") == "204"
    expect waiting(chain.ann) == ["15:00-17:00 worker"] and is_held_up(chain)
    expect waiting(chain.pat, "?waiting_for=payroll") == []
    expect list_of(chain.pat, "?waiting_for=nobody").status() == 400

    expect answer(chain, chain.ann, "15:00", "17:00", "manager") == "204"
    listed = list_of(chain.pat, "?waiting_for=payroll")
    expect listed.text_at("items.0.worker_says.note") == "it was manager"
    expect listed.text_at("items.0.manager_says.note") == "it was worker"
    expect listed.int_at("items.0.manager_says.by") == chain.max.id
    expect listed.text_at("items.0.manager_says.at")
      == statement(chain.ann, "22").text_at("explanations.0.at")

    expect answer(chain, chain.ann, "15:00", "17:00", "worker") == "204"
    expect causes(chain.ann) == ["agreed_on_worker"] and premium(chain.ann) == 0

    for person in [chain.ann, chain.max] {
      expect answer(chain, person, "15:00", "17:00", "manager") == "nothing_to_explain"
    }

    expect rule_on(chain.pat, chain.ann, "22 15:00", "22 17:00", "manager").status() == 204
    expect causes(chain.ann) == ["settled_on_manager"] and premium(chain.ann) == 3200
    expect on_record(chain.ann) == 3
  })
}

test "an explanation that covers several differences is on the statement once, as it was made" {
  with_ann_clocking([("17:00", "19:00")], chain => {
    expect answer(chain, chain.ann, "16:00", "18:00", "clock") == "204"
    go_to("29 10:00")
    expect answer(chain, chain.max, "09:00", "10:00", "worker") == "204"

    shown = statement(chain.ann, "22")
    expect shown.json_at("explanations.0")
      == json.object()
        .put("starts_at", scene.moment("22 16:00"))
        .put("ends_at", scene.moment("22 18:00"))
        .put("answer", "clock")
        .put("note", "it was clock")
        .put("by", chain.ann.id)
        .put("at", shown.text_at("explanations.0.at"))
        .finish()
    expect shown.text_at("explanations.0.at").starts_with("2027-03-29T09:00:00")
    expect shown.int_at("explanations.size") == 2
    expect shown.int_at("explanations.1.by") == chain.max.id
    expect causes(chain.ann) == ["unexplained", "unexplained"]
    for monday in ["15", "29"] {
      expect statement(chain.ann, monday).json_at("explanations") == "[]"
    }
  })
}

test "a manager of either branch answers, and the latest of them stands" {
  with_three_branches((chain, eve) => {
    _ = publish(chain.max, chain.north, chain.ann, "22 09:00", "22 17:00")
    work([chain.ann], chain.south, "22 09:00", "22 17:00")
    for manager in [chain.max, chain.sue] { expect list_of(manager).int_at("items.size") == 1 }

    expect answer(chain, eve, "09:00", "17:00", "manager") == "nothing_to_explain"
    for other in [chain.bo, chain.pat, Person { id: 1, client: admin() }] {
      expect answer(chain, other, "09:00", "17:00", "manager") == "403"
    }

    expect answer(chain, chain.max, "09:00", "17:00", "worker") == "204"
    expect answer(chain, chain.sue, "09:00", "17:00", "manager") == "204"
    expect premium(chain.ann) == 0
    expect answer(chain, chain.ann, "09:00", "17:00", "manager") == "204"
    expect premium(chain.ann) == 6400
  })
}

test "an explanation needs whole minutes in one week, a known answer, a note and a worker" {
  with_three_branches((chain, _) => {
    Chain { ann, max, .. } = chain
    _ = publish(max, chain.north, ann, "21 20:00", "22 04:00")
    go_to("22 03:00")

    expect say(ann, ann, "21 23:00", "22 00:01", "clock").text_at("code") == "nothing_to_explain"
    expect say(ann, ann, "22 02:00", "22 03:01", "clock").text_at("code") == "nothing_to_explain"
    expect say(ann, ann, "22 02:00", "22 02:00", "clock").status() == 400
    expect say(ann, ann, "22 02:00", "22 03:00", "payroll").status() == 400
    expect say(max, chain.sue, "22 02:00", "22 03:00", "clock").status() == 404
    blank = scene.times("22 02:00", "22 03:00").put("answer", "clock").put("note", "").finish()
    expect ann.client.post("/workers/{ann.id}/explanations", blank).status() == 400
    expect chain.pat.client.post("/workers/{ann.id}/explanations", blank).status() == 403
    expect on_record(ann) == 0
  })
}

test "what isn't agreed stays on the list, however short, and is split by its answers" {
  with_ann_clocking([("09:00", "19:00")], chain => {
    expect answer(chain, chain.ann, "17:00", "19:00", "manager") == "204"
    expect answer(chain, chain.max, "17:00", "18:00", "manager") == "204"
    expect answer(chain, chain.max, "18:00", "18:57", "worker") == "204"
    expect earned(chain.ann, "22").wage_cents == 16_000 and premium(chain.ann) == 800
    expect waiting(chain.pat) == ["18:00-18:57 payroll", "18:57-19:00 manager"]
    expect waiting(chain.max, "?waiting_for=manager") == ["18:57-19:00 manager"]
    expect list_of(chain.pat).int_at("items.1.minutes") == 3

    before = (list_of(chain.pat).body, statement(chain.ann, "22").body)
    expect answer(chain, chain.max, "17:30", "19:00", "manager") == "nothing_to_explain"
    expect (list_of(chain.pat).body, statement(chain.ann, "22").body) == before
  })
}

test "the worker alone can dispute a break, and can excuse it again" {
  with_ann_clocking([("09:00", "12:00"), ("12:30", "17:00")], chain => {
    expect answer(chain, chain.max, "12:00", "12:30", "manager") == "nothing_to_explain"
    expect answer(chain, chain.ann, "12:00", "12:30", "manager") == "204"
    expect causes(chain.ann) == ["unexplained"] and is_held_up(chain)
    expect waiting(chain.max) == ["12:00-12:30 manager"]

    if each(true, false) {
      expect answer(chain, chain.max, "12:00", "12:30", "manager") == "204"
      expect premium(chain.ann) == 800
    } else {
      expect answer(chain, chain.ann, "12:00", "12:30", "worker") == "204"
      expect causes(chain.ann) == ["meal_break"]
    }

    expect close_week(chain.pat, "22").status() == 200
  })
}

fn add_stretch(chain: Chain, branch_id: Int, start: Str, end: Str) {
  body = "\{\"add\":[{scene.hours_json(branch_id, start, end)}],\"note\":\"forgot\"}"
  expect chain.pat.client.post("/workers/{chain.ann.id}/corrections", body).status() == 204
}

test "a forgotten punch for a late call-in reaches payroll, who alone corrects the clock" {
  with_three_branches((chain, _) => {
    go_to("21 09:00")
    _ = publish(chain.max, chain.north, chain.ann, "22 09:00", "22 17:00")
    go_to("23 09:00")
    expect causes(chain.ann) == ["not_accepted"]

    for person in [chain.ann, chain.max] {
      expect answer(chain, person, "09:00", "17:00", "clock") == "204"
      expect causes(chain.ann) == ["unexplained"] and waiting(chain.pat) == ["09:00-17:00 payroll"]
    }

    expect earned(chain.ann, "22").wage_cents == 0
    add_stretch(chain, chain.north, "22 09:00", "22 17:00")
    expect waiting(chain.pat) == []
    expect earned(chain.ann, "22").wage_cents == 12_800 and premium(chain.ann) == 6400
  })
}

test "answers lapse for the minutes whose clock is corrected, and stay on record" {
  with_ann_clocking([("09:00", "15:00")], chain => {
    for person in [chain.ann, chain.max] {
      expect answer(chain, person, "15:00", "17:00", "manager") == "204"
    }

    add_stretch(chain, chain.south, "22 16:00", "22 17:00")
    expect causes(chain.ann) == ["agreed_on_manager", "unexplained"] and premium(chain.ann) == 1600
    expect waiting(chain.sue) == ["16:00-17:00 both"] and on_record(chain.ann) == 2
    for side in ["worker", "manager"] {
      expect list_of(chain.pat).json_at("items.0.{side}_says") == "null"
    }
  })
}

test "a closed week's grace is disputed once it's reopened, within the day's 100" {
  with_three_branches((chain, _) => {
    Chain { bo, max, pat, north, .. } = chain
    _ = publish(max, north, bo, "22 09:00", "22 17:00")
    work([bo], north, "22 08:55", "22 17:00")
    go_to("29 09:00")
    expect close_week(pat, "22").status() == 200
    expect say(bo, bo, "22 08:55", "22 09:00", "manager").text_at("code") == "week_closed"
    expect pat.client.post("/weeks/2027-03-22/reopen", "").status() == 204

    (requests, extra) = (each(0, 99, 100), scene.hours_json(north, "31 09:00", "31 17:00"))
    for _ in 0..requests { expect scene.ask(bo, none, extra).status() == 201 }
    expect say(bo, bo, "22 08:54", "22 09:00", "manager").text_at("code") == "nothing_to_explain"
    reply = say(bo, bo, "22 08:55", "22 09:00", "manager")
    if requests == 100 {
      expect reply.status() == 429 and reply.text_at("code") == "daily_limit"
      expect causes(bo) == ["grace"] and on_record(bo) == 0
      return
    }

    expect reply.status() == 204
    expect say(max, bo, "22 08:55", "22 09:00", "manager").status() == 204
    expect premium(bo) == 67
    expect scene.ask(bo, none, extra).status() == if requests == 99 { 429 } else { 201 }
  })
}

// ## Calls at the same time

test "when a dispute races a closing, just one of them goes through" {
  with_ann_clocking([("09:00", "12:00"), ("12:30", "17:00")], chain => {
    closer = each(0, 1)
    statuses = tasks.map_index(2, i => {
      if i == closer { return "{close_week(chain.pat, "22").status()}" }
      answer(chain, chain.ann, "12:00", "12:30", "manager")
    })

    outcome = "{statuses[closer]} {statuses[1 - closer]} {causes(chain.ann)[0]}"
    expect outcome == "200 week_closed meal_break" or outcome == "409 204 unexplained"
  })
}

test "when a change of mind races an agreement, an agreement is never undone" {
  with_ann_clocking([("09:00", "15:00")], chain => {
    expect answer(chain, chain.ann, "15:00", "17:00", "manager") == "204"
    hers = each(0, 1)
    statuses = tasks.map_index(2, i => {
      if i == hers { return answer(chain, chain.ann, "15:00", "17:00", "worker") }
      answer(chain, chain.max, "15:00", "17:00", "manager")
    })

    expect statuses[1 - hers] == "204"
    if statuses[hers] == "204" {
      expect waiting(chain.pat) == ["15:00-17:00 payroll"]
      expect statement(chain.ann, "22").int_at("explanations.1.by") == chain.ann.id
    } else {
      expect statuses[hers] == "nothing_to_explain" and causes(chain.ann) == ["agreed_on_manager"]
    }
  })
}

test "an explanation that's sent again with its key is recorded once" {
  with_ann_clocking([("09:00", "15:00")], chain => {
    repeating = Person { ..chain.ann, client: chain.ann.client.with_header("idempotency-key", "k") }
    for _ in 0..2 {
      expect answer(chain, repeating, "15:00", "17:00", "manager") == "204"
    }

    expect on_record(chain.ann) == 1
  })
}
