// Ann and Bo earn $16 an hour. Max runs North, Sue runs South, and Eve runs East.
import keys { KeyChecks }
import server/scenarios
import ./scene {
  Chain, Person, admin, close_week, earned, fake_keys, go_to, list_of, publish, rule_on, say,
  statement, with_three_branches, work,
}

with scenarios
with Keys, KeyChecks = fake_keys()

// Ann is promised 9 to 5 at North on the 22nd, and clocks these times. It's then the week after.
fn with_ann_clocking(stretches: [(Str, Str)], scene: fn(Chain)) {
  with_three_branches((chain, _) => {
    _ = publish(chain.max, chain.north, chain.ann, "22 09:00", "22 17:00")
    for (start, end) in stretches { work([chain.ann], chain.north, "22 {start}", "22 {end}") }
    go_to("29 09:00")
    scene(chain)
  })
}

// An answer about Ann's time on the 22nd. Returns the code of a 409, and otherwise the status.
fn answer(chain: Chain, person: Person, start: Str, end: Str, said: Str) -> Text {
  reply = say(person, chain.ann, "22 {start}", "22 {end}", said)
  if reply.status() == 409 { reply.text_at("code") } else { "{reply.status()}" }
}

fn causes(worker: Person) -> List<Text> {
  shown = statement(worker, "22")
  List.filled_by(shown.int_at("differences.size"), at => shown.text_at("differences.{at}.cause"))
}

fn premium(worker: Person) -> Int { earned(worker, "22").premium_cents }

fn on_record(worker: Person) -> Int { statement(worker, "22").int_at("explanations.size") }

fn is_held_up(chain: Chain) -> Bool { close_week(chain.pat, "22").text_at("code") == "unexplained" }

test "where both say that a manager sent her home, payroll has nothing to do" {
  with_ann_clocking([("09:00", "15:00")], chain => {
    expect answer(chain, chain.ann, "15:00", "17:00", "manager") == "204"
    expect premium(chain.ann) == 0 and is_held_up(chain)

    expect answer(chain, chain.max, "15:00", "17:00", "manager") == "204"
    expect causes(chain.ann) == ["agreed_on_manager"] and premium(chain.ann) == 3200
    expect statement(chain.ann, "22").text_at("differences.0.initiator") == "manager"
    for person in [chain.ann, chain.max, chain.pat] {
      expect list_of(person).json_at("items") == "[]"
    }

    expect close_week(chain.pat, "22").int_at("payslips") == 1
    expect chain.ann.client.get("/payslips").int_at("items.0.due.premium_cents") == 3200
    expect statement(chain.ann, "22").json_at("settlements") == "[]"
  })
}

test "an answer can change until the two agree, and payroll has the last word" {
  with_ann_clocking([("09:00", "15:00")], chain => {
    expect answer(chain, chain.max, "15:00", "17:00", "worker") == "204"
    expect is_held_up(chain)
    expect answer(chain, chain.ann, "15:00", "17:00", "manager") == "204"
    expect answer(chain, chain.ann, "15:00", "17:00", "worker") == "204"
    expect causes(chain.ann) == ["agreed_on_worker"] and premium(chain.ann) == 0

    for person in [chain.ann, chain.max] {
      expect answer(chain, person, "15:00", "17:00", "manager") == "nothing_to_explain"
    }

    expect rule_on(chain.pat, chain.ann, "22 15:00", "22 17:00", "manager").status() == 204
    expect causes(chain.ann) == ["settled_on_manager"] and premium(chain.ann) == 3200
    expect on_record(chain.ann) == 3
  })
}

test "an explanation that covers several differences is on the statement once, as it was made" {
  with_ann_clocking([("17:00", "19:00")], chain => {
    expect answer(chain, chain.ann, "16:00", "18:00", "clock") == "204"
    go_to("29 10:00")
    expect answer(chain, chain.max, "09:00", "10:00", "worker") == "204"

    shown = statement(chain.ann, "22")
    expect shown.json_at("explanations.0")
      == json.object()
        .put("starts_at", scene.moment("22 16:00"))
        .put("ends_at", scene.moment("22 18:00"))
        .put("answer", "clock")
        .put("note", "it was clock")
        .put("by", chain.ann.id)
        .put("at", shown.text_at("explanations.0.at"))
        .finish()
    expect shown.text_at("explanations.0.at").starts_with("2027-03-29T09:00:00")
    expect shown.int_at("explanations.size") == 2
    expect shown.int_at("explanations.1.by") == chain.max.id
    expect causes(chain.ann) == ["unexplained", "unexplained"]
    for monday in ["15", "29"] {
      expect statement(chain.ann, monday).json_at("explanations") == "[]"
    }
  })
}

test "a manager of either branch answers, and the latest of them stands" {
  with_three_branches((chain, eve) => {
    _ = publish(chain.max, chain.north, chain.ann, "22 09:00", "22 17:00")
    work([chain.ann], chain.south, "22 09:00", "22 17:00")
    for manager in [chain.max, chain.sue] { expect list_of(manager).int_at("items.size") == 1 }

    expect answer(chain, eve, "09:00", "17:00", "manager") == "nothing_to_explain"
    for other in [chain.bo, chain.pat, Person { id: 1, client: admin() }] {
      expect answer(chain, other, "09:00", "17:00", "manager") == "403"
    }

    expect answer(chain, chain.max, "09:00", "17:00", "worker") == "204"
    expect answer(chain, chain.sue, "09:00", "17:00", "manager") == "204"
    expect premium(chain.ann) == 0
    expect answer(chain, chain.ann, "09:00", "17:00", "manager") == "204"
    expect premium(chain.ann) == 6400
  })
}

test "an explanation needs whole minutes in one week, a known answer, a note and a worker" {
  with_three_branches((chain, _) => {
    Chain { ann, max, .. } = chain
    _ = publish(max, chain.north, ann, "21 20:00", "22 04:00")
    go_to("22 03:00")

    expect say(ann, ann, "21 23:00", "22 00:01", "clock").text_at("code") == "nothing_to_explain"
    expect say(ann, ann, "22 02:00", "22 03:01", "clock").text_at("code") == "nothing_to_explain"
    expect say(ann, ann, "22 02:00", "22 02:00", "clock").status() == 400
    expect say(ann, ann, "22 02:00", "22 03:00", "payroll").status() == 400
    expect say(max, chain.sue, "22 02:00", "22 03:00", "clock").status() == 404
    blank = scene.times("22 02:00", "22 03:00").put("answer", "clock").put("note", "").finish()
    expect ann.client.post("/workers/{ann.id}/explanations", blank).status() == 400
    expect chain.pat.client.post("/workers/{ann.id}/explanations", blank).status() == 403
    expect on_record(ann) == 0
  })
}
