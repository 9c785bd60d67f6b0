// Generated stories of Ann's Sunday the 21st, Monday and Tuesday, in New York. Each step goes
// through the routes and the database, and what they reply is compared with the plain model.
import json { Json }
import keys { KeyChecks }
import random
import server/scenarios { Reply, move_clock }
import server/test_db
import ./pay { Pay }
import ./plain {
  Cost, Entry, Event, Item, Line, Matching, Model, Period, Remark, Remarks, place_among, place_in,
}
import ./scene {
  Chain, Person, admin, ask, close_week, fake_keys, offer, punch_in, statement, unexplained,
  with_chain_in,
}

with scenarios
with Keys, KeyChecks = fake_keys()

// Each week's Monday, and its days on which anything happens.
const weeks: List<(Text, List<Int>)> = [("15", [21]), ("22", [22, 23])]

// Shifts and stretches start and end at these minutes, which are close enough around each midnight
// to fall on both sides of the grace and of a break.
const offsets = [-600, -360, -240, -120, -30, -15, -5, -3, 0, 2, 3, 5, 6, 120, 360, 600]
const marks = offsets.map(each => 22 * 1440 + each) + offsets.map(each => 23 * 1440 + each)

// Summer time begins on the 14th.
fn moment_of(minute: Int) -> Moment {
  behind = if minute < 14 * 1440 + 120 { 5h } else { 4h }
  scene.moment("01 00:00") + 1m * (minute - 1440) + behind
}

fn minute_of(moment: Moment) -> Int { (moment - moment_of(21 * 1440)).seconds() / 60 + 21 * 1440 }

fn times(start: Int, end: Int) -> json.Writer {
  json.object().put("starts_at", "{moment_of(start)}").put("ends_at", "{moment_of(end)}")
}

fn hours_of(period: Period) -> Text {
  times(period.start, period.end).put("branch_id", period.branch).finish()
}

fn pick(edit rng: random.Rng, choices: [Int]) -> Int { choices[rng.below(choices.size)] }

data Story { chain: Chain, rng: random.Rng, model: Model = Model {}, clocked_at: Int = 0 }

fn Story.one_in(edit self, n: Int) -> Bool { @rng.below(n) == 0 }

fn Story.any_branch(edit self) -> Int {
  pick(edit @rng, [@chain.north, @chain.north, @chain.south])
}

// Most keep a part of the shift that they replace, so that one which has begun can be changed too.
fn Story.new_hours(edit self, replaced: Period?) -> Period {
  var start = pick(edit @rng, marks[..marks.size - 1]), branch = @any_branch()
  if replaced is some(shift) and not @one_in(3) {
    start = shift.start
    if not @one_in(3) { branch = shift.branch }
  }

  ends = marks.filter(mark => start < mark <= start + 1440)
  end = @rng.choice(ends.first_items(12)) else start + 60
  Period { branch, start, end }
}

// ## The schedule

fn Story.publish(self, worker: Person, new: Period) -> Reply {
  shift = times(new.start, new.end).put("worker_id", worker.id).finish()
  @chain.max.client.post("/branches/{new.branch}/shifts", "\{\"shifts\":[{shift}]}")
}

fn Story.send_change(self, before: Period?, after: Period?, is_request: Bool) -> Reply {
  max = @chain.max.client
  if is_request {
    asked = ask(@chain.ann, before?.id, after.map(each => hours_of(each)))
    if asked.status() != 201 { return asked }
    return max.post("/requests/{asked.int_at("id")}/approve", "")
  }

  match (before, after) {
    (some(shift), some(new)) => max.put("/shifts/{shift.id}", hours_of(new))
    (some(shift), none) => max.delete("/shifts/{shift.id}")
    (none, some(new)) => @publish(@chain.ann, new)
    (none, none) => panic("it's a change")
  }
}

// Makes the change as a trade with someone new. Ann offers it, unless `is_hers` is false or she has
// nothing to give.
fn Story.send_trade(self, before: Period?, after: Period?, is_hers: Bool) -> Reply {
  (ann, partner) = (@chain.ann, scene.add_person("cy", "crew"))
  theirs: Int? = if after is some(new) { @publish(partner, new).int_at("ids.0") } else { none }
  (offered, approver) = match (before?.id, theirs) {
    (some(id), _) if is_hers or theirs is none => (offer(ann, id, partner, theirs), partner)
    (hers, some(id)) => (offer(partner, id, ann, hers), ann)
    _ => panic("it's a change")
  }

  var reply = offered
  if reply.status() == 201 {
    reply = approver.client.post("/requests/{reply.int_at("id")}/approve", "")
  }

  // The partner won't come, and mustn't hold up the closing.
  for row in test_db.rows("select id from shift where worker_id = {partner.id}") {
    expect @chain.max.client.delete("/shifts/{row[0] else ""}").status() == 204
  }

  reply
}

fn Story.change_a_shift(edit self) {
  before: Period? = if @one_in(3) { none } else { @rng.choice(@model.shifts) }
  var after: Period? = if before is not none and @one_in(3) { none } else { @new_hours(before) }
  if before is none and @one_in(3) { after = @rng.choice(@model.events)?.before else after }
  is_request = @one_in(5)
  is_to_come = [before, after].all(shift => (shift?.start else @model.now) >= @model.now)
  reply = if is_request and is_to_come and @one_in(2) {
    is_hers = @one_in(2)
    @send_trade(before, after, is_hers)
  } else {
    @send_change(before, after, is_request)
  }

  var shifts = @model.shifts.filter(shift => shift != before)
  if marks.any(mark => mark < @model.now and place_in(before, mark) != place_in(after, mark)) {
    expect reply.text_at("code") == "in_the_past"
    return
  }

  if marks.any(mark => place_in(after, mark) != 0 and place_among(shifts, mark) != 0) {
    expect reply.text_at("code") == "overlap"
    return
  }

  expect reply.status() == if before is none and not is_request { 201 } else { 204 }
  saved = @chain.ann.client.get("/changes")
  if edit after is some(shift) {
    shift.id = saved.int_at("items.0.shift_id")
    shifts.push(shift)
  }

  id = saved.int_at("items.0.id")
  @model.events.push(Event { id, before, after, is_request, minute: @model.now, shifts })
  @model.shifts = shifts
}

fn Story.accept_a_change(edit self) {
  if @model.events.is_empty() { return }
  at = max(@model.events.size - 1 - @rng.below(3), 0)
  event = @model.events[at]
  shift_id = event.after?.id else event.before?.id
  is_superseded =
    @model.events[at + 1..].any(later => not later.is_request and later.before?.id == shift_id)

  status = @chain.ann.client.post("/changes/{event.id}/accept", "").status()
  if event.accepted_on is not none {
    expect status == 204
  } else if event.is_request or is_superseded {
    expect status == 409
  } else {
    expect status == 204
    @model.events[at].accepted_on = @model.now / 1440
  }
}

fn Story.set_a_wage(edit self) {
  (day, cents) = (pick(edit @rng, [15, 21, 22, 23, 24]), @rng.between(1000, 2500))
  body = json.object().put("hourly_cents", cents).finish()
  expect @chain.pat.client.put("/workers/{@chain.ann.id}/wage/2027-03-{day}", body).status() == 204
  @model.wages[day] = cents
}

// ## The clock

// Moves time on to `minute`, from which Ann is at `place`. Clocking out rounds up.
fn Story.go_to(edit self, minute: Int, place: Int) {
  move_clock(moment_of(minute) - 30s - Clock.now())
  if @clocked_at != 0 {
    @model.stretches[@model.stretches.size - 1].end = minute
    if place != @clocked_at {
      expect @chain.ann.client.post("/clock/out", "").status() == 200
    }
  }

  move_clock(30s)
  if place != 0 and place != @clocked_at {
    id = punch_in(@chain.ann, place).int_at("id")
    @model.stretches.push(Period { id, branch: place, start: minute, end: minute })
  }

  @clocked_at = place
  @model.now = minute
}

// Ann mostly follows the schedule.
fn Story.next_place(edit self, minute: Int) -> Int {
  match @rng.below(10) {
    0 | 1 => @clocked_at
    2 => 0
    3 => @any_branch()
    else => place_among(@model.shifts, minute)
  }
}

// ## Statements

data Listed is Json {
  starts_at: Moment,
  ends_at: Moment,
  posted_branch_id: Int?,
  promised_branch_id: Int?,
  scheduled_branch_id: Int?,
  worked_branch_id: Int?,
  hourly_cents: Int = 0,  // A manager is sent none.
  cause: Text,
  notice_days: Int?,
  premium_percent: Int,
}

fn lines_in(differences: Str) -> List<Line> {
  json.decode<List<Listed>>(differences).map(each => Line {
    start: minute_of(each.starts_at),
    end: minute_of(each.ends_at),
    entry: Entry {
      places: [
        each.posted_branch_id else 0,
        each.promised_branch_id else 0,
        each.scheduled_branch_id else 0,
        each.worked_branch_id else 0,
      ],
      wage: each.hourly_cents,
      cause: each.cause,
      notice: each.notice_days,
      percent: each.premium_percent,
    },
  })
}

data Says is Json { worker_says: Remark?, manager_says: Remark?, waiting_for: Text }

fn items_in(listed: Reply) -> List<Item> {
  says = json.decode<List<Says>>(listed.json_at("items"))
  lines = lines_in(listed.json_at("items"))
  List.filled_by(lines.size, at => Item {
    line: lines[at],
    remarks: Remarks { worker: says[at].worker_says, manager: says[at].manager_says },
    waiting_for: says[at].waiting_for,
  })
}

data Recorded is Json { starts_at: Moment, ends_at: Moment, answer: Text, note: Text, by: Int }

fn explanations_in(shown: Reply) -> List<(Int, Int, Remark)> {
  json.decode<List<Recorded>>(shown.json_at("explanations")).map(each => {
    Recorded { starts_at, ends_at, answer, note, by } = each
    (minute_of(starts_at), minute_of(ends_at), Remark { answer, note, by })
  })
}

data Numbered { id: Int }
data Promised { branch_id: Int, starts_at: Moment, ends_at: Moment }
data Match { promised: Promised, worked: List<Numbered> }
data Matches is Json { shifts: List<Match>, unpromised: List<Numbered> }

fn matching_in(matches: Str) -> Matching {
  Matches { shifts, unpromised } = json.decode<Matches>(matches)
  Matching {
    shifts: shifts.map(found => {
      Promised { branch_id, starts_at, ends_at } = found.promised
      shift = Period { branch: branch_id, start: minute_of(starts_at), end: minute_of(ends_at) }
      (shift, found.worked.map(each => each.id))
    }),
    unpromised: unpromised.map(each => each.id),
  }
}

fn pay_in(reply: Reply, path: Str) -> (Int, Int, Int) {
  pay = json.decode<Pay>(reply.json_at(path))
  (pay.worked_minutes, pay.wage_cents, pay.premium_cents)
}

// Max runs both branches, and Sue only South.
fn Story.is_on_list_of(self, person: Person, entry: Entry) -> Bool {
  entry.cause == "unexplained"
    and (person.id != @chain.sue.id or entry.places[2..].has(@chain.south))
}

fn Story.compare_lists(self, monday: Str, lines: [Line]) {
  (path, items) = ("/weeks/2027-03-{monday}/unexplained", @model.items(lines))
  for person in [@chain.pat, @chain.ann] { expect items_in(person.client.get(path)) == items }
  for wanted in ["payroll", "worker", "manager", "both"] {
    expect items_in(@chain.pat.client.get("{path}?waiting_for={wanted}"))
      == items.filter(item => item.waiting_for == wanted)
  }

  for manager in [@chain.max, @chain.sue] {
    var theirs = items.filter(item => @is_on_list_of(manager, item.line.entry))
    for edit item in theirs { item.line.entry.wage = 0 }
    expect items_in(manager.client.get(path)) == theirs
  }
}

fn costs_shown(person: Person, monday: Str, branch: Int) -> List<Cost> {
  shown = person.client.get("/weeks/2027-03-{monday}/branches/{branch}/premiums")
  json.decode<List<Cost>>(shown.json_at("rows"))
}

// Ann's partners in trades earn premiums too. They aren't in the model, so their statements stand
// in for it.
fn Story.compare_costs(self, monday: Str, anns: [Line]) {
  Chain { north, south, pat, max, sue, .. } = @chain
  var lines = copy anns
  for row in test_db.rows("select id from account where name = 'cy'") {
    shown = pat.client.get("/weeks/2027-03-{monday}/workers/{row[0] else ""}")
    lines += lines_in(shown.json_at("differences"))
  }

  var all = List<Cost>()
  for branch in [north, south] {
    rows = costs_shown(pat, monday, branch)
    expect rows == plain.costs_at(branch, lines)
    expect costs_shown(max, monday, branch)
      == plain.costs_for_manager([north, south], branch, lines)
    all += rows
  }

  expect costs_shown(sue, monday, south) == plain.costs_for_manager([south], south, lines)

  // Wherever it counts, each minute that earns a premium is in one row, at its own percentage.
  for percent in 1..=100 {
    expect all.filter(row => row.premium_percent == percent).sum(row => row.minutes)
      == lines.filter(line => line.entry.percent == percent).sum(line => line.end - line.start)
  }
}

fn Story.compare_statements(self) {
  promised = @model.promised_shifts([21, 22, 23])
  for (monday, days) in weeks {
    (shown, lines) = (statement(@chain.ann, monday), @model.lines(days))
    expect lines_in(shown.json_at("differences")) == lines
    expect pay_in(shown, "earned") == @model.pay(days, lines)
    expect matching_in(shown.json_at("matches")) == @model.matching(promised, days)
    expect explanations_in(shown) == @model.explanations.filter(each => days.has(each.0 / 1440))
    @compare_lists(monday, lines)
    @compare_costs(monday, lines)
  }
}

// ## Explanations

fn Story.explain(edit self, person: Person, start: Int, end: Int) {
  answer = ["manager", "manager", "worker", "worker", "clock"][@rng.below(5)]
  remark = Remark { answer, note: "note {@model.explanations.size}", by: person.id }
  body = times(start, end).put("answer", answer).put("note", remark.note).finish()
  reply = person.client.post("/workers/{@chain.ann.id}/explanations", body)

  is_ann = person.id == @chain.ann.id
  is_open = @model.entries(start, end).all(found => {
    entry = found else return false
    @is_on_list_of(person, entry)
      or (is_ann and ["grace", "meal_break", "not_accepted"].has(entry.cause))
  })

  if start < 22 * 1440 < end or not is_open {
    expect reply.text_at("code") == "nothing_to_explain"
    return
  }

  expect reply.status() == 204
  @model.explanations.push((start, end, remark))
  for minute in start..end {
    was = @model.remarks_at(minute)
    @model.remarks[(minute, @model.places(minute))] = if is_ann {
      Remarks { ..was, worker: remark }
    } else {
      Remarks { ..was, manager: remark }
    }
  }
}

// Several people answer for some or all of a difference, and sometimes run on past its end.
fn Story.explain_some(edit self) {
  for line in @model.lines([21, 22, 23]) {
    if not @one_in(4) { continue }
    for _ in 0..4 {
      person = [@chain.ann, @chain.ann, @chain.max, @chain.sue][@rng.below(4)]
      start = if @one_in(3) { @rng.between(line.start, line.end - 1) } else { line.start }
      @explain(person, start, max(line.end + pick(edit @rng, [-2, 0, 0, 0, 2]), start + 1))
    }
  }
}

// ## Payroll

// Takes a stretch away, or moves it to another branch or to end at another time.
fn Story.correct_a_stretch(edit self) {
  removed = @rng.choice(@model.stretches) else return
  added: Period? = if @one_in(4) { none } else { @new_hours(removed) }
  lists = "\"remove\":[{removed.id}],\"add\":[{added.map(each => hours_of(each)) else ""}]"
  path = "/workers/{@chain.ann.id}/corrections"
  reply = @chain.pat.client.post(path, "\{{lists},\"note\":\"mended\"}")

  var stretches = @model.stretches.filter(each => each != removed)
  if marks.any(mark => place_in(added, mark) != 0 and place_among(stretches, mark) != 0) {
    expect reply.text_at("code") == "overlap"
    return
  }

  expect reply.status() == 204
  if added is some(period) {
    id = test_db.rows("select max(id) from stretch")[0][0]?.to_int() else panic("it's an id")
    stretches.push(Period { ..period, id })
  }

  @model.stretches = stretches
}

fn Story.settle(edit self, start: Int, end: Int) {
  initiator: Text = if @one_in(2) { "manager" } else { "worker" }
  body = times(start, end).put("initiator", initiator).put("note", "asked both").finish()
  reply = @chain.pat.client.post("/workers/{@chain.ann.id}/settlements", body)

  places = List.filled_by(end - start, at => @model.places(start + at))
  if start < 22 * 1440 < end or places.any(each => each.0 == each.1) {
    expect reply.text_at("code") == "nothing_to_settle"
    return
  }

  expect reply.status() == 204
  for at, each in places { @model.findings[(start + at, each)] = initiator }
}

// Settles some or all of a difference, and sometimes runs on past its end.
fn Story.settle_some(edit self) {
  for line in @model.lines([21, 22, 23]) {
    if not @one_in(3) { continue }
    start = if @one_in(2) { line.start } else { @rng.between(line.start, line.end - 1) }
    @settle(start, max(line.end + pick(edit @rng, [-2, 0, 0, 2]), start + 1))
  }
}

fn Story.close_weeks(edit self) {
  for (monday, days) in weeks {
    open = @model.items(@model.lines(days))
    expect items_in(unexplained(@chain, monday)) == open
    for Item { line, .. } in open {
      expect close_week(@chain.pat, monday).text_at("code") == "unexplained"
      @settle(line.start, line.end)
    }

    expect close_week(@chain.pat, monday).status() == 200
    payslips = @chain.ann.client.get("/payslips?monday=2027-03-{monday}")
    amounts =
      List.filled_by(payslips.int_at("items.size"), at => pay_in(payslips, "items.{at}.due"))
    total = (amounts.sum(each => each.0), amounts.sum(each => each.1), amounts.sum(each => each.2))
    expect total == @model.pay(days, @model.lines(days))
    expect pay_in(statement(@chain.ann, monday), "paid") == total
  }
}

// ## A story

// The days are on both sides of each tier's limit, and the times on both sides of UTC's midnight.
fn Story.plan(edit self) {
  for day in [2, 7, 8, 9, 14, 15, 16, 18, 19, 20] {
    for minute in [day * 1440 + 1, day * 1440 + 1439] {
      @go_to(minute, 0)
      for _ in 0..@rng.below(3) { @change_a_shift() }
      if @one_in(3) { @accept_a_change() }
      if @one_in(6) { @set_a_wage() }
    }
  }
}

fn Story.work(edit self) {
  midway = pick(edit @rng, marks)
  for mark in marks {
    @go_to(mark, @next_place(mark))
    if @one_in(2) { @change_a_shift() }
    if @one_in(6) { @accept_a_change() }
    if mark == midway {
      @explain_some()
      @compare_statements()
    }
  }

  @go_to(23 * 1440 + 660, 0)
}

fn Story.run_payroll(edit self) {
  @explain_some()
  @settle_some()
  for _ in 0..2 { @correct_a_stretch() }
  @explain_some()
  @set_a_wage()
  @compare_statements()
  @close_weeks()
}

fn play(seed: u64) {
  with_chain_in("America/New_York", chain => {
    expect admin().put("/policy/2027-03-23", json.encode(plain.terms_on(23))).status() == 204
    var story = Story { chain, rng: random.new(seed) }
    story.plan()
    story.work()
    story.compare_statements()

    story.go_to(29 * 1440 + 60, 0)
    story.run_payroll()
    for (monday, _) in weeks {
      expect chain.pat.client.post("/weeks/2027-03-{monday}/reopen", "").status() == 204
    }

    story.run_payroll()
    story.compare_statements()
  })
}

test "two weeks agree with the model, through the routes" {
  set_time_limit(10m)
  play(u64(each(0..24)))
}

test "so do two weeks that haven't been tried before" (seed: u64) {
  set_time_limit(10m)
  play(seed)
}
