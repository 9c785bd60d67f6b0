// Generated stories of Ann's Monday the 22nd, in which requests and trades wait for an answer while
// her manager changes her shifts. Times are hours of that day.
import json { Json }
import keys { KeyChecks }
import random { Rng }
import server/scenarios { Reply }
import ./plain { Period, place_among, place_in }
import ./scene { Chain, answer, ask, fake_keys, hours_json, offer, try_publish, with_chain }

with scenarios
with Keys, KeyChecks = fake_keys()

const day_hours = List.filled_by(12, at => 9 + at)

fn when(hour: Int) -> Text { "22 {hour.zero_pad(2)}:00" }

fn hour_of(moment: Moment) -> Int { (moment - scene.moment(when(0))).seconds() / 3600 }

fn hours_of(period: Period) -> Text {
  hours_json(period.branch, when(period.start), when(period.end))
}

// A change to a shift, whether it's asked for or made.
data Move { before: Period?, after: Period? }

fn Move.alters_the_past(self, now: Int) -> Bool {
  day_hours.any(hour => hour < now and place_in(@before, hour) != place_in(@after, hour))
}

fn Move.is_about(self, asked: Move) -> Bool {
  (@before is some(shift) and shift.id == asked.before?.id) or day_hours.any(hour => {
    place_in(@after, hour) != 0 and place_in(@after, hour) == place_in(asked.after, hour)
  })
}

data Request { id: Int, move: Move }
data Story { chain: Chain, rng: Rng, now: Int = 0, pending: List<Request> = [] }

data Posted is Json { id: Int, branch_id: Int, starts_at: Moment, ends_at: Moment }

fn Story.shifts(self) -> List<Period> {
  listed = @chain.ann.client.get("/weeks/2027-03-22/shifts?worker_id={@chain.ann.id}")
  json.decode<List<Posted>>(listed.json_at("items")).map(each => Period {
    id: each.id,
    branch: each.branch_id,
    start: hour_of(each.starts_at),
    end: hour_of(each.ends_at),
  })
}

fn Story.any_move(edit self, shifts: [Period]) -> Move {
  before: Period? = if @rng.below(3) == 0 { none } else { @rng.choice(shifts) }
  if before is not none and @rng.below(4) == 0 { return Move { before, after: none } }

  var start = @rng.between(@now, 18)
  var branch = if @rng.below(4) == 0 { @chain.south } else { @chain.north }
  if before is some(shift) and @rng.below(2) == 0 {
    start = shift.start
    branch = shift.branch
  }

  Move { before, after: Period { branch, start, end: start + @rng.between(1, 3) } }
}

fn Story.ask_for_a_change(edit self) {
  move = @any_move(@shifts())
  reply = ask(@chain.ann, move.before?.id, move.after.map(each => hours_of(each)))
  if reply.status() == 201 { @pending.push(Request { id: reply.int_at("id"), move }) }
}

// Most are left pending. A request never holds one up.
fn Story.offer_a_trade(edit self) {
  shift = @rng.choice(@shifts()) else return
  offered = offer(@chain.ann, shift.id, @chain.bo, none)
  if offered.status() == 201 and @rng.below(4) == 0 {
    expect answer(@chain.bo, offered.int_at("id"), "approve").status() == 204
  }
}

fn Request.is_open(self, shifts: [Period], now: Int) -> Bool {
  (@move.before is none or shifts.any(shift => shift == @move.before))
    and not @move.alters_the_past(now)
}

// This also shows that `is_open` says which requests a manager can still approve.
fn Story.answer_a_request(edit self) {
  request = @rng.choice(@pending) else return
  verb = ["approve", "approve", "decline", "withdraw"][@rng.below(4)]
  is_open = request.is_open(@shifts(), @now)
  reply = answer(if verb == "withdraw" { @chain.ann } else { @chain.max }, request.id, verb)
  if verb == "approve" and not is_open {
    expect ["out_of_date", "in_the_past"].has(reply.text_at("code"))
  } else if reply.status() == 204 {
    @pending.retain(each => each.id != request.id)
  } else {
    expect verb == "approve" and reply.text_at("code") == "overlap"
  }
}

fn Story.send(self, move: Move) -> Reply {
  Chain { max, ann, .. } = @chain
  match (move.before, move.after) {
    (some(shift), some(new)) => max.client.put("/shifts/{shift.id}", hours_of(new))
    (some(shift), none) => max.client.delete("/shifts/{shift.id}")
    (none, some(new)) => try_publish(max, new.branch, ann, when(new.start), when(new.end))
    (none, none) => panic("it's a change")
  }
}

fn Story.amend_a_shift(edit self) {
  shifts = @shifts()
  move = @any_move(shifts)
  others = shifts.filter(shift => shift != move.before)
  in_the_way = @pending.filter(each => move.is_about(each.move) and each.is_open(shifts, @now))

  reply = @send(move)
  if move.alters_the_past(@now) {
    expect reply.text_at("code") == "in_the_past"
  } else if day_hours.any(at => place_in(move.after, at) != 0 and place_among(others, at) != 0) {
    expect reply.text_at("code") == "overlap"
  } else if in_the_way.is_empty() {
    expect reply.status() == if move.before is none { 201 } else { 204 }
    return
  } else {
    expect reply.status() == 409 and reply.text_at("code") == "request_pending"
    expect in_the_way.any(each => reply.text_at("error").starts_with("Request {each.id} "))
  }

  expect @shifts() == shifts
}

test "a manager's change is refused just when it's about a request that could be approved" {
  set_time_limit(120s)
  with_chain(chain => {
    var story = Story { chain, rng: random.new(u64(each(0..30))) }
    for hour in 9..17 {
      scene.go_to(when(hour))
      story.now = hour
      for _ in 0..7 {
        match story.rng.below(9) {
          0..=2 => story.ask_for_a_change()
          3 => story.offer_a_trade()
          4 => story.answer_a_request()
          else => story.amend_a_shift()
        }
      }
    }
  })
}
