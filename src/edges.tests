// Generated stories of the night between two weeks. Payroll closes each as early as it's allowed
// to, and goes on to correct the other.
import json
import keys { KeyChecks }
import random { Rng }
import server/scenarios { move_clock }
import server/test_db
import ./plain { Rate, Terms }
import ./scene { Chain, admin, close_week, fake_keys, go_to, punch_in, unexplained, with_chain }

with scenarios
with Keys, KeyChecks = fake_keys()

// Minutes from midnight, on both sides of each grace and break that's tried.
const near_marks = [-300, -200, -30, -3, 0, 3, 30, 61, 91, 200, 241, 300]

// These reach further than a grace or a break can, but are all within one shift's length.
const far_marks = [-900, -700, -500, -300, -3, 3, 61, 300, 500]

fn moment_of(mark: Int) -> Moment { scene.moment("22 00:00") + 1m * mark }

fn pick(edit rng: Rng, choices: [Int]) -> Int { choices[rng.below(choices.size)] }

fn any_times(edit rng: Rng, marks: [Int]) -> json.Writer {
  first = rng.below(marks.size - 1)
  json.object()
    .put("starts_at", "{moment_of(marks[first])}")
    .put("ends_at", "{moment_of(pick(edit rng, marks[first + 1..]))}")
}

fn settle_and_close(chain: Chain, monday: Str) -> Int {
  listed = unexplained(chain, monday)
  for at in 0..listed.int_at("items.size") {
    var body = json.object().put("initiator", "worker").put("note", "asked both")
    for field in ["starts_at", "ends_at"] {
      body = body.put(field, listed.text_at("items.{at}.{field}"))
    }

    expect chain.pat.client.post("/workers/{chain.ann.id}/settlements", body.finish()).status()
      == 204
  }

  close_week(chain.pat, monday).status()
}

// Removes a stretch or adds one. That may well be refused.
fn try_a_correction(chain: Chain, edit rng: Rng, marks: [Int]) {
  ids = test_db.rows("select id from stretch order by id").map(row => row[0] else "")
  edits = if rng.below(2) == 0 and rng.choice(ids) is some(id) {
    "\"remove\":[{id}]"
  } else {
    "\"add\":[{any_times(edit rng, marks).put("branch_id", chain.north).finish()}]"
  }

  reply =
    chain.pat.client.post("/workers/{chain.ann.id}/corrections", "\{{edits},\"note\":\"mended\"}")
  expect reply.status() == 204 or ["week_closed", "overlap"].has(reply.text_at("code"))
}

fn is_explained(chain: Chain, monday: Str) -> Bool {
  unexplained(chain, monday).int_at("items.size") == 0
}

fn correct_beside(chain: Chain, edit rng: Rng, marks: [Int], closed_monday: Str) {
  for _ in 0..6 {
    try_a_correction(chain, edit rng, marks)
    expect is_explained(chain, closed_monday)
  }
}

// With `tiers` that ask for a month's notice, the shift counts as added.
fn play_night(seed: u64, marks: [Int], tiers: [Rate]) {
  var rng = random.new(seed)
  with_chain(chain => {
    terms = Terms {
      tiers: copy tiers,
      grace_minutes: pick(edit rng, [5, 90, 240]),
      break_minutes: pick(edit rng, [0, 35, 240]),
    }

    expect admin().put("/policy/2027-03-01", json.encode(terms)).status() == 204
    shift = any_times(edit rng, marks).put("worker_id", chain.ann.id).finish()
    expect chain.max.client.post("/branches/{chain.north}/shifts", "\{\"shifts\":[{shift}]}")
        .status()
      == 201

    punches = List.filled_by(rng.below(5), _ => pick(edit rng, marks))
    var is_clocked_in = false, is_closed = false
    for mark in marks {
      move_clock(moment_of(mark) - Clock.now())
      if punches.has(mark) {
        _ = if is_clocked_in {
          chain.ann.client.post("/clock/out", "")
        } else {
          punch_in(chain.ann, chain.north)
        }

        is_clocked_in = not is_clocked_in
      }

      if mark > 0 and not is_closed { is_closed = settle_and_close(chain, "15") == 200 }
      expect not is_closed or is_explained(chain, "15")
    }

    expect is_closed
    _ = chain.ann.client.post("/clock/out", "")
    go_to("29 09:00")
    correct_beside(chain, edit rng, marks, "15")

    expect settle_and_close(chain, "22") == 200
    expect chain.pat.client.post("/weeks/2027-03-15/reopen", "").status() == 204
    correct_beside(chain, edit rng, marks, "22")
  })
}

test "a closed week has no unexplained difference, whatever happens beside it" {
  set_time_limit(120s)
  play_night(u64(each(0..120)), near_marks, [])
}

test "nor does it gain one from turning up for added hours" {
  set_time_limit(120s)
  play_night(u64(each(0..40)), far_marks, [Rate { under_days: 30, added: 10, cut: 20, moved: 10 }])
}
