import json
import keys { KeyChecks }
import server/scenarios { start, kill }
import ./scene {
  Chain, Person, ask, earned, fake_keys, go_to, hours_json, offer, publish, statement, with_chain,
  work,
}

with scenarios
with Keys, KeyChecks = fake_keys()

fn pay_of(worked_minutes: Int, wage_cents: Int, premium_cents: Int) -> Pay {
  Pay { worked_minutes, wage_cents, premium_cents }
}

fn set_wage(chain: Chain, from_day: Str, hourly_cents: Int) {
  body = json.object().put("hourly_cents", hourly_cents).finish()
  expect chain.pat.client.put("/workers/{chain.ann.id}/wage/2027-03-{from_day}", body).status()
    == 204
}

fn delete_at(chain: Chain, when: Str, shift_id: Int) {
  go_to(when)
  expect chain.max.client.delete("/shifts/{shift_id}").status() == 204
}

fn accept_latest(worker: Person) {
  change = worker.client.get("/changes").int_at("items.0.id")
  expect worker.client.post("/changes/{change}/accept", "").status() == 204
}

test "deleting a shift and creating it again pays the same as editing it" {
  with_chain(chain => {
    anns = publish(chain.max, chain.north, chain.ann, "22 09:00", "22 17:00")
    bos = publish(chain.max, chain.north, chain.bo, "22 09:00", "22 17:00")

    go_to(each("12 09:00", "21 09:00"))
    expect chain.max.client.delete("/shifts/{bos}").status() == 204
    go_to("21 10:00")
    _ = publish(chain.sue, chain.south, chain.bo, "22 11:00", "22 19:00")
    _ = chain.max.client.put("/shifts/{anns}", hours_json(chain.south, "22 11:00", "22 19:00"))

    // Two hours are cut at 100%, and six moved and two added at 50%.
    work([chain.ann, chain.bo], chain.south, "22 11:00", "22 19:00")
    for worker in [chain.ann, chain.bo] {
      expect earned(worker, "22") == pay_of(480, 9600, 2400 + 4800)
    }
  })
}

test "a cut keeps its notice when another shift near it is saved, extended or created again" {
  with_chain(chain => {
    morning = publish(chain.max, chain.north, chain.ann, "22 06:00", "22 10:00")
    evening = publish(chain.max, chain.north, chain.ann, "22 16:00", "22 20:00")
    delete_at(chain, "12 09:00", morning)

    go_to("22 05:00")
    (end, added_cents) = each(("22 20:00", 0), ("22 21:00", 600))
    if each(false, true) {
      delete_at(chain, "22 05:00", evening)
      _ = publish(chain.max, chain.north, chain.ann, "22 16:00", end)
    } else {
      _ = chain.max.client.put("/shifts/{evening}", hours_json(chain.north, "22 16:00", end))
    }

    expect statement(chain.ann, "22").int_at("differences.0.notice_days") == 10
    expect earned(chain.ann, "22").premium_cents == 4 * 240 + added_cents
  })
}

test "a deleted shift that comes back is an edit, though another was edited in between" {
  with_chain(chain => {
    morning = publish(chain.max, chain.north, chain.ann, "22 06:00", "22 10:00")
    evening = publish(chain.max, chain.north, chain.ann, "22 16:00", "22 20:00")
    delete_at(chain, "12 09:00", morning)
    _ = chain.max.client.put("/shifts/{evening}", hours_json(chain.north, "22 16:00", "22 20:00"))

    // Two hours are cut on the day, at 100%.
    go_to("22 05:00")
    _ = publish(chain.max, chain.north, chain.ann, "22 06:00", "22 08:00")
    expect earned(chain.ann, "22").premium_cents == 2400
  })
}

test "a call-in on the day has no notice, though the same hours were once posted and withdrawn" {
  with_chain(chain => {
    _ = chain.pat.client.put("/workers/{chain.ann.id}/wage/2027-03-01", `{"hourly_cents":1600}`)
    go_to("02 09:00")
    shift = "/shifts/{publish(chain.max, chain.north, chain.ann, "22 09:00", "22 17:00")}"
    for (when, end) in [
      ("09 09:00", "22 21:00"),
      ("09 09:01", "22 17:00"),
      ("22 08:00", "22 21:00"),
    ] {
      go_to(when)
      expect chain.max.client.put(shift, hours_json(chain.north, "22 09:00", end)).status() == 204
    }

    work([chain.ann], chain.north, "22 09:00", "22 21:00")
    shown = statement(chain.ann, "22")
    expect shown.int_at("differences.0.notice_days") == 0
    expect shown.int_at("differences.0.premium_percent") == 50
    expect earned(chain.ann, "22") == pay_of(720, 19200, 3200)
  })
}

test "deleted hours keep their notice until the chain's midnight" {
  scene.with_chain_in("America/New_York", chain => {
    go_to("12 15:00")
    shifts = [chain.ann, chain.bo].map(
      worker => publish(chain.max, chain.north, worker, "22 17:00", "22 21:00")
    )

    // Midnight there is at 04:00 in UTC.
    go_to("20 23:00")
    for id in shifts {
      expect chain.max.client.delete("/shifts/{id}").status() == 204
    }

    go_to("21 03:59")
    _ = publish(chain.max, chain.north, chain.ann, "22 17:00", "22 21:00")
    go_to("21 04:00")
    _ = publish(chain.max, chain.north, chain.bo, "22 17:00", "22 21:00")

    expect statement(chain.ann, "22").int_at("differences.0.notice_days") == 10
    expect statement(chain.bo, "22").int_at("differences.0.notice_days") == 1
  })
}

test "a request or a trade earns no premium, and an accepted change keeps its own" {
  with_chain(chain => {
    monday = publish(chain.max, chain.north, chain.ann, "22 09:00", "22 17:00")
    tuesday = publish(chain.max, chain.north, chain.ann, "23 09:00", "23 17:00")

    go_to("21 09:00")
    request = ask(chain.ann, monday, hours_json(chain.north, "22 09:00", "22 13:00")).int_at("id")
    _ = chain.max.client.post("/requests/{request}/approve", "")
    _ = chain.bo.client.post(
      "/requests/{offer(chain.ann, tuesday, chain.bo, none).int_at("id")}/approve",
      "",
    )
    for worker in [chain.ann, chain.bo] {
      expect earned(worker, "22").premium_cents == 0
      expect statement(worker, "22").text_at("differences.0.initiator") == "worker"
    }

    _ = publish(chain.max, chain.north, chain.bo, "24 09:00", "24 13:00")
    change = chain.bo.client.get("/changes").int_at("items.0.id")
    expect chain.bo.client.post("/changes/{change}/accept", "").status() == 204
    expect earned(chain.bo, "22").premium_cents == 4 * 300
  })
}

test "work with no schedule is paid, each minute in its own week and at its day's wage" {
  with_chain(chain => {
    _ = chain.pat.client.put("/workers/{chain.ann.id}/wage/2027-03-08", `{"hourly_cents":1800}`)
    work([chain.ann], chain.north, "07 22:00", "08 01:00")
    expect earned(chain.ann, "01") == pay_of(120, 2400, 0)
    expect earned(chain.ann, "08") == pay_of(60, 1800, 0)
    expect statement(chain.ann, "08").text_at("differences.0.cause") == "unexplained"
  })
}

test "a stretch that's still open is paid up to now, and outlasts a crash" {
  with_chain(chain => {
    go_to("02 09:00")
    _ = scene.punch_in(chain.ann, chain.north)
    kill()
    start([])
    go_to("02 10:30")
    expect earned(chain.ann, "01") == pay_of(90, 1800, 0)
  })
}

test "only payroll and the worker see a statement" {
  with_chain(chain => {
    readers = [chain.ann.client, chain.pat.client, chain.bo.client, chain.max.client, scene.admin()]
    expect readers.map(each => each.get("/weeks/2027-03-01/workers/{chain.ann.id}").status())
      == [200, 200, 403, 403, 403]
    expect chain.max.client.get("/weeks/2027-03-01/workers/{chain.max.id}").status() == 404
  })
}

test "stretches are matched to a promised shift that was split between branches" {
  with_chain(chain => {
    shift = publish(chain.max, chain.north, chain.ann, "22 09:00", "22 17:00")
    go_to("19 09:00")
    _ = chain.max.client.delete("/shifts/{shift}")
    _ = publish(chain.max, chain.north, chain.ann, "22 09:00", "22 12:00")
    _ = publish(chain.sue, chain.south, chain.ann, "22 18:00", "22 22:00")
    work([chain.ann], chain.north, "22 09:00", "22 12:00")
    work([chain.ann], chain.south, "22 18:00", "22 22:00")
    work([chain.ann], chain.south, "24 09:00", "24 10:00")

    shown = statement(chain.ann, "22")
    expect shown.int_at("matches.shifts.size") == 1
    expect shown.text_at("matches.shifts.0.promised.ends_at") == "2027-03-22T17:00:00.000Z"
    expect shown.int_at("matches.shifts.0.worked.size") == 2
    expect shown.int_at("matches.shifts.0.worked.1.branch_id") == chain.south
    expect shown.text_at("matches.unpromised.0.starts_at") == "2027-03-24T09:00:00.000Z"
    expect earned(chain.ann, "22") == pay_of(480, 9600, 5 * 600 + 4 * 300)
  })
}

test "notice and weeks go by the chain's days, even as its clocks change" {
  scene.with_chain_in("America/New_York", chain => {
    // It's the evening of Sunday the 14th there, and summer time began that morning.
    go_to("01 15:00")
    _ = publish(chain.max, chain.north, chain.ann, "15 02:00", "15 06:00")
    work([chain.ann], chain.north, "15 02:00", "15 06:00")

    // Sunday's two hours had 13 days of notice, and Monday's had 14.
    expect earned(chain.ann, "08") == pay_of(120, 2400, 240)
    expect earned(chain.ann, "15") == pay_of(120, 2400, 0)
  })
}

test "each day of a week is priced by its own policy" {
  with_chain(chain => {
    generous = `{"tiers":[{"under_days":21,"added":200,"cut":200,"moved":200}],"grace_minutes":0,"break_minutes":0}`
    expect scene.admin().put("/policy/2027-03-05", generous).status() == 204
    _ = publish(chain.max, chain.north, chain.ann, "04 23:00", "05 01:00")
    expect earned(chain.ann, "01").premium_cents == 300 + 2400
  })
}

test "a deleted shift that began on Sunday earns its Monday hours in Monday's week" {
  with_chain(chain => {
    set_wage(chain, "01", 1600)
    delete_at(chain, "21 12:00", publish(chain.max, chain.north, chain.ann, "21 22:00", "22 06:00"))
    go_to("23 09:00")
    expect earned(chain.ann, "15") == pay_of(0, 0, 3200)
    expect earned(chain.ann, "22") == pay_of(0, 0, 9600)
  })
}

// These are the earliest and the latest shifts that can bear on a week.
test "a shift that's created again, wholly outside a week, dates that week's cut" {
  with_chain(chain => {
    early = publish(chain.max, chain.north, chain.ann, "21 00:01", "22 00:01")
    late = publish(chain.max, chain.north, chain.bo, "21 23:59", "22 23:59")
    for id in [early, late] { delete_at(chain, "10 09:00", id) }

    go_to("18 09:00")
    _ = publish(chain.max, chain.north, chain.ann, "19 16:02", "20 16:02")
    _ = publish(chain.max, chain.north, chain.bo, "23 07:58", "23 12:00")

    // Each has one minute in that week, which is cut at 50% and not at 20%.
    expect earned(chain.ann, "22").premium_cents == 10
    expect earned(chain.bo, "15").premium_cents == 10
  })
}

test "another shift is told from a deleted one, though it began three days before the week" {
  with_chain(chain => {
    other = publish(chain.max, chain.north, chain.ann, "18 09:00", "19 09:00")
    delete_at(chain, "10 09:00", publish(chain.max, chain.north, chain.ann, "21 00:01", "22 00:01"))
    delete_at(chain, "18 08:00", other)

    // This is near enough to either, and closer to the other.
    _ = publish(chain.max, chain.north, chain.ann, "19 16:02", "20 16:02")
    expect statement(chain.ann, "22").int_at("differences.0.notice_days") == 12
  })
}

test "added hours that are withdrawn earn a cut's premium only if they were accepted" {
  with_chain(chain => {
    set_wage(chain, "01", 1600)
    go_to("17 09:00")
    anns = publish(chain.max, chain.north, chain.ann, "22 17:00", "22 21:00")
    bos = publish(chain.max, chain.north, chain.bo, "22 17:00", "22 21:00")
    accept_latest(chain.ann)
    for id in [anns, bos] { delete_at(chain, "22 08:00", id) }

    go_to("23 09:00")
    expect earned(chain.ann, "22") == pay_of(0, 0, 6400)
    expect earned(chain.bo, "22") == pay_of(0, 0, 0)
  })
}

test "an acceptance counts until the chain's midnight" {
  scene.with_chain_in("America/New_York", chain => {
    go_to("17 15:00")
    for worker in [chain.ann, chain.bo] {
      _ = publish(chain.max, chain.north, worker, "22 17:00", "22 21:00")
    }

    // Neither came. Midnight there is at 04:00 in UTC.
    go_to("23 03:59")
    accept_latest(chain.ann)
    go_to("23 04:00")
    accept_latest(chain.bo)
    expect statement(chain.ann, "22").text_at("differences.0.cause") == "unexplained"
    expect statement(chain.bo, "22").text_at("differences.0.cause") == "not_accepted"
  })
}

test "a premium is priced at the wage of its own day" {
  with_chain(chain => {
    set_wage(chain, "01", 1600)
    set_wage(chain, "24", 2000)
    wednesday = publish(chain.max, chain.north, chain.ann, "24 09:00", "24 17:00")

    delete_at(chain, "24 08:00", wednesday)
    expect earned(chain.ann, "22").premium_cents == 16_000
    expect statement(chain.ann, "22").int_at("differences.0.hourly_cents") == 2000
  })
}

test "an overnight stretch is shown in both of its weeks" {
  with_chain(chain => {
    work([chain.ann], chain.north, "07 22:00", "08 01:00")
    expect ["01", "08", "15"].map(
      monday => statement(chain.ann, monday).int_at("matches.unpromised.size")
    ) == [1, 1, 0]
  })
}

test "a stretch is matched to its promised shift, though a week ends between them" {
  with_chain(chain => {
    _ = publish(chain.max, chain.north, chain.ann, "21 16:00", "22 00:00")
    shift = publish(chain.max, chain.north, chain.bo, "21 16:00", "21 23:00")
    go_to("20 09:00")
    _ = chain.max.client.put("/shifts/{shift}", hours_json(chain.north, "22 01:00", "22 08:00"))
    work([chain.ann], chain.north, "21 16:00", "22 00:02")
    work([chain.bo], chain.north, "22 01:00", "22 08:00")

    shown = statement([chain.ann, chain.bo][each(0, 1)], each("15", "22"))
    expect shown.int_at("matches.unpromised.size") == 0
    expect shown.text_at("matches.shifts.0.promised.starts_at") == "2027-03-21T16:00:00.000Z"
    expect shown.int_at("matches.shifts.0.worked.size") == 1
  })
}

test "a statement says whether each difference was cut, moved or added" {
  with_chain(chain => {
    shift = publish(chain.max, chain.north, chain.ann, "22 09:00", "22 17:00")
    go_to("21 09:00")
    _ = chain.max.client.put("/shifts/{shift}", hours_json(chain.south, "22 11:00", "22 19:00"))
    shown = statement(chain.ann, "22")
    expect [0, 1, 2].map(at => shown.text_at("differences.{at}.kind")) == ["cut", "moved", "added"]
  })
}
