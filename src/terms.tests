import keys { KeyChecks }
import server/scenarios
import ./scene { admin, fake_keys, publish, with_chain }

with scenarios
with Keys, KeyChecks = fake_keys()

const three_days: Str =
  `{"tiers":[{"under_days":3,"added":5,"cut":75,"moved":5}],"grace_minutes":0,"break_minutes":20}`

test "the admin sets a policy from a day on" {
  with_chain(chain => {
    expect chain.max.client.put("/policy/2027-03-02", three_days).status() == 403
    expect admin().put("/policy/2027-02-28", three_days).text_at("code") == "too_soon"
    expect admin().put("/policy/2027-03-02", three_days.replace("75", "-1")).status() == 400
    expect admin().put("/policy/2027-03-02", three_days).status() == 204

    expect chain.ann.client.get("/policy/2027-03-01").int_at("tiers.size") == 3
    expect chain.ann.client.get("/policy/2027-03-09").body == three_days
  })
}

test "once there's a schedule, a new policy needs full notice" {
  with_chain(chain => {
    _ = publish(chain.max, chain.north, chain.ann, "14 09:00", "14 17:00")
    expect admin().put("/policy/2027-03-14", three_days).text_at("code") == "too_soon"
    expect admin().put("/policy/2027-03-15", three_days).status() == 204
  })
}

test "the crew are hired with a wage, and only payroll changes it" {
  with_chain(chain => {
    expect admin().post("/accounts", `{"name":"cy","role":"crew"}`).status() == 400
    expect admin().post("/accounts", `{"name":"di","role":"manager","hourly_cents":1}`).status()
      == 400

    (path, body) = ("/workers/{chain.ann.id}/wage/2027-03-08", `{"hourly_cents":1800}`)
    expect [chain.ann, chain.max, chain.pat].map(each => each.client.put(path, body).status())
      == [403, 403, 204]
    expect chain.pat.client.put("/workers/{chain.max.id}/wage/2027-03-08", body).status() == 404
  })
}

test "a new policy needs its own longest notice too, and never begins today" {
  with_chain(chain => {
    no_tiers = `{"tiers":[],"grace_minutes":0,"break_minutes":0}`
    expect admin().put("/policy/2027-03-01", no_tiers).status() == 204
    _ = publish(chain.max, chain.north, chain.ann, "14 09:00", "14 17:00")

    expect admin().put("/policy/2027-03-03", three_days).text_at("code") == "too_soon"
    expect admin().put("/policy/2027-03-04", three_days).status() == 204
    expect admin().put("/policy/2027-03-01", no_tiers).text_at("code") == "too_soon"
    expect admin().put("/policy/2027-03-02", no_tiers).status() == 204
  })
}

test "a day has the latest policy to begin by then, as it was last set" {
  with_chain(chain => {
    (second, third) = (three_days.replace("75", "80"), three_days.replace("75", "90"))
    for (day, body) in [("10", second), ("05", three_days), ("10", third)] {
      expect admin().put("/policy/2027-03-{day}", body).status() == 204
    }

    expect chain.ann.client.get("/policy/2027-03-09").body == three_days
    expect chain.ann.client.get("/policy/2027-03-10").body == third
  })
}
