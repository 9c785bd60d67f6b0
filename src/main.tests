import json
import server/scenarios { anonymous }
import ./scene { add_person, admin, fake_keys, with_chain, with_server }

with scenarios
with Keys, KeyChecks = fake_keys()

test "only the admin adds branches, and each name is used once" {
  with_server(() => {
    body = `{"name":"North"}`
    expect anonymous().post("/branches", body).status() == 401
    expect add_person("pat", "payroll").client.post("/branches", body).status() == 403
    expect admin().post("/branches", body).status() == 201
    expect admin().post("/branches", body).text_at("code") == "name_taken"
  })
}

test "only the admin hands out tokens, and a new token ends the last one" {
  with_server(() => {
    ann = add_person("ann", "crew")
    expect ann.client.post("/accounts/{ann.id}/token", "").status() == 403
    expect admin().post("/accounts/{ann.id}/token", "").status() == 201
    expect ann.client.post("/accounts/{ann.id}/token", "").status() == 401
  })
}

test "someone who has left can't sign in, but keeps their account" {
  with_chain(chain => {
    expect chain.ann.client.get("/branches").text_at("items.1.name") == "South"
    expect admin().delete("/accounts/{chain.ann.id}/token").status() == 204
    expect chain.ann.client.get("/branches").status() == 401
    expect chain.bo.client.get("/accounts").json_at("items.1")
      == `{"id":2,"name":"ann","role":"crew"}`
  })
}

test "only the admin says who runs a branch, and it has to be a manager" {
  with_chain(chain => {
    managers = "/branches/{chain.north}/managers"
    expect chain.sue.client.put("{managers}/{chain.sue.id}", "").status() == 403
    expect admin().put("{managers}/{chain.ann.id}", "").status() == 404
    expect admin().delete("{managers}/{chain.max.id}").status() == 204
    expect admin().delete("{managers}/{chain.max.id}").status() == 404
  })
}

test "dates and times at the ends of their ranges are refused, and never break a route" {
  with_chain(chain => {
    day = each("0000-01-03", "1999-12-27", "3000-01-06", "9999-12-27")
    pat = chain.pat.client
    expect pat.get("/weeks/{day}/workers/{chain.ann.id}").status() == 404
    expect pat.post("/weeks/{day}/close", "").status() == 404
    expect pat.post("/weeks/{day}/reopen", "").status() == 404
    expect pat.get("/payslips?monday={day}").status() == 404
    expect pat.get("/policy/{day}").status() == 400

    hours = json.object()
      .put("branch_id", chain.north)
      .put("starts_at", "{day}T09:00:00Z")
      .put("ends_at", "{day}T17:00:00Z")
      .finish()
    expect scene.ask(chain.ann, none, hours).status() == 400
    expect pat.get("/weeks/2999-12-30/workers/{chain.ann.id}").status() == 200
  })
}
