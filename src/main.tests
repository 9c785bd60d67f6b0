import server/scenarios { anonymous }
import ./scene { add_person, admin, fake_keys, with_chain, with_server }

with scenarios
with Keys, KeyChecks = fake_keys()

test "only the admin adds branches, and each name is used once" {
  with_server(() => {
    body = `{"name":"North"}`
    expect anonymous().post("/branches", body).status() == 401
    expect add_person("pat", "payroll").client.post("/branches", body).status() == 403
    expect admin().post("/branches", body).status() == 201
    expect admin().post("/branches", body).text_at("code") == "name_taken"
  })
}

test "only the admin hands out tokens, and a new token ends the last one" {
  with_server(() => {
    ann = add_person("ann", "crew")
    expect ann.client.post("/accounts/{ann.id}/token", "").status() == 403
    expect admin().post("/accounts/{ann.id}/token", "").status() == 201
    expect ann.client.post("/accounts/{ann.id}/token", "").status() == 401
  })
}

test "someone who has left can't sign in, but keeps their account" {
  with_chain(chain => {
    expect chain.ann.client.get("/branches").text_at("items.1.name") == "South"
    expect admin().delete("/accounts/{chain.ann.id}/token").status() == 204
    expect chain.ann.client.get("/branches").status() == 401
    expect chain.bo.client.get("/accounts").json_at("items.1")
      == `{"id":2,"name":"ann","role":"crew"}`
  })
}

test "only the admin says who runs a branch, and it has to be a manager" {
  with_chain(chain => {
    managers = "/branches/{chain.north}/managers"
    expect chain.sue.client.put("{managers}/{chain.sue.id}", "").status() == 403
    expect admin().put("{managers}/{chain.ann.id}", "").status() == 404
    expect admin().delete("{managers}/{chain.max.id}").status() == 204
    expect admin().delete("{managers}/{chain.max.id}").status() == 404
  })
}
