import server/scenarios { anonymous }
import ./scene { add_person, admin, fake_keys, with_server }

with scenarios
with Keys, KeyChecks = fake_keys()

test "only the admin adds branches, and each name is used once" {
  with_server(() => {
    body = `{"name":"North"}`
    expect anonymous().post("/branches", body).status() == 401
    expect add_person("pat", "payroll").client.post("/branches", body).status() == 403
    expect admin().post("/branches", body).status() == 201
    expect admin().post("/branches", body).text_at("code") == "name_taken"
  })
}

test "only the admin hands out tokens, and a new token ends the last one" {
  with_server(() => {
    ann = add_person("ann", "crew")
    expect ann.client.post("/accounts/{ann.id}/token", "").status() == 403
    expect admin().post("/accounts/{ann.id}/token", "").status() == 201
    expect ann.client.post("/accounts/{ann.id}/token", "").status() == 401
  })
}
