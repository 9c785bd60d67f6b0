// The admin adds accounts, and hands out their tokens.
import error
import json { Json }
import sql { Row }
import server/auth
import server/db { Page, Tx }
import server/http { Created, Staff }
import server/owned
import server/row
import server/verbs { Verbs }
import ./access { Colleague, Member, Role }
import ./pay { HourlyCents }

pub fn add_routes(edit router: http.Router<Text>) {
  router.read("GET /accounts", list_accounts)
  router.change("POST /accounts", add_account)
  router.change("DELETE /accounts/:id/token", end_token)

  // A token is never stored, so a retry can't be sent the same one. It gets a new one.
  router.change("POST /accounts/:id/token", replace_token, key: :ignored)
}

type Name = Text where 1 <= it.char_count() <= 100

data NewAccount is Json { name: Name, role: Role, hourly_cents: HourlyCents? }
data Added is Json, Row { id: Int }

fn add_account(admin: Staff<Text>, edit tx: Tx, new: NewAccount) -> Created<Added> {
  if (new.role == :crew) != (new.hourly_cents is not none) {
    fail error.bad_request("The crew need an hourly_cents, and other roles have none.")
  }

  added = row.required(tx.execute_one<Added>("""
    insert into {access.accounts_for_admin(admin)} (name, role) values ({new.name}, {new.role})
    returning *
    """))
  if new.hourly_cents is some(cents) { tx.execute(access.starting_wage(admin, added.id, cents)) }
  Created(added)
}

// The account's last token stops working. `must_change` fails with 404 if no row matches.
fn replace_token(admin: Staff<Text>, edit tx: Tx, id: Int) -> http.Response {
  token = auth.new_token()
  tx.must_change(
    "update {access.accounts_for_admin(admin)} set token_hash = {token.hash} where id = {id}"
  )
  http.json_with_token(201, "token", token)
}

// The account stays, so that someone who has left is still paid for their last week.
fn end_token(admin: Staff<Text>, edit tx: Tx, id: Int) {
  tx.must_change("update {access.accounts_for_admin(admin)} set token_hash = null where id = {id}")
}

fn list_accounts(_: Member, paging: owned.Wanted<500>) -> Page<Colleague> {
  db.page<Colleague>(access.colleagues(), "id", paging.page())
}
