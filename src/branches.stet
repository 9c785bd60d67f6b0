// The chain's restaurants.
import error
import json { Json }
import sql { Row }
import server/db { Page, Tx }
import server/http { Created, Staff }
import server/owned
import server/verbs { Verbs }
import ./access { Member }

pub fn add_routes(edit router: http.Router<Text>) {
  router.read("GET /branches", list_branches)
  router.change("POST /branches", add_branch)
  router.change("PUT /branches/:id/managers/:manager_id", add_manager)
  router.change("DELETE /branches/:id/managers/:manager_id", remove_manager)
}

type Name = Text where 1 <= it.char_count() <= 100

data NewBranch is Json { name: Name }
data Added is Json, Row { id: Int }

fn add_branch(admin: Staff<Text>, edit tx: Tx, new: NewBranch) -> Created<Added> {
  added = tx.execute_one<Added>("""
    insert into {access.branches_for_admin(admin)} (name) values ({new.name})
    on conflict (name) do nothing returning id
    """)
  Created(added else fail error.conflict("A branch has that name.", code: "name_taken"))
}

data Branch is Json, Row { id: Int, name: Text }

fn list_branches(_: Member, paging: owned.Wanted<500>) -> Page<Branch> {
  db.page<Branch>(access.branches(), "id", paging.page())
}

pub fn check_exists(edit tx: Tx, id: Int) {
  if tx.find<Branch>(access.branches(), id) is none {
    fail error.new(404, "There's no such branch.")
  }
}

fn add_manager(admin: Staff<Text>, edit tx: Tx, id: Int, manager_id: Int) {
  check_exists(edit tx, id)
  if not access.has_role(edit tx, manager_id, :manager) {
    fail error.new(404, "There's no such manager.")
  }

  tx.execute("""
    insert into {access.postings_for_admin(admin)} (manager_id, branch_id)
    values ({manager_id}, {id}) on conflict do nothing
    """)
}

fn remove_manager(admin: Staff<Text>, edit tx: Tx, id: Int, manager_id: Int) {
  tx.must_change("""
    delete from {access.postings_for_admin(admin)}
    where manager_id = {manager_id} and branch_id = {id}
    """)
}
