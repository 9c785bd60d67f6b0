// The chain's restaurants.
import error
import json { Json }
import sql { Row }
import server/db { Tx }
import server/http { Created, Staff }
import server/verbs { Verbs }
import ./access

pub fn add_routes(edit router: http.Router<Text>) { router.change("POST /branches", add_branch) }

type Name = Text where 1 <= it.char_count() <= 100

data NewBranch is Json { name: Name }
data Added is Json, Row { id: Int }

fn add_branch(admin: Staff<Text>, edit tx: Tx, new: NewBranch) -> Created<Added> {
  added = tx.execute_one<Added>("""
    insert into {access.branches_for_admin(admin)} (name) values ({new.name})
    on conflict (name) do nothing returning id
    """)
  Created(added else fail error.conflict("A branch has that name.", code: "name_taken"))
}
