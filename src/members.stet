// The cooperative's members, who deliver the flour. They don't sign in.
import json { Json }
import sql { Row }
import server/db { Page, Tx }
import server/http { Created, SignedIn }
import server/owned
import server/row
import server/row_ids { Id }
import server/verbs { Verbs }
import ./access { Manager, Members, Worker }
import ./name { Name }

pub fn add_routes(edit router: http.Router<Worker>) {
  router.read("GET /members", list_members)
  router.change("POST /members", add_member)
}

data Member is Json, Row { id: Id<Members>, name: Text }
data NewMember is Json { name: Name }

fn list_members(user: SignedIn<Worker>, paging: owned.Wanted<100>) -> Page<Member> {
  db.page<Member>(access.members(user), "id", paging.page())
}

fn add_member(manager: Manager, edit tx: Tx, new: NewMember) -> Created<Member> {
  members = access.members_for(manager)
  Created(
    row.required(
      tx.execute_one<Member>("insert into {members} (name) values ({new.name}) returning *")
    )
  )
}
