// The cooperative's members, who deliver the flour. They don't sign in.
import json { Json }
import sql { Row }
import server/db { Tx }
import server/http { Created, Staff }
import server/row
import server/row_ids { Id }
import server/verbs { Verbs }
import ./access { Members }
import ./name { Name }

pub fn add_routes(edit router: http.Router<Text>) { router.change("POST /members", add_member) }

data Member is Json, Row { id: Id<Members>, name: Text }
data NewMember is Json { name: Name }

fn add_member(manager: Staff<Text>, edit tx: Tx, new: NewMember) -> Created<Member> {
  members = access.members_for(manager)
  Created(
    row.required(
      tx.execute_one<Member>("insert into {members} (name) values ({new.name}) returning *")
    )
  )
}
