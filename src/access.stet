// Who is calling, and which tables they may change. A statement takes each table from one of these
// functions, so a handler can't write to one without the right caller.
import keys
import sql
import server/auth
import server/http { Staff }
import server/row_ids
import server/tables

// In order of rank, since the library knows a role by its number.
pub type Role = lab | sales | manager

const admin_id: Str = "1"

// The first manager's token is a setting.
pub fn sign_in(request: http.SignInRequest, admin_token: keys.Key) -> auth.SignIn<Text> {
  proof = auth.verify_key("ADMIN_TOKEN", request.bearer(), admin_token) catch e {
    return auth.key_unavailable(e)
  }

  auth.by_proof_lookup(proof, _ => :found(copy admin_id, Int(Role.manager)))
}

// ## Tables

pub type Members {}
Members is tables.Shared { name = "member" }

pub Members is row_ids.Table {
  Key = Int
  fn column() -> row_ids.Column { Members.whole().ids_in("id") }
}

pub fn members_for(_: Staff<Text>) -> sql.Writable<Members, sql.Everyone> { Members.rows() }
