// Who is calling, and which tables they may change. A statement takes each table from one of these
// functions, so a handler can't write to one without the right caller.
import error
import json { Json }
import keys
import sql { Row }
import server/auth
import server/http { SignedIn, Staff }
import server/row_ids
import server/tables
import server/verbs

// ## Callers
// Anyone who is signed in may read the members, lots and orders. A `Staff` is a manager, who may
// also do the work of the other two roles.

// The library knows a role by its number, and takes the last for staff.
pub type Role = lab | sales | manager
pub Role is Json
pub Role is Row

// The migrations add this account, which is a manager's.
const admin_id: Str = "1"

data TokenOwner is Row { id: Int, role: Role }

// The admin's token is a setting. Every other is stored, as its hash.
pub fn sign_in(request: http.SignInRequest, admin_token: keys.Key) -> auth.SignIn<Text> {
  proof = auth.verify_key("ADMIN_TOKEN", request.bearer(), admin_token) catch e {
    return auth.key_unavailable(e)
  }

  if proof is not none {
    return auth.by_proof_lookup(proof, _ => :found(copy admin_id, Int(Role.manager)))
  }

  auth.by_hash(request.bearer(), hash => {
    owner = Accounts.whole().find_by_token<TokenOwner>("token_hash", hash) else return :unknown
    :found("{owner.id}", Int(owner.role))
  })
}

fn require_role(user: SignedIn<Text>, role: Role) {
  if user.role != Int(role) and user.role != Int(Role.manager) { fail error.forbidden() }
}

pub check LabWorker { pub readonly user: SignedIn<Text> }

pub LabWorker is verbs.Caller<Text> {
  checks = ["not sales"]
  fn admit(take by: SignedIn<Text>, _given: (), edit _tx: verbs.NoDatabase) -> LabWorker {
    require_role(by, :lab)
    LabWorker { user: by }
  }
}

pub check SalesOfficer { pub readonly user: SignedIn<Text> }

pub SalesOfficer is verbs.Caller<Text> {
  checks = ["not lab"]
  fn admit(take by: SignedIn<Text>, _given: (), edit _tx: verbs.NoDatabase) -> SalesOfficer {
    require_role(by, :sales)
    SalesOfficer { user: by }
  }
}

// ## Tables

pub type Accounts {}

Accounts is tables.OfMember {
  name = "account"
  member_column = "id"
}

pub fn accounts_for(manager: Staff<Text>) -> sql.Writable<Accounts, sql.Everyone> {
  Accounts.whole().for_staff(manager)
}

pub type Members {}
Members is tables.Shared { name = "member" }

pub Members is row_ids.Table {
  Key = Int
  fn column() -> row_ids.Column { Members.whole().ids_in("id") }
}

pub fn members(_: SignedIn<Text>) -> sql.Rows<Members> { Members.rows().read_only() }
pub fn members_for(_: Staff<Text>) -> sql.Writable<Members, sql.Everyone> { Members.rows() }

pub type Lots {}

Lots is tables.Shared {
  name = "lot"
  fixed = ["member_id"]
}

pub Lots is row_ids.Table {
  Key = Int
  fn column() -> row_ids.Column { Lots.whole().ids_in("id") }
}

pub fn lots(_: SignedIn<Text>) -> sql.Rows<Lots> { Lots.rows().read_only() }
pub fn lots_for(_: LabWorker) -> sql.Writable<Lots, sql.Everyone> { Lots.rows() }

pub type SafetyChecks {}
SafetyChecks is tables.Shared { name = "safety_check" }

pub SafetyChecks is row_ids.Table {
  Key = Int
  fn column() -> row_ids.Column { SafetyChecks.whole().ids_in("id") }
}

pub fn safety_checks(_: SignedIn<Text>) -> sql.Rows<SafetyChecks> {
  SafetyChecks.rows().read_only()
}

pub fn safety_checks_for(_: LabWorker) -> sql.Writable<SafetyChecks, sql.Everyone> {
  SafetyChecks.rows()
}

pub type Orders {}
Orders is tables.Shared { name = "sales_order" }

pub Orders is row_ids.Table {
  Key = Int
  fn column() -> row_ids.Column { Orders.whole().ids_in("id") }
}

pub fn orders(_: SignedIn<Text>) -> sql.Rows<Orders> { Orders.rows().read_only() }
pub fn orders_for(_: SalesOfficer) -> sql.Writable<Orders, sql.Everyone> { Orders.rows() }

pub type Draws {}
Draws is tables.Shared { name = "draw" }

pub fn draws(_: SignedIn<Text>) -> sql.Rows<Draws> { Draws.rows().read_only() }

// package.stet lets only stock.stet call these two.
pub fn draws_for(_: SalesOfficer) -> sql.Writable<Draws, sql.Everyone> { Draws.rows() }
pub fn lots_to_draw(_: SalesOfficer) -> sql.Writable<Lots, sql.Everyone> { Lots.rows() }
