// Who is calling, and which tables they may change. A statement takes each table from one of these
// functions, so a handler can't write to one without the right caller.
import error
import json { Json }
import keys
import sql { Row }
import server/auth
import server/db { Tx }
import server/http { SignedIn, Staff }
import server/row_ids
import server/tables
import server/verbs

// ## Callers
// Anyone who is signed in may read the members, lots and orders. A manager may also do the work of
// the other two roles.
//
// Only a `LabWorker`, a `SalesOfficer` or a `Manager` can write. Each is made in the transaction
// that writes, which holds their token.

// The library knows a role by its number, and takes the last for staff.
pub type Role = lab | sales | manager
pub Role is Json
pub Role is Row

// The migrations add this account, which is a manager's.
pub const admin_id = 1

// The admin's token is a setting, so it has no hash here. Every other is stored, as its hash.
pub type Worker { account_id: Int, token_hash: [u8; 32]? }

fn account_of(worker: Worker) -> Text { "{worker.account_id}" }

data TokenOwner is Row { id: Int, role: Role }

pub fn sign_in(request: http.SignInRequest, admin_token: keys.Key) -> auth.SignIn<Worker> {
  proof = auth.verify_key("ADMIN_TOKEN", request.bearer(), admin_token) catch e {
    return auth.key_unavailable(e)
  }

  if proof is not none {
    admin = Worker { account_id: admin_id, token_hash: none }
    return auth.by_proof_lookup_with_id(proof, _ => :found(admin, Int(Role.manager)), account_of)
  }

  auth.by_hash_with_id(request.bearer(), hash => {
    owner = Accounts.whole().find_by_token<TokenOwner>("token_hash", hash) else return :unknown
    :found(Worker { account_id: owner.id, token_hash: hash }, Int(owner.role))
  }, account_of)
}

// Fails if the caller's token has ended since they signed in. Otherwise it locks their account, so
// that the token can't end until the transaction has.
fn hold_token(user: SignedIn<Worker>, edit tx: Tx) {
  hash = user.id.token_hash else return
  own = Accounts.writable(user.owner())
  held = tx.one<Int>("select id from {own} where token_hash = {hash} for no key update")
  if held is none { fail token_ended() }
}

pub fn token_ended() -> error.Error { error.new(401, code: "token_ended") }

// This locks nothing, and reads the token even if the request's time has run out.
pub fn has_token_ended(user: SignedIn<Worker>) -> Bool {
  hash = user.id.token_hash else return false
  own = Accounts.readable(user.owner())
  as_cleanup(() => db.one<Int>("select id from {own} where token_hash = {hash}")) is none
}

// A reply that took long to work out is only sent after this.
pub fn confirm_token(user: SignedIn<Worker>) {
  claim if succeeds { last has_token_ended(user: user) returned false }

  if has_token_ended(user) { fail token_ended() }
}

// A caller whose token has ended is told only that. If it can't be read, the first failure stands,
// since that says whether anything was saved.
pub fn failure_to_tell(user: SignedIn<Worker>, take failure: error.Error) -> error.Error {
  if has_token_ended(user) catch _ { false } { token_ended() } else { failure }
}

fn require_role(user: SignedIn<Worker>, role: Role) {
  if user.role != Int(role) and user.role != Int(Role.manager) { fail error.forbidden() }
}

pub check LabWorker { pub readonly user: SignedIn<Worker> }

pub LabWorker is verbs.Caller<Worker> {
  checks = ["not sales"]
  fn admit(take by: SignedIn<Worker>, _given: (), edit tx: Tx) -> LabWorker {
    require_role(by, :lab)
    hold_token(by, edit tx)
    LabWorker { user: by }
  }
}

pub check SalesOfficer { pub readonly user: SignedIn<Worker> }

pub SalesOfficer is verbs.Caller<Worker> {
  checks = ["not lab"]
  fn admit(take by: SignedIn<Worker>, _given: (), edit tx: Tx) -> SalesOfficer {
    require_role(by, :sales)
    hold_token(by, edit tx)
    SalesOfficer { user: by }
  }
}

// A sales officer, on a route that begins its own transactions.
pub check SalesCaller { pub readonly user: SignedIn<Worker> }

pub SalesCaller is verbs.Caller<Worker> {
  checks = ["not lab"]
  fn admit(take by: SignedIn<Worker>, _given: (), edit _tx: verbs.NoDatabase) -> SalesCaller {
    require_role(by, :sales)
    SalesCaller { user: by }
  }
}

pub fn SalesCaller.as_officer(self, edit tx: Tx) -> SalesOfficer {
  hold_token(@user, edit tx)
  SalesOfficer { user: @user }
}

pub check Manager { staff: Staff<Worker> }

pub Manager is verbs.Caller<Worker> {
  checks = ["not lab", "not sales"]
  fn admit(take by: Staff<Worker>, _given: (), edit tx: Tx) -> Manager {
    hold_token(http.caller_of_staff(by), edit tx)
    Manager { staff: by }
  }
}

// ## Tables

pub type Accounts {}

Accounts is tables.OfMember {
  name = "account"
  member_column = "id"
}

pub fn accounts(manager: Staff<Worker>) -> sql.Rows<Accounts> {
  Accounts.whole().for_staff(manager).read_only()
}

pub fn accounts_for(manager: Manager) -> sql.Writable<Accounts, sql.Everyone> {
  Accounts.whole().for_staff(manager.staff)
}

pub type Members {}
Members is tables.Shared { name = "member" }

pub Members is row_ids.Table {
  Key = Int
  fn column() -> row_ids.Column { Members.whole().ids_in("id") }
}

pub fn members(_: SignedIn<Worker>) -> sql.Rows<Members> { Members.rows().read_only() }
pub fn members_for(_: Manager) -> sql.Writable<Members, sql.Everyone> { Members.rows() }

pub type Lots {}

Lots is tables.Shared {
  name = "lot"
  fixed = ["member_id"]
}

pub Lots is row_ids.Table {
  Key = Int
  fn column() -> row_ids.Column { Lots.whole().ids_in("id") }
}

pub fn lots(_: SignedIn<Worker>) -> sql.Rows<Lots> { Lots.rows().read_only() }
pub fn lots_for(_: LabWorker) -> sql.Writable<Lots, sql.Everyone> { Lots.rows() }

pub type SafetyChecks {}
SafetyChecks is tables.Shared { name = "safety_check" }

pub SafetyChecks is row_ids.Table {
  Key = Int
  fn column() -> row_ids.Column { SafetyChecks.whole().ids_in("id") }
}

pub fn safety_checks(_: SignedIn<Worker>) -> sql.Rows<SafetyChecks> {
  SafetyChecks.rows().read_only()
}

pub fn safety_checks_for(_: LabWorker) -> sql.Writable<SafetyChecks, sql.Everyone> {
  SafetyChecks.rows()
}

pub type Orders {}
Orders is tables.Shared { name = "sales_order" }

pub Orders is row_ids.Table {
  Key = Int
  fn column() -> row_ids.Column { Orders.whole().ids_in("id") }
}

pub fn orders(_: SignedIn<Worker>) -> sql.Rows<Orders> { Orders.rows().read_only() }
pub fn orders_for(_: SalesOfficer) -> sql.Writable<Orders, sql.Everyone> { Orders.rows() }

pub type Draws {}
Draws is tables.Shared { name = "draw" }

pub fn draws(_: SignedIn<Worker>) -> sql.Rows<Draws> { Draws.rows().read_only() }

// package.stet lets only stock.stet call these two.
pub fn draws_for(_: SalesOfficer) -> sql.Writable<Draws, sql.Everyone> { Draws.rows() }
pub fn lots_to_draw(_: SalesOfficer) -> sql.Writable<Lots, sql.Everyone> { Lots.rows() }
