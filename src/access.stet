// Who is calling, and which tables they may reach.

import error
import json { Json }
import keys
import sql { Row }
import server/auth
import server/db { Tx }
import server/http { SignedIn, Staff }
import server/tables
import server/verbs

// ## Signing in

// In order of rank, since the library knows a role by its number. Each role may do all that the
// lower ones may.
pub type Role = analyst | reviewer | supervisor
pub Role is Json
pub Role is Row

// Who sent a request, and with which of the stored tokens. The admin's token isn't one of those.
pub type Bearer { account_id: Int, token_hash: [u8; 32]? }

fn Bearer.name(self) -> Text { "{@account_id}" }

// The first migration adds this account, which is a supervisor.
const admin_id = 1

data TokenOwner is Row { id: Int, role: Role }

// The admin's token is a setting. Every other is stored, as its hash.
pub fn sign_in(request: http.SignInRequest, admin_token: keys.Key) -> auth.SignIn<Bearer> {
  proof = auth.verify_key("ADMIN_TOKEN", request.bearer(), admin_token) catch e {
    return auth.key_unavailable(e)
  }

  if proof is not none {
    admin = Bearer { account_id: admin_id, token_hash: none }
    return auth.by_proof_lookup_with_id(
      proof,
      _ => :found(admin, Int(Role.supervisor)),
      Bearer.name,
    )
  }

  auth.by_hash_with_id(request.bearer(), find_bearer, Bearer.name)
}

fn find_bearer(take hash: [u8; 32]) -> auth.LookupResult<Bearer> {
  owner = Accounts.whole().find_by_token<TokenOwner>("token_hash", hash) else return :unknown
  :found(Bearer { account_id: owner.id, token_hash: hash }, Int(owner.role))
}

// Signing in comes before a write's transaction, so this checks the token again, and keeps it from
// being replaced until that ends. The lock is an advisory one because those are granted in turn.
// With `for share`, overlapping writes could keep a replacement waiting for ever.
fn hold_token(edit tx: Tx, caller: SignedIn<Bearer>) {
  hash = caller.id.token_hash else return
  _ = tx.one<Int>("select 1 from pg_advisory_xact_lock_shared({caller.id.account_id})")
  own = Accounts.readable(caller.owner())
  if tx.one<Int>("select id from {own} where token_hash = {hash}") is none {
    fail error.new(401, code: "token_replaced")
  }
}

// Waits for the writes that hold the account's last token. Fails with 404 if there's no account.
pub fn set_token(edit tx: Tx, manager: AccountManager, account_id: Int, hash: [u8; 32]) {
  if account_id == admin_id {
    fail error.conflict("to replace that token, change ADMIN_TOKEN", code: "token_is_a_setting")
  }

  _ = tx.one<Int>("select 1 from pg_advisory_xact_lock({account_id})")
  tx.must_change("update {accounts(manager)} set token_hash = {hash} where id = {account_id}")
}

// ## Callers
// A handler's first parameter says who may call it, and lets in the higher roles too. A route that
// only reads takes a Reader. One that writes takes Analyst, Reviewer or Supervisor, unless it's
// what Uploader or AccountManager is for.

pub type AnyReader = Reader<analyst_rank>
pub type SupervisingReader = Reader<supervisor_rank>
pub type Analyst = Writer<analyst_rank>
pub type Reviewer = Writer<reviewer_rank>
pub type Supervisor = Writer<supervisor_rank>

pub const analyst_rank = 0
pub const reviewer_rank = 1
pub const supervisor_rank = 2
expect Role.all[reviewer_rank] is :reviewer and Role.all[supervisor_rank] is :supervisor

pub check Reader<rank> {}

pub Reader<rank> is verbs.Caller<Bearer> {
  checks = []
  role = rank
  may_write = false
  never_refuses = true
  fn admit(take _by: SignedIn<Bearer>, _given: (), edit _tx: verbs.NoDatabase) -> Reader<rank> {
    Reader {}
  }
}

pub check Writer<rank> { pub account_id: Int }

pub Writer<rank> is verbs.Caller<Bearer> {
  checks = ["current token"]
  role = rank
  fn admit(take by: SignedIn<Bearer>, _given: (), edit tx: Tx) -> Writer<rank> {
    hold_token(edit tx, by)
    Writer { account_id: by.id.account_id }
  }
}

// Anyone who uploads a run. Sending an excluded run again undoes its exclusion, so only someone who
// may exclude runs may do that.
pub check Uploader { pub account_id: Int, pub may_undo_exclusion: Bool }

pub Uploader is verbs.Caller<Bearer> {
  checks = ["current token"]
  role = analyst_rank
  fn admit(take by: SignedIn<Bearer>, _given: (), edit tx: Tx) -> Uploader {
    hold_token(edit tx, by)
    Uploader { account_id: by.id.account_id, may_undo_exclusion: by.role >= reviewer_rank }
  }
}

// A supervisor who adds an account or replaces a token. Unlike a Supervisor, they can reach
// everyone's accounts, for which the library wants a Staff.
pub check AccountManager { staff: Staff<Bearer> }

pub AccountManager is verbs.Caller<Bearer> {
  checks = ["current token"]
  fn admit(take by: Staff<Bearer>, _given: (), edit tx: Tx) -> AccountManager {
    hold_token(edit tx, http.caller_of_staff(by))
    AccountManager { staff: by }
  }
}

// ## Tables

pub type Accounts {}

Accounts is tables.OfMember {
  name = "account"
  member_column = "id"
}

pub fn accounts(manager: AccountManager) -> sql.Writable<Accounts, sql.Everyone> {
  Accounts.whole().for_staff(manager.staff)
}

// The whole lab shares its runs, releases and corrections, though they name accounts. Only
// workup.stet changes them.
pub type Runs {}
Runs is tables.Shared { name = "run" }

pub fn runs() -> sql.Rows<Runs> { Runs.rows().read_only() }

pub type Releases {}
Releases is tables.Shared { name = "release" }

pub fn releases() -> sql.Rows<Releases> { Releases.rows().read_only() }

pub type Corrections {}
Corrections is tables.Shared { name = "correction" }

pub fn corrections() -> sql.Rows<Corrections> { Corrections.rows().read_only() }

pub type ReleaseEvents {}
ReleaseEvents is tables.Shared { name = "release_event" }

pub fn release_events(_: SupervisingReader) -> sql.Rows<ReleaseEvents> {
  ReleaseEvents.rows().read_only()
}
