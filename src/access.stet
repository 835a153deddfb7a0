// Who is calling, and which tables they may reach.

import json { Json }
import keys
import sql { Row }
import server/auth
import server/http { SignedIn, Staff }
import server/tables
import server/verbs

// ## Callers
// A handler's first parameter is one of these. Each role may do all that the lower ones may.

pub type Analyst = SignedIn<Text>
pub type Reviewer = verbs.HasRole<Text, reviewer_rank>
pub type Supervisor = Staff<Text>

// In order of rank, since the library knows a role by its number.
pub type Role = analyst | reviewer | supervisor
pub Role is Json
pub Role is Row

pub const reviewer_rank = 1
expect reviewer_rank == Int(Role.reviewer)

// The first migration adds this account, which is a supervisor.
const admin_id: Str = "1"

data TokenOwner is Row { id: Int, role: Role }

// The admin's token is a setting. Every other is stored, as its hash.
pub fn sign_in(request: http.SignInRequest, admin_token: keys.Key) -> auth.SignIn<Text> {
  proof = auth.verify_key("ADMIN_TOKEN", request.bearer(), admin_token) catch e {
    return auth.key_unavailable(e)
  }

  if proof is not none {
    return auth.by_proof_lookup(proof, _ => :found(copy admin_id, Int(Role.supervisor)))
  }

  auth.by_hash(request.bearer(), hash => {
    owner = Accounts.whole().find_by_token<TokenOwner>("token_hash", hash) else return :unknown
    :found("{owner.id}", Int(owner.role))
  })
}

pub fn account_id(caller: SignedIn<Text>) -> Int {
  caller.id.to_int() else panic("sign_in gives each caller their account's id")
}

// ## Tables

pub type Accounts {}

Accounts is tables.OfMember {
  name = "account"
  member_column = "id"
}

pub fn accounts(supervisor: Supervisor) -> sql.Writable<Accounts, sql.Everyone> {
  Accounts.whole().for_staff(supervisor)
}

// The whole lab shares its runs, though they name accounts. Only workup.stet changes them.
pub type Runs {}
Runs is tables.Shared { name = "run" }

pub fn runs() -> sql.Rows<Runs> { Runs.rows().read_only() }
