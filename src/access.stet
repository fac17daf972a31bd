// Who is calling, and which rows they may reach. A statement takes each table from one of these
// functions, so a handler can only write what its kind of caller may.

import error
import json { Json }
import keys
import sql { Row, Writable }
import server/auth
import server/http { SignedIn, Staff }
import server/tables
import server/verbs { NoDatabase }

// ## Callers

// In order of rank, since the library knows a role by its number.
pub type Role = learner | family | custodian | admin
pub Role is Json
pub Role is Row

// The first migration adds this account.
const admin_id: Str = "1"

data TokenOwner is Row { id: Int, role: Role }

// The admin's token is a setting. Every other is stored, as its hash.
pub fn sign_in(request: http.SignInRequest, admin_token: keys.Key) -> auth.SignIn<Text> {
  proof = auth.verify_key("ADMIN_TOKEN", request.bearer(), admin_token) catch e {
    return auth.key_unavailable(e)
  }

  if proof is not none {
    return auth.by_proof_lookup(proof, _ => :found(copy admin_id, Int(Role.admin)))
  }

  auth.by_hash(request.bearer(), hash => {
    owner = Accounts.whole().find_by_token<TokenOwner>("token_hash", hash) else return :unknown
    :found("{owner.id}", Int(owner.role))
  })
}

// The admin outranks custodians, but has no say over the language, so rank isn't enough.
pub check Custodian {}

pub Custodian is verbs.Caller<Text> {
  checks = ["custodian"]

  fn admit(take by: SignedIn<Text>, _given: (), edit _tx: NoDatabase) -> Custodian {
    if by.role != Int(Role.custodian) { fail error.forbidden("only a custodian may do that") }
    Custodian {}
  }
}

// ## Accounts

pub type Accounts {}

Accounts is tables.Shared {
  name = "account"
  fixed = ["role"]
}

// Leaves out the admin's own account, which must never get a stored token.
pub fn accounts_for(_: Staff<Text>) -> Writable<Accounts, sql.Everyone> {
  Accounts.rows().restrict_to("role <> {Role.admin}")
}

// ## The language

pub type Terms {}
Terms is tables.Shared { name = "term" }

pub fn terms_for(_: Custodian) -> Writable<Terms, sql.Everyone> { Terms.rows() }
