// Who is calling, and which rows they may reach. A statement takes each table from one of these
// functions, so a handler can only write what its kind of caller may.

import error
import json { Json }
import keys
import sql { Row, Rows, Writable }
import server/auth
import server/http { SignedIn, Staff }
import server/tables
import server/verbs { NoDatabase }

// ## Callers

// In order of rank, since the library knows a role by its number.
pub type Role = learner | family | custodian | admin
pub Role is Json
pub Role is Row

// The first migration adds this account.
const admin_id: Str = "1"

data TokenOwner is Row { id: Int, role: Role }

// The admin's token is a setting. Every other is stored, as its hash.
pub fn sign_in(request: http.SignInRequest, admin_token: keys.Key) -> auth.SignIn<Text> {
  proof = auth.verify_key("ADMIN_TOKEN", request.bearer(), admin_token) catch e {
    return auth.key_unavailable(e)
  }

  if proof is not none {
    return auth.by_proof_lookup(proof, _ => :found(copy admin_id, Int(Role.admin)))
  }

  auth.by_hash(request.bearer(), hash => {
    owner = Accounts.whole().find_by_token<TokenOwner>("token_hash", hash) else return :unknown
    :found("{owner.id}", Int(owner.role))
  })
}

// The admin outranks custodians, but has no say over the language, so rank isn't enough.
pub check Custodian {}

pub Custodian is verbs.Caller<Text> {
  checks = ["custodian"]

  fn admit(take by: SignedIn<Text>, _given: (), edit _tx: NoDatabase) -> Custodian {
    if by.role != Int(Role.custodian) { fail error.forbidden("only a custodian may do that") }
    Custodian {}
  }
}

// A family or a custodian.
pub check Contributor { pub readonly account_id: Int, is_custodian: Bool }

pub Contributor is verbs.Caller<Text> {
  checks = ["family or custodian"]

  fn admit(take by: SignedIn<Text>, _given: (), edit _tx: NoDatabase) -> Contributor {
    is_custodian = by.role == Int(Role.custodian)
    if not is_custodian and by.role != Int(Role.family) {
      fail error.forbidden("only a family or a custodian may do that")
    }

    account_id = by.id.to_int() else panic("sign_in gives an account's number")
    Contributor { account_id, is_custodian }
  }
}

// ## Accounts

pub type Accounts {}

Accounts is tables.Shared {
  name = "account"
  fixed = ["role"]
}

// Leaves out the admin's own account, which must never get a stored token.
pub fn accounts_for(_: Staff<Text>) -> Writable<Accounts, sql.Everyone> {
  Accounts.rows().restrict_to("role <> {Role.admin}")
}

// ## The language

pub type Terms {}
Terms is tables.Shared { name = "term" }

pub fn terms() -> Rows<Terms> { Terms.rows().read_only() }
pub fn terms_for(_: Custodian) -> Writable<Terms, sql.Everyone> { Terms.rows() }

pub type Rules {}
Rules is tables.Shared { name = "rule" }

pub fn rules() -> Rows<Rules> { Rules.rows().read_only() }
pub fn rules_for(_: Custodian) -> Writable<Rules, sql.Everyone> { Rules.rows() }

pub type Rulings {}
Rulings is tables.Shared { name = "ruling" }

pub fn rulings() -> Rows<Rulings> { Rulings.rows().read_only() }
pub fn rulings_for(_: Custodian) -> Writable<Rulings, sql.Everyone> { Rulings.rows() }

pub type Preferences {}
Preferences is tables.Shared { name = "preference" }

pub fn preferences() -> Rows<Preferences> { Preferences.rows().read_only() }
pub fn preferences_for(_: Custodian) -> Writable<Preferences, sql.Everyone> { Preferences.rows() }

// ## Families

pub type People {}

People is tables.Shared {
  name = "person"
  fixed = ["entered_by"]
}

pub fn people() -> Rows<People> { People.rows().read_only() }

// A family changes the people whom it entered, and a custodian anyone.
pub fn people_for(contributor: Contributor) -> Writable<People, sql.Everyone> {
  if contributor.is_custodian { return People.rows() }
  People.rows().restrict_to("entered_by = {contributor.account_id}")
}

pub type Links {}
Links is tables.Shared { name = "link" }

pub fn links() -> Rows<Links> { Links.rows().read_only() }

// A link may join two families, and then either of them may add or remove it.
pub fn links_for(contributor: Contributor) -> Writable<Links, sql.Everyone> {
  Links.rows().restrict_to("""
    exists (
      select 1 from {people_for(contributor)} where person.id in (link.person_id, link.relative_id))
    """)
}

// ## Withheld names

pub type WithheldNames {}
WithheldNames is tables.Shared { name = "withheld_name" }

pub fn withheld_names() -> Rows<WithheldNames> { WithheldNames.rows().read_only() }

// Any family may withhold anyone's name, since it can't wait for whoever entered it. This reaches
// no row that's already there, so a family can only add one, and can't release one.
pub fn new_withheld_names_for(_: Contributor) -> Writable<WithheldNames, sql.Everyone> {
  WithheldNames.rows().restrict_to("false", after_write: "true")
}

pub fn withheld_names_for(_: Custodian) -> Writable<WithheldNames, sql.Everyone> {
  WithheldNames.rows()
}

// An upgrade has no caller, so package.stet keeps this to the module that does it.
pub fn withheld_names_to_upgrade() -> Writable<WithheldNames, sql.Everyone> { WithheldNames.rows() }
