// Each question loads the whole community, so its size has to be bounded.
import error
import server/db { Tx }
import server/row
import ./access

pub table Quota  | most: Int {
  people         | 20_000
  links          | 80_000
  terms          | 2_000
  rules          | 20_000
  withheld_names | 20_000
}

// Call this after an insert. If it fails, the insert is rolled back.
pub fn enforce(edit tx: Tx, quota: Quota) {
  count = match quota {
    :people => tx.one<Int>("select count(*) from {access.people()}")
    :links => tx.one<Int>("select count(*) from {access.links()}")
    :terms => tx.one<Int>("select count(*) from {access.terms()}")
    :rules => tx.one<Int>("select count(*) from {access.rules()}")
    :withheld_names => tx.one<Int>("select count(*) from {access.withheld_names()}")
  }

  if row.required(count) > quota.most {
    fail error.conflict("the service holds at most {quota.most} {quota}", code: "over_quota")
  }
}
