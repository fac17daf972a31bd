// Each question loads the whole community, so its size has to be bounded.
import error
import server/db { Tx }
import server/row
import ./access { Contributor }
import ./withheld_names

pub table Quota  | most: Int {
  people         | 20_000
  links          | 80_000
  terms          | 2_000
  rules          | 20_000
  withheld_names | 20_000
}

// Call this after an insert. If it fails, the insert is rolled back.
pub fn enforce(edit tx: Tx, quota: Quota) {
  count = match quota {
    :people => tx.one<Int>("select count(*) from {access.people()}")
    :links => tx.one<Int>("select count(*) from {access.links()}")
    :terms => tx.one<Int>("select count(*) from {access.terms()}")
    :rules => tx.one<Int>("select count(*) from {access.rules()}")
    :withheld_names => tx.one<Int>("select count(*) from {access.withheld_names()}")
  }

  if row.required(count) > quota.most {
    fail error.conflict("the service holds at most {quota.most} {quota}", code: "over_quota")
  }
}

// This limits how much of `withheld_names` one account's forms take. People's own names count
// toward that quota too, and have no such limit, so one account can still use it up.
const most_forms_per_account = 500

// Call this after listing forms.
pub fn enforce_forms(edit tx: Tx, contributor: Contributor) {
  if withheld_names.count_forms(edit tx, contributor.account_id) > most_forms_per_account {
    fail error.conflict(
      "an account may have {most_forms_per_account} forms listed at a time, so nothing was withheld, but the person's own name can still be withheld without also",
      code: "over_quota",
    )
  }
}
