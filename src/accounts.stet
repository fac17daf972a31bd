// The admin adds accounts, and hands out their tokens.
import json { Json }
import server/auth
import server/db { Tx }
import server/http { Created, Staff }
import server/row
import server/verbs { Verbs }
import ./access { Role }
import ./wire { Added }

pub fn add_routes(edit router: http.Router<Text>) {
  router.change("POST /accounts", add_account)

  // A token is never stored, so a retry can't be sent the same one, and gets 409. A new one would
  // undo a revocation that came in between.
  router.change("POST /accounts/:id/token", replace_token)
  router.change("DELETE /accounts/:id/token", revoke_token)
}

data NewAccount is Json { role: Role }

fn add_account(admin: Staff<Text>, edit tx: Tx, new: NewAccount) -> Created<Added> {
  Created(
    row.required(
      tx.execute_one<Added>(
        "insert into {access.accounts_for(admin)} (role) values ({new.role}) returning id"
      )
    )
  )
}

// The account's last token stops working.
fn replace_token(admin: Staff<Text>, edit tx: Tx, id: Int) -> http.Response {
  token = auth.new_token()
  tx.must_change(
    "update {access.accounts_for(admin)} set token_hash = {token.hash} where id = {id}"
  )
  http.json_with_token(201, "token", token)
}

fn revoke_token(admin: Staff<Text>, edit tx: Tx, id: Int) {
  tx.must_change("update {access.accounts_for(admin)} set token_hash = null where id = {id}")
}
