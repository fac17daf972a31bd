import server/db
import server/test_db
import ./main { with_server }
import ./scenes/helpers { add_person, new_account, put_forms }

with main

test "the rows that a family withholds a name with can't be used to release or change one" {
  with_server(() => {
    family = new_account(:family)
    expect put_forms(family, add_person(family, "Nia"), []).status() == 204

    rows = new_withheld_names_for(Contributor { account_id: 2, is_custodian: false })
    with db.Pool = db.new_pool(), db.Db = test_db.of_scene() {
      _ = (db.execute("update {rows} set letters = 'ora'"), db.execute("delete from {rows}"))
    }

    expect family.get("/people/1").json_at("name") == "null"
  })
}
