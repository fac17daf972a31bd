// What Do I Call Them: a service that follows family links, and applies a community's kinship rules
// to tell a learner how to address a relative. NOTES.md lists what must always hold.

import cores
import keys
import settings
import system
import server/config
import server/db { Db, Tx }
import server/http
import ./access { Role }
import ./accounts
import ./answers
import ./database
import ./links
import ./people
import ./preferences
import ./rules
import ./rulings
import ./terms
import ./withheld_names
import ./withholding

fn add_routes(edit router: http.Router<Text>) {
  accounts.add_routes(edit router)
  terms.add_routes(edit router)
  rules.add_routes(edit router)
  people.add_routes(edit router)
  links.add_routes(edit router)
  withholding.add_routes(edit router)
  answers.add_routes(edit router)
  rulings.add_routes(edit router)
  preferences.add_routes(edit router)
  router.health("/healthz", () => true)
}

// HOSTS lists the names that the server answers to, and DATABASE_URL names the database.
fn main() {
  system.private_file_modes()  // so that this machine's other users can't read what it saves
  host = settings.host("HOST") else "127.0.0.1"
  port = settings.port("PORT") else 8080
  admin_token = Keys.get("ADMIN_TOKEN") else fail config.invalid("ADMIN_TOKEN", "it isn't set")
  if not keys.has_min_size(admin_token, 16) {
    fail config.invalid("ADMIN_TOKEN", "it's under 16 bytes, so it could be guessed")
  }

  // At the quotas, loading the community or screening a page of texts takes a quarter of a second.
  http_config = http.Config { max_body: 65_536, cpu: 2s, staff_role: Int(Role.admin) }

  // Check the settings first, since a migration can't be undone.
  http_config.validate(host)

  // Transactions behave as if they ran one at a time, across all copies of the server. So what a
  // handler has checked is still true when it commits.
  var opened = db.open_from_settings(db.all_serializable())
  opened.migrate<database.Migrations>()
  with Db = opened { withheld_names.upgrade_old_rows() }

  // Up to four cores serve requests. They share what's created above, and the database's
  // connections.
  cores.each(config.core_count(port), _ => {
    with Db = opened {
      http.serve(
        host,
        port,
        http_config,
        request => access.sign_in(request, admin_token),
        http.json_errors,
        add_routes,
      )
    }
  })
}
