// Starts the real server for a scene, beside its own database, on a simulated network and clock.
// The scenes are in src/scenes, with a file for each subject. Every person and every word in them
// is invented.
import keys { FakeKeys }
import sql
import server/db { Schema }
import server/scenarios
import server/test_db

pub const admin_token: Str = "the admin's token for tests"

with scenarios

// The test database accepts any client, so its password is empty.
with Keys, KeyChecks =
  FakeKeys.with_keys([("DATABASE_URL", "".bytes), ("ADMIN_TOKEN", admin_token.bytes)])

pub fn with_server(scene: fn()) { test_db.run(main, database.Migrations.steps, scene) }

// An earlier release, with how many of the migrations it had. A comment names the first that it
// lacked.
pub table Release      | step_count: Size {
  before_dotless_i     | 10  // fold_dotless_i
  before_styles        | 11  // withhold_unstyled_names
  before_taking_back   | 12  // add_withheld_name_listed_as
  before_turned_orders | 16  // add_withheld_name_more_letters
}

// Starts this build on a database that the release left, with the rows that `inserts` add.
pub fn with_upgrade_from(
  release: Release,
  inserts: [Sql] = [],
  autostart: Bool = true,
  scene: fn(),
) {
  steps = database.Migrations.steps[..release.step_count]
  test_db.run(main, steps, autostart: autostart, inserts: inserts, scene)
}
