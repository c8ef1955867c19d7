// A scene runs the real server beside its own database, on a simulated network and clock. The
// scenes are in scenes/, a file for each subject, and what they share is in scenes/helpers/.
import keys { FakeKeys }
import sql { Sql }
import server/db { Schema }
import server/test_db

pub const admin_token: Str = "the admin's token for tests"

// The test database accepts any client, so its password is empty.
pub fn fake_keys() -> FakeKeys {
  FakeKeys.with_keys([("DATABASE_URL", "".bytes), ("ADMIN_TOKEN", admin_token.bytes)])
}

// The database starts with `migrations` and then `inserts`, and the server runs any later steps.
pub fn with_server(
  migrations: [db.Step] = database.Migrations.steps,
  inserts: [Sql] = [],
  settings: [Str] = [],
  scene: fn(),
) {
  test_db.run(main, migrations, settings: settings, inserts: inserts, scene)
}
