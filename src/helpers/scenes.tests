// Runs the real server beside a database of its own, on a simulated network and clock.
import keys { FakeKeys }
import sql
import server/db { Schema }
import server/test_db
import ../database
import ../main

pub const setup_code: Str = "the setup code for tests"

// The test database accepts any client, so its password is empty.
pub fn test_keys() -> FakeKeys { FakeKeys.with_keys([("DATABASE_URL", "".bytes)]) }

pub fn with_server(scene: fn()) { with_database(database.Migrations.steps, [], scene) }

// The database has run these migrations and then these inserts. The server runs any later ones.
pub fn with_database(migrations: [db.Step], inserts: [Sql], scene: fn()) {
  settings: [Str] = ["SETUP_CODE={setup_code}"]
  test_db.run(main.main, migrations, settings: settings, inserts: inserts, scene)
}
