// Runs the real server beside an empty database, on a simulated network and clock.
import keys { FakeKeys }
import server/db { Schema }
import server/test_db
import ../database
import ../main

pub const setup_code: Str = "the setup code for tests"

// The test database accepts any client, so its password is empty.
pub fn test_keys() -> FakeKeys { FakeKeys.with_keys([("DATABASE_URL", "".bytes)]) }

pub fn with_server(scene: fn()) {
  test_db.run(main.main, database.Migrations.steps, settings: ["SETUP_CODE={setup_code}"], scene)
}
