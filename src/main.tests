// These tests run the real server beside an empty database, on a simulated network and clock.
import keys { FakeKeys }
import server/db { Schema }
import server/scenarios
import server/test_db
import ./scenes { post_lab, setup_code }

with scenarios

// The test database accepts any client, so its password is empty.
with Keys, KeyChecks = FakeKeys.with_keys([("DATABASE_URL", "".bytes)])

fn with_server(scene: fn()) {
  test_db.run(main, database.Migrations.steps, settings: ["SETUP_CODE={setup_code}"], scene)
}

test "a lab is set up only with the setup code" {
  with_server(() => {
    expect post_lab("ann", "a guess").status() == 403 and post_lab("ann", "").status() == 403
    expect post_lab("ann", setup_code).status() == 201
    expect post_lab("ann", setup_code).status() == 409
    expect test_db.rows("select name from lab") == [["ann's lab"]]
  })
}
