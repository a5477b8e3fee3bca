import keys
import server/scenarios
import server/test_db
import ./helpers/callers { post_lab }
import ./helpers/scenes { setup_code, test_keys, with_server }

with scenarios, Keys, keys.KeyChecks = test_keys()

test "a lab is set up only with the setup code" {
  with_server(() => {
    expect post_lab("ann", "a guess").status() == 403 and post_lab("ann", "").status() == 403
    expect post_lab("ann", setup_code).status() == 201
    expect post_lab("ann", setup_code).status() == 409
    expect test_db.rows("select name from lab") == [["ann's lab"]]
  })
}
