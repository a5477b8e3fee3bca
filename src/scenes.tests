// Helpers for tests that run the real server beside an empty database, on a simulated network and
// clock.
import json
import keys { FakeKeys }
import server/db { Schema }
import server/scenarios { Reply, TestClient, anonymous, as_user }
import server/test_db
import ./database
import ./main

pub const setup_code: Str = "the setup code for tests"

// The test database accepts any client, so its password is empty.
pub fn test_keys() -> FakeKeys { FakeKeys.with_keys([("DATABASE_URL", "".bytes)]) }

pub fn with_server(scene: fn()) {
  test_db.run(main.main, database.Migrations.steps, settings: ["SETUP_CODE={setup_code}"], scene)
}

pub fn password_of(name: Str) -> Text { "{name}'s own password" }

pub fn post_lab(name: Str, code: Str) -> Reply {
  body = json.object().put("setup_code", code).put("lab", "{name}'s lab")
  anonymous().post("/labs", body.put("name", name).put("password", password_of(name)).finish())
}

// Returns the manager of a new lab.
pub fn new_lab(name: Str) -> TestClient { as_user(name).with_login(post_lab(name, setup_code)) }

pub fn log_in(name: Str, password: Str) -> Reply {
  anonymous().post("/login", json.object().put("name", name).put("password", password).finish())
}

pub fn new_invitation(manager: TestClient, role: Str) -> Text {
  manager.post("/invitations", json.object().put("role", role).finish()).text_at("code")
}

pub fn join(name: Str, code: Str) -> Reply {
  body = json.object().put("code", code).put("name", name).put("password", password_of(name))
  anonymous().post("/join", body.finish())
}

pub fn add_colleague(manager: TestClient, name: Str, role: Str) -> TestClient {
  as_user(name).with_login(join(name, new_invitation(manager, role)))
}

pub fn post_key(manager: TestClient, vessel: Str) -> Reply {
  body =
    json.object().put("label", "{manager.name}'s key").put("password", password_of(manager.name))
  manager.post("/vessels/{vessel}/keys", body.finish())
}
