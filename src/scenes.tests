// Helpers for tests that run the real server beside an empty database, on a simulated network and
// clock.
import json
import server/scenarios { Reply, TestClient, anonymous, as_user }

pub const setup_code: Str = "the setup code for tests"

pub fn password_of(name: Str) -> Text { "{name}'s own password" }

pub fn post_lab(name: Str, code: Str) -> Reply {
  body = json.object().put("setup_code", code).put("lab", "{name}'s lab")
  anonymous().post("/labs", body.put("name", name).put("password", password_of(name)).finish())
}

// Returns the manager of a new lab.
pub fn new_lab(name: Str) -> TestClient { as_user(name).with_login(post_lab(name, setup_code)) }
