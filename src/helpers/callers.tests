// Sets up the labs, people and ships that call the server in a scene.
import json
import server/scenarios { Reply, TestClient, anonymous, as_user }
import ./scenes { setup_code }

pub fn password_of(name: Str) -> Text { "{name}'s own password" }

pub fn post_lab(name: Str, code: Str) -> Reply {
  body = json.object().put("setup_code", code).put("lab", "{name}'s lab")
  anonymous().post("/labs", body.put("name", name).put("password", password_of(name)).finish())
}

// Returns the manager of a new lab.
pub fn new_lab(name: Str) -> TestClient { as_user(name).with_login(post_lab(name, setup_code)) }

pub fn log_in(name: Str, password: Str) -> Reply {
  anonymous().post("/login", json.object().put("name", name).put("password", password).finish())
}

pub fn change_password(person: TestClient, password: Str, new_password: Str) -> Reply {
  body = json.object().put("password", password).put("new_password", new_password)
  person.post("/password", body.finish())
}

pub fn post_invitation(manager: TestClient, role: Str, password: Str) -> Reply {
  manager.post("/invitations", json.object().put("role", role).put("password", password).finish())
}

pub fn new_invitation(manager: TestClient, role: Str) -> Text {
  post_invitation(manager, role, password_of(manager.name)).text_at("code")
}

pub fn join(name: Str, code: Str) -> Reply {
  body = json.object().put("code", code).put("name", name).put("password", password_of(name))
  anonymous().post("/join", body.finish())
}

pub fn add_colleague(manager: TestClient, name: Str, role: Str) -> TestClient {
  as_user(name).with_login(join(name, new_invitation(manager, role)))
}

pub fn post_key(manager: TestClient, vessel: Str) -> Reply {
  body =
    json.object().put("label", "{manager.name}'s key").put("password", password_of(manager.name))
  manager.post("/vessels/{vessel}/keys", body.finish())
}

pub fn add_ship(manager: TestClient, vessel: Str) -> TestClient {
  _ = manager.post("/vessels", json.object().put("code", vessel).finish())
  key = post_key(manager, vessel).text_at("key")
  as_user("{manager.name}'s {vessel}").with_header("authorization", "Bearer {key}")
}

// Returns the manager and the ship of a new lab, which has the vessel tern and the cruise jan.
pub fn lab_at_sea(name: Str) -> (TestClient, TestClient) {
  manager = new_lab(name)
  _ = manager.post("/cruises", `{"code":"jan"}`)
  ship = add_ship(manager, "tern")
  (manager, ship)
}
