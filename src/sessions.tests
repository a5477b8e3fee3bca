import keys
import server/scenarios { anonymous, as_user }
import ./helpers/callers { new_lab, password_of }
import ./helpers/scenes { test_keys, with_server }

with scenarios, Keys, keys.KeyChecks = test_keys()

test "a scientist signs in to their own lab, and out again" {
  with_server(() => {
    _ = (new_lab("ann"), new_lab("bo"))
    expect anonymous().get("/me").status() == 401
    expect callers.log_in("ann", password_of("bo")).status() == 401

    ann = as_user("ann").with_login(callers.log_in("ann", password_of("ann")))
    me = ann.get("/me")
    expect me.text_at("lab") == "ann's lab" and me.text_at("role") == "manager"
    expect ann.post("/logout", "").status() == 204
    expect ann.get("/me").status() == 401
  })
}

test "a new password ends the old one, and its sessions" {
  with_server(() => {
    ann = new_lab("ann")
    body = json.object().put("password", password_of("ann")).put("new_password", "a newer secret")
    renewed = as_user("ann").with_login(ann.post("/password", body.finish()))
    expect ann.get("/me").status() == 401 and renewed.get("/me").status() == 200
    expect callers.log_in("ann", password_of("ann")).status() == 401
    expect callers.log_in("ann", "a newer secret").status() == 200
  })
}
