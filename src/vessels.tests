import keys
import server/scenarios
import ./helpers/callers { add_colleague, new_lab, post_key }
import ./helpers/scenes { test_keys, with_server }

with scenarios, keys.Keys, KeyChecks = test_keys()

test "only a manager adds a vessel, and its code is the lab's own" {
  with_server(() => {
    (ann, other) = (new_lab("ann"), new_lab("other"))
    bo = add_colleague(ann, "bo", "scientist")
    expect bo.post("/vessels", `{"code":"tern"}`).status() == 403
    expect ann.post("/vessels", `{"code":"tern"}`).status() == 201
    expect ann.post("/vessels", `{"code":"tern"}`).status() == 409
    expect other.post("/vessels", `{"code":"tern"}`).status() == 201
    expect bo.get("/vessels").json_at("items") == `[{"code":"tern"}]`
  })
}

test "a manager makes a key with their password, sees it once, and revokes it" {
  with_server(() => {
    (ann, other) = (new_lab("ann"), new_lab("other"))
    _ = ann.post("/vessels", `{"code":"tern"}`)
    expect post_key(add_colleague(ann, "bo", "scientist"), "tern").status() == 403
    expect post_key(other, "tern").status() == 404
    expect ann.post("/vessels/tern/keys", `{"label":"x","password":"a guess"}`).status() == 403

    key = post_key(ann, "tern")
    listed = ann.get("/vessels/tern/keys")
    expect listed.int_at("items.size") == 1 and not listed.contains(key.text_at("key"))

    path = "/vessels/tern/keys/{key.text_at("id")}"
    _ = other.post("/vessels", `{"code":"tern"}`)
    expect other.delete(path).status() == 404
    expect ann.get("/vessels/tern/keys").int_at("items.size") == 1
    expect ann.delete(path).status() == 204
    expect ann.get("/vessels/tern/keys").int_at("items.size") == 0
  })
}
