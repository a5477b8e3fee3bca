import keys
import tasks
import server/scenarios { day, kill, start, wait }
import ./scenes { add_colleague, new_invitation, new_lab, with_server }

with scenarios, Keys, keys.KeyChecks = scenes.test_keys()

test "an invitation lets one person into its lab, in its role" {
  with_server(() => {
    (ann, other) = (new_lab("ann"), new_lab("other"))
    code = new_invitation(ann, "scientist")
    expect scenes.join("ann", "a guess").status() == 403
    expect scenes.join("ann", code).status() == 409

    names = ["bo", "cy"]
    expect tasks.map_index(2, i => scenes.join(names[i], code).status()).sorted() == [201, 403]
    expect ann.get("/scientists").int_at("items.size") == 2
    expect other.get("/scientists").int_at("items.size") == 1

    di = add_colleague(ann, "di", "scientist")
    expect di.get("/me").text_at("lab") == "ann's lab"
    expect di.post("/invitations", `{"role":"scientist"}`).status() == 403
  })
}

test "an invitation lasts a week" {
  with_server(() => {
    ann = new_lab("ann")
    (early, late) = (new_invitation(ann, "scientist"), new_invitation(ann, "scientist"))
    for (days, code, status) in [(6, early, 201), (1, late, 403)] {
      kill()
      wait(day * days)
      start([])
      expect scenes.join("after{days}", code).status() == status
    }
  })
}

test "someone who is removed loses their sessions and their invitations" {
  with_server(() => {
    (ann, other) = (new_lab("ann"), new_lab("other"))
    bo = add_colleague(ann, "bo", "manager")
    (code, path) = (new_invitation(bo, "manager"), "/scientists/{bo.get("/me").text_at("id")}")
    expect other.delete(path).status() == 404 and bo.delete(path).status() == 409
    expect ann.delete(path).status() == 204
    expect bo.get("/me").status() == 401 and scenes.join("bo", code).status() == 403
  })
}

test "when two managers remove each other at once, one stays" {
  with_server(() => {
    ann = new_lab("ann")
    managers = [ann, add_colleague(ann, "bo", "manager")]
    ids = managers.map(manager => manager.get("/me").text_at("id"))
    statuses = tasks.map_index(2, i => managers[i].delete("/scientists/{ids[1 - i]}").status())
    expect statuses.count(status => status == 204) == 1
    expect managers.map(manager => manager.get("/me").status()).sorted() == [200, 401]
  })
}
