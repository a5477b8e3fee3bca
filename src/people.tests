import keys
import tasks
import server/scenarios { TestClient, as_user, day, kill, start, wait }
import server/test_db
import ./helpers/backdoor { while_bins_are_held }
import ./helpers/callers {
  add_colleague, change_password, lab_at_sea, log_in, new_invitation, new_lab, password_of,
  post_invitation,
}
import ./helpers/replies { is_refused }
import ./helpers/requests { upload_cast }
import ./helpers/scenes { test_keys, with_server }
import ./helpers/upgrades { with_lab_from_before }

with scenarios, Keys, keys.KeyChecks = test_keys()

test "an invitation lets one person into its lab, in its role" {
  with_server(() => {
    (ann, other) = (new_lab("ann"), new_lab("other"))
    code = new_invitation(ann, "scientist")
    expect callers.join("ann", "a guess").status() == 403
    expect callers.join("ann", code).status() == 409

    names = ["bo", "cy"]
    expect tasks.map_index(2, i => callers.join(names[i], code).status()).sorted() == [201, 403]
    expect ann.get("/scientists").int_at("items.size") == 2
    expect other.get("/scientists").int_at("items.size") == 1

    di = add_colleague(ann, "di", "scientist")
    expect di.get("/me").text_at("lab") == "ann's lab"
    expect di.post("/invitations", `{"role":"scientist"}`).status() == 403
  })
}

test "a session alone can't make an invitation, which takes a manager's own password" {
  with_server(() => {
    ann = new_lab("ann")
    role = each("scientist", "manager")
    expect ann.post("/invitations", json.object().put("role", role).finish()).status() == 400
    expect is_refused(post_invitation(ann, role, "a guess"), 403, "bad_password")
    expect test_db.rows("select count(*) from invitation") == [["0"]]

    made = post_invitation(ann, role, password_of("ann"))
    expect made.status() == 201
    expect ["bo", "cy"].map(name => callers.join(name, made.text_at("code")).status()) == [201, 403]

    di = add_colleague(ann, "di", "scientist")
    expect post_invitation(di, role, password_of("di")).status() == 403
  })
}

// Returns the status of each of eleven guesses, and whether it waited. They take `paths` in turn.
fn guess_often(manager: TestClient, paths: [Str]) -> List<(Int, Bool)> {
  List.filled_by(11, i => {
    path = paths[i % paths.size]
    field = if path == "/invitations" { "role" } else { "label" }
    guess = json.object().put(field, "manager").put("password", "a guess")
    began = Clock.now()
    status = manager.post(path, guess.finish()).status()
    (status, Clock.now() - began > 1s)
  })
}

test "guessing is slowed for an invitation just as for a key, and they share one count" {
  with_server(() => {
    (ann, _) = lab_at_sea("ann")
    paths = ["/vessels/tern/keys", "/invitations"]
    tried = each(paths[..1], paths[1..], paths[..])
    guesses = guess_often(ann, tried)
    expect guesses[..5].all(guess => guess == (403, false))
    expect guesses[5..10].all(guess => guess == (403, true))
    expect guesses[10].0 == 429
    expect post_invitation(ann, "manager", password_of("ann")).status() == 429
  })
}

test "a new password cancels that person's unused invitations, and nothing else" {
  with_server(() => {
    (ann, ship) = lab_at_sea("ann")
    bo = add_colleague(ann, "bo", "manager")
    (used, unused) = (new_invitation(ann, "scientist"), new_invitation(ann, "manager"))
    from_bo = new_invitation(bo, "scientist")
    cy = as_user("cy").with_login(callers.join("cy", used))

    expect is_refused(change_password(ann, "a guess", "a newer secret"), 403, "bad_password")
    expect test_db.rows("select count(*) from invitation") == [["2"]]
    expect change_password(ann, password_of("ann"), "a newer secret").status() == 200

    expect is_refused(callers.join("di", unused), 403, "bad_code")
    expect callers.join("di", from_bo).status() == 201
    expect cy.get("/me").status() == 200
    expect upload_cast(ship, "A1", 1).status() == 201
  })
}

test "an invitation lasts a week" {
  with_server(() => {
    ann = new_lab("ann")
    (early, late) = (new_invitation(ann, "scientist"), new_invitation(ann, "scientist"))
    for (days, code, status) in [(6, early, 201), (1, late, 403)] {
      kill()
      wait(day * days)
      start([])
      expect callers.join("after{days}", code).status() == status
    }
  })
}

test "someone who is removed loses their sessions and their invitations" {
  with_server(() => {
    (ann, other) = (new_lab("ann"), new_lab("other"))
    bo = add_colleague(ann, "bo", "manager")
    (code, path) = (new_invitation(bo, "manager"), "/scientists/{bo.get("/me").text_at("id")}")
    expect other.delete(path).status() == 404 and bo.delete(path).status() == 409
    expect ann.delete(path).status() == 204
    expect bo.get("/me").status() == 401 and callers.join("bo", code).status() == 403
  })
}

test "when two managers remove each other at once, one stays" {
  with_server(() => {
    ann = new_lab("ann")
    managers = [ann, add_colleague(ann, "bo", "manager")]
    ids = managers.map(manager => manager.get("/me").text_at("id"))
    statuses = tasks.map_index(2, i => managers[i].delete("/scientists/{ids[1 - i]}").status())
    expect statuses.count(status => status == 204) == 1
    expect managers.map(manager => manager.get("/me").status()).sorted() == [200, 401]
  })
}

type Who = ann | bo
type Step = invite(Who) | guess_to_invite(Who) | new_password(Who) | guess_to_change(Who) | join(u8)
type Steps = List<Step> where it.size <= 8

data Invitation { code: Text, maker: Who, is_live: Bool }

test "an invitation works only while the password that was given for it is its maker's" (
  steps: Steps,
) {
  set_time_limit(120s)
  with_server(() => {
    ann = new_lab("ann")
    var managers = [copy ann, add_colleague(ann, "bo", "manager")]
    var passwords = [password_of("ann"), password_of("bo")], model = List<Invitation>()
    for at, step in [Step.invite(:ann), Step.invite(:bo)] + steps {
      match step {
        :invite(who) => {
          made = post_invitation(managers[Int(who)], "manager", passwords[Int(who)])
          expect made.status() == 201
          model.push(Invitation { code: made.text_at("code"), maker: who, is_live: true })
        }
        :guess_to_invite(who) => {
          refused = post_invitation(managers[Int(who)], "manager", passwords[1 - Int(who)])
          expect is_refused(refused, 403, "bad_password")
        }
        :new_password(who) => {
          changed = change_password(managers[Int(who)], passwords[Int(who)], "password number {at}")
          managers[Int(who)] = as_user(who.name).with_login(changed)
          passwords[Int(who)] = "password number {at}"
          for edit invitation in model {
            if invitation.maker == who { invitation.is_live = false }
          }
        }
        :guess_to_change(who) => {
          refused = change_password(managers[Int(who)], "a guess", "the thief's password")
          expect is_refused(refused, 403, "bad_password")
        }
        :join(pick) => {
          edit invitation = model[Int(pick) % model.size]
          check_joining("early{at}", invitation)
          invitation.is_live = false
        }
      }
    }

    for at, invitation in model { check_joining("late{at}", invitation) }
    expect test_db.rows("select count(*) from invitation") == [["0"]]
  })
}

fn check_joining(name: Str, invitation: Invitation) {
  reply = callers.join(name, invitation.code)
  expect if invitation.is_live { reply.status() == 201 } else { is_refused(reply, 403, "bad_code") }
}

// Ann changes her password at about the moment that a thief, who has the old one, uses it to
// invite.
fn race_with_new_password(ann: TestClient, head_start: Duration) {
  thief = as_user("thief").with_login(log_in("ann", password_of("ann")))
  replies = tasks.map_index(2, i => {
    if i == 0 {
      wait(max(head_start, 0s))
      change_password(ann, password_of("ann"), "a newer secret")
    } else {
      wait(max(0s - head_start, 0s))
      post_invitation(thief, "manager", password_of("ann"))
    }
  })

  expect replies[0].status() == 200
  if replies[1].status() == 201 {
    expect is_refused(callers.join("thief", replies[1].text_at("code")), 403, "bad_code")
  } else {
    expect replies[1].status() == 401 or is_refused(replies[1], 403, "bad_password")
  }

  expect test_db.rows("select count(*) from invitation") == [["0"]]
}

test "an invitation that's made as the password changes doesn't outlast it" {
  set_time_limit(120s)
  with_server(() => {
    ann = new_lab("ann")
    head_start = 500us * each(-4..=4)
    simulate(only: [], () => race_with_new_password(ann, head_start))
  })
}

test "nor does one that waits for the lab's lock, with its password already checked" {
  with_server(() => {
    (ann, ship) = lab_at_sea("ann")
    _ = upload_cast(ship, "A1", 1)
    head_start = each(-500ms, 500ms)
    while_bins_are_held("A1", 2500ms, () => {
      _ = ann.post("/cruises/jan/reprocess", "")
      wait(1s)
      expect ann.get("/cruises/jan/casts").contains(`"is_queued":true`)
      race_with_new_password(ann, head_start)
    })
  })
}

// Each manager made an invitation two days ago, whose code is their name. Ann's session is older
// than that. Bo's is newer, as it would be after a new password, and Cy has none.
const old_invitations: [Sql] = [
  """
    insert into st_member (id, name, login_name, stamp)
    select name, name, name, 'unused' from unnest(array['ann', 'bo', 'cy']) name
    """,
  "insert into st_seat (tenant, who, role) select 'tenant:1', id, 'manager' from st_member",
  """
    insert into invitation
    select sha256(id::bytea), 'tenant:1', 'scientist', id, now() + interval '5 days' from st_member
    """,
  """
    insert into st_session (sum, who, stamp, born, idle, ends)
    select who::bytea, who, '', now() - age, 43200, now() + interval '20 days'
    from (values ('ann', interval '49 hours'), ('bo', interval '47 hours')) sessions (who, age)
    """,
]

test "an invitation made without a password is kept only if its maker's is known to be unchanged" {
  with_lab_from_before(:cancel_invitations_of_old_passwords, old_invitations, () => {
    statuses = ["ann", "bo", "cy"].map(maker => callers.join("from_{maker}", maker).status())
    expect statuses == [201, 403, 403]
  })
}
