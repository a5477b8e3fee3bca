import keys
import server/access_test { Customer }
import server/scenarios
import server/test_db
import ./scenes { add_colleague, add_ship, with_server }

with scenarios, keys.Keys, KeyChecks = scenes.test_keys()

// The lab's name is in each of its codes, which is how the test recognizes a leak.
fn set_up_lab(name: Str) -> Customer {
  manager = scenes.new_lab(name)
  scientist = add_colleague(manager, "{name}2", "scientist")
  leaver = add_colleague(manager, "{name}3", "manager")
  ship = add_ship(manager, "{name}-vessel")
  _ = manager.post("/cruises", json.object().put("code", "{name}-cruise").finish())
  for number in 1..=2 {
    path = "/cruises/{name}-cruise/stations/{name}-station/casts/{number}"
    expect ship.put(path, scenes.sample_cast, :text).status() == 201
  }

  manager_id = manager.get("/me").text_at("id")
  removal = manager.new_request("DELETE", "/scientists/{leaver.get("/me").text_at("id")}", "")
  Customer {
    people: [manager, scientist, ship],
    leavers: [(leaver, removal)],
    never_changes: [
      (
        [scientist, ship],
        "select * from st_seat where tenant = (select tenant from st_seat where who = {manager_id})",
      ),
      ([scientist, ship], "select * from vessel"),
      ([scientist, ship], "select id from st_key"),
      ([scientist], "select id, raw_csv from ctd_cast"),
      ([ship], "select * from cruise"),
    ],
    refused: [(ship, "GET POST PATCH DELETE /* except /labs /login /join /healthz")],
  }
}

// This finds each route by itself, including any that's added later.
test "each route keeps labs apart" {
  set_time_limit(10m)

  // A live invitation works for whoever is handed it. people.tests ends a leaver's own.
  access_test.run(
    with_server,
    set_up_lab,
    [:shared_input("POST /join", "code")],
    read_rows: test_db.rows,
  )
}
