import keys
import server/access_test { Customer }
import server/scenarios { Reply, TestClient, anonymous, wait }
import server/test_db
import server/two_worlds
import ./helpers/callers { add_colleague, add_ship, lab_at_sea, new_lab, post_key }
import ./helpers/requests { upload_cast }
import ./helpers/samples { sample_cast }
import ./helpers/scenes { test_keys, with_server }

with scenarios, keys.Keys, KeyChecks = test_keys()

// The lab's name is in each of its codes, which is how the test recognizes a leak. The station's
// dots keep that a word of its own in a sheet's name, so that the test can see when it's only an
// echo of the caller's query.
fn set_up_lab(name: Str) -> Customer {
  manager = new_lab(name)
  scientist = add_colleague(manager, "{name}2", "scientist")
  leaver = add_colleague(manager, "{name}3", "manager")
  ship = add_ship(manager, "{name}-vessel")
  _ = manager.post("/cruises", json.object().put("code", "{name}-cruise").finish())
  for number in 1..=2 {
    path = "/cruises/{name}-cruise/stations/at.{name}-station.1/casts/{number}"
    expect ship.put(path, sample_cast, :text).status() == 201
  }

  manager_id = manager.get("/me").text_at("id")
  removal = manager.new_request("DELETE", "/scientists/{leaver.get("/me").text_at("id")}", "")
  Customer {
    people: [manager, scientist, ship],
    leavers: [(leaver, removal)],
    never_changes: [
      (
        [scientist, ship],
        "select * from st_seat where tenant = (select tenant from st_seat where who = {manager_id})",
      ),
      ([scientist, ship], "select * from vessel"),
      ([scientist, ship], "select id from st_key"),
      ([scientist], "select id, raw_csv from ctd_cast"),
      ([ship], "select * from cruise"),
    ],
    refused: [(ship, "GET POST PATCH DELETE /* except /labs /login /join /healthz")],
  }
}

// This finds each route by itself, including any that's added later.
test "each route keeps labs apart" {
  set_time_limit(10m)

  // A live invitation works for whoever is handed it. people.tests ends a leaver's own.
  access_test.run(
    with_server,
    set_up_lab,
    [:shared_input("POST /join", "code")],
    read_rows: test_db.rows,
  )
}

const other_cast: Str = "pressure_dbar,temperature_c,conductivity_s_m\n7,9,3\n7,9,3\n7,9,3\n"

// Ann's casts have other settings than Bo's. One is where his is, and one is where his next goes.
fn work_in_secret(ann: TestClient, ship: TestClient) -> Reply {
  _ = (ann.post("/cruises", `{"code":"feb"}`), add_ship(ann, "skua"))
  expect ann.patch("/cruises/jan/settings", `{"min_scans":1}`).status() == 200
  expect upload_cast(ship, "A1", 2).status() == 201
  upload_cast(ship, "A1", 1)
}

// Having two_worlds make up these writes takes minutes, so the scene sends the ones that name a
// lab's data. It makes up requests for any route that's added later.
const known_writes: [Str] = [
  "POST /labs",
  "POST /join",
  "POST /login",
  "POST /logout",
  "POST /password",
  "POST /invitations",
  "DELETE /scientists/:id",
  "POST /vessels",
  "POST /vessels/:vessel/keys",
  "DELETE /vessels/:vessel/keys/:id",
  "POST /cruises",
  "PATCH /cruises/:cruise/settings",
  "POST /cruises/:cruise/reprocess",
  "PUT /cruises/:cruise/stations/:station/casts/:number",
  "DELETE /casts/:id",
]

// This plays the scene with and without Ann's work, and compares every byte that the others are
// sent, so it sees a leak in a number, a count or a refusal. The two labs use the same codes.
test "nobody outside a lab can tell what casts, cruises, settings or vessels it has" {
  set_time_limit(10m)
  two_worlds.run(with_server, worlds => {
    ((ann, ship), (bo, bo_ship)) = (lab_at_sea("ann"), lab_at_sea("bo"))
    own = upload_cast(bo_ship, "A1", 1, other_cast)
    expect own.status() == 201
    outsiders = [bo, bo_ship, anonymous()]
    id = worlds.secretly(owner: ann, outsiders, () => work_in_secret(ann, ship)).text_at("id")

    for sheet in ["profile.csv", "scans.csv"] { _ = bo.get("/casts/{id}/{sheet}") }
    for body in [`{}`, `{"last_scan":12}`, `{"last_scan":13}`] {
      _ = bo.put("/casts/{id}/trim", body)
    }

    for body in [`{}`, `{"number":2}`, `{"number":-1}`] { _ = bo.patch("/casts/{id}", body) }
    for body in [`{"number":2}`, `{"number":1}`] {
      _ = bo.patch("/casts/{own.text_at("id")}", body)
    }

    _ = bo.delete("/casts/{id}")
    for number in 1..=2 { _ = upload_cast(bo_ship, "A1", number, other_cast) }
    _ = bo_ship.put("/cruises/feb/stations/A1/casts/1", other_cast, :text)
    for cruise in ["jan", "feb"] {
      _ = bo.patch("/cruises/{cruise}/settings", `{"bin_size":2}`)
      _ = bo.post("/cruises/{cruise}/reprocess", "")
    }

    wait(10s)
    _ = (bo.get("/cruises/feb/casts"), bo.get("/vessels/skua/keys"), post_key(bo, "skua"))
    _ = (bo.post("/cruises", `{"code":"feb"}`), bo.post("/vessels", `{"code":"skua"}`))
    worlds.also_get(["/cruises/jan/casts?limit=2"])
  }, except: known_writes)
}
