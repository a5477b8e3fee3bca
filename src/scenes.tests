// Helpers for tests that run the real server beside an empty database, on a simulated network and
// clock.
import csv
import json
import keys { FakeKeys }
import tasks
import server/db { Schema }
import server/scenarios { Reply, TestClient, anonymous, as_user, wait }
import server/test_db
import ./database
import ./main

pub const setup_code: Str = "the setup code for tests"

// The test database accepts any client, so its password is empty.
pub fn test_keys() -> FakeKeys { FakeKeys.with_keys([("DATABASE_URL", "".bytes)]) }

pub fn with_server(scene: fn()) {
  test_db.run(main.main, database.Migrations.steps, settings: ["SETUP_CODE={setup_code}"], scene)
}

pub fn password_of(name: Str) -> Text { "{name}'s own password" }

pub fn post_lab(name: Str, code: Str) -> Reply {
  body = json.object().put("setup_code", code).put("lab", "{name}'s lab")
  anonymous().post("/labs", body.put("name", name).put("password", password_of(name)).finish())
}

// Returns the manager of a new lab.
pub fn new_lab(name: Str) -> TestClient { as_user(name).with_login(post_lab(name, setup_code)) }

pub fn log_in(name: Str, password: Str) -> Reply {
  anonymous().post("/login", json.object().put("name", name).put("password", password).finish())
}

pub fn change_password(person: TestClient, password: Str, new_password: Str) -> Reply {
  body = json.object().put("password", password).put("new_password", new_password)
  person.post("/password", body.finish())
}

pub fn post_invitation(manager: TestClient, role: Str, password: Str) -> Reply {
  manager.post("/invitations", json.object().put("role", role).put("password", password).finish())
}

pub fn new_invitation(manager: TestClient, role: Str) -> Text {
  post_invitation(manager, role, password_of(manager.name)).text_at("code")
}

pub fn join(name: Str, code: Str) -> Reply {
  body = json.object().put("code", code).put("name", name).put("password", password_of(name))
  anonymous().post("/join", body.finish())
}

pub fn add_colleague(manager: TestClient, name: Str, role: Str) -> TestClient {
  as_user(name).with_login(join(name, new_invitation(manager, role)))
}

pub fn post_key(manager: TestClient, vessel: Str) -> Reply {
  body =
    json.object().put("label", "{manager.name}'s key").put("password", password_of(manager.name))
  manager.post("/vessels/{vessel}/keys", body.finish())
}

pub fn add_ship(manager: TestClient, vessel: Str) -> TestClient {
  _ = manager.post("/vessels", json.object().put("code", vessel).finish())
  key = post_key(manager, vessel).text_at("key")
  as_user("{manager.name}'s {vessel}").with_header("authorization", "Bearer {key}")
}

// Returns the manager and the ship of a new lab, which has the vessel tern and the cruise jan.
pub fn lab_at_sea(name: Str) -> (TestClient, TestClient) {
  manager = new_lab(name)
  _ = manager.post("/cruises", `{"code":"jan"}`)
  ship = add_ship(manager, "tern")
  (manager, ship)
}

pub const header: Str = "pressure_dbar,temperature_c,conductivity_s_m\n"

// A scan on deck, a spike in the first bin, lighter water in the third, and one scan in the fourth.
pub const sample_cast: Str = """
  pressure_dbar,temperature_c,conductivity_s_m
  -0.1,14,0
  0.2,10.1,3.5
  0.4,18,3.5
  0.5,10,3.5
  0.8,9.9,3.5
  1.2,10,3.51
  1.5,10,3.51
  1.8,10,3.51
  2.2,10,3.49
  2.5,10,3.49
  2.8,10,3.49
  3.2,10,3.52
  """

// Two bins of three good scans.
pub const plain_cast: Str = """
  pressure_dbar,temperature_c,conductivity_s_m
  0.2,10,3.5
  0.5,10,3.5
  0.8,10,3.5
  1.2,10,3.5
  1.5,10,3.5
  1.8,10,3.5
  """

// A scan every 0.1 dbar from 0. `rest` gives what follows the pressure in each, counting from 1.
pub fn fifty_scans(rest: fn(Int) -> Text, first_line: Str = header) -> Text {
  first_line + List.filled_by(50, at => "{at / 10}.{at % 10},{rest(at + 1)}\n").join("")
}

pub fn even_cast() -> Text { fifty_scans(_ => "10,3.5") }

// The same cast, with a column of notes.
pub fn noted_cast(note: fn(Int) -> Text) -> Text {
  fifty_scans(scan => "10,3.5,{note(scan)}", header.replace("\n", ",note\n"))
}

// The quotes make one cell of everything from the 6th scan's note to the 41st's.
pub fn stray_quotes_cast() -> Text {
  noted_cast(scan => match scan {
    6 => "\"pump on"
    41 => "off\""
    else => ""
  })
}

// The even cast, with this temperature at 1.3, 1.4 and 1.5 dbar.
pub fn with_three_temperatures(cell: Str) -> Text {
  fifty_scans(scan => if 14 <= scan <= 16 { "{cell},3.5" } else { "10,3.5" })
}

// Checks that cast as it is when those three temperatures are missing.
pub fn check_three_missing(scientist: TestClient, cast: Str) {
  shown = scientist.get(cast)
  expect shown.json_at("cast.counts")
    == `{"scans":50,"spikes":0,"out_of_range":3,"in_air":0,"soak":0,"loops":0,"upcast":0,`
      + `"bins":5,"inversions":0}`
  expect shown.int_at("profile.1.good_scans") == 7
  expect shown.json_at("profile.1.pressure_dbar") == "1.471429"
  expect shown.json_at("profile.1.temperature_c") == "10.000000"
  expect column(scientist.get("{cast}/scans.csv").body, "temperature_c")[13..16].join("") == ""
}

pub fn upload_cast(ship: TestClient, station: Str, number: Int, csv: Str = sample_cast) -> Reply {
  ship.put("/cruises/jan/stations/{station}/casts/{number}", csv, :text)
}

// Returns the cells in one column of a downloaded sheet.
pub fn column(sheet: Str, name: Str) -> List<Text> {
  var reader = csv.named_reader(sheet, ','), cells = List<Text>()
  while reader.next() { cells.push(reader.get(name) else panic("no such column")) }
  cells
}

pub fn is_refused_as(reply: Reply, code: Str) -> Bool {
  reply.status() == 400 and reply.contains("\"{code}\"")
}

pub fn is_refused_as_queued(reply: Reply) -> Bool {
  reply.status() == 409 and reply.contains(`"reprocessing"`) and reply.contains("again shortly")
}

// For `time`, a job for a cast at `station` waits once it has read its settings, since it has to
// delete the old bins. The lab's later jobs and writes wait behind it.
pub fn while_bins_are_held(station: Str, time: Duration, scene: concurrent fn()) {
  _ = tasks.map_index(2, i => {
    if i == 0 {
      hold_bins(station, time)
    } else {
      wait(200ms)
      scene()
    }

    i
  })
}

fn hold_bins(station: Str, time: Duration) {
  with db.Pool = db.new_pool(), db.Db = test_db.of_scene() {
    db.transaction_no_retry(tx => {
      _ = tx.execute_all<Int>(db.unchecked("""
        select good_scans from bin
        where cast_id in (select id from ctd_cast where station = {station}) for update
        """))
      wait(time)
    })
  }
}
