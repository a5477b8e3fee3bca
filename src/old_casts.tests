// Casts that an earlier build stored, and that would be refused or read differently today.
import error
import json
import keys
import sql
import server/db { Schema }
import server/scenarios { TestClient }
import server/test_db
import ./database
import ./main
import ./profile { Settings }
import ./scan
import ./helpers/callers { add_ship }
import ./helpers/gappy_cast { check_three_missing, with_three_temperatures }
import ./helpers/replies { bins, column, counts }
import ./helpers/requests { reprocess_with, upload_cast }
import ./helpers/samples { even_cast, fifty_scans, stray_quotes_cast }
import ./helpers/scenes { setup_code, test_keys }

with scenarios, keys.Keys, KeyChecks = test_keys()

// `read_as` is a plain cast with the scans that the earlier build found in `sent`.
data OldCast { sent: Text, read_as: Text }

fn OldCast.insert(self) -> Sql {
  made = profile.process(scan.read_csv(@read_as), Settings {})
  """
    with added as (
      insert into ctd_cast (lab_id, cruise, station, number, vessel, raw_csv, settings,
        scans, spikes, out_of_range, bins, inversions)
      select lab_id, code, 'A', 1, 'tern', {@sent}, settings, {made.counts.scans},
        {made.counts.spikes}, {made.counts.out_of_range}, {made.counts.bins},
        {made.counts.inversions}
      from cruise returning id)
    insert into bin
    select id, top_dbar, bottom_dbar, good_scans, pressure_dbar, temperature_c, conductivity_s_m,
      salinity, potential_density_kg_m3, is_inversion
    from added, jsonb_populate_recordset(null::bin, {json.encode(made.levels)}::text::jsonb)
    """
}

// The scene is given a manager, the ship and the cast's path.
fn after_upgrade(cast: OldCast, scene: fn(TestClient, TestClient, Str)) {
  lab: List<Sql> = [
    "insert into lab values ('tenant:1', 'Coastal')",
    "insert into st_member (id, name, login_name, stamp) values ('bo', 'bo', 'bo', 'unused')",
    "insert into st_seat (tenant, who, role) values ('tenant:1', 'bo', 'manager')",
    "insert into invitation values (sha256('code'), 'tenant:1', 'manager', 'bo', now() + '5 days')",
    "insert into vessel (lab_id, code) values ('tenant:1', 'tern')",
    "insert into cruise values ('tenant:1', 'jan', {json.encode(Settings {})}::text::jsonb)",
  ]

  older = database.Migrations.steps[..21]
  settings: [Str] = ["SETUP_CODE={setup_code}"]
  test_db.run(main.main, older, settings: settings, inserts: lab + [cast.insert()], () => {
    ann = scenarios.as_user("ann").with_login(callers.join("ann", "code"))
    path = "/casts/{ann.get("/cruises/jan/casts").text_at("items.0.id")}"
    scene(ann, add_ship(ann, "tern"), path)
  })
}

fn check_downloads_agree(ann: TestClient, path: Str) {
  shown = ann.get(path)
  scans = ann.get("{path}/scans.csv").body
  verdicts = column(scans, "verdict")
  expect verdicts.size == counts(shown).scans
  expect verdicts.count(verdict => verdict == "spike") == counts(shown).spikes
  expect verdicts.count(verdict => verdict == "out_of_range") == counts(shown).out_of_range

  levels = profile.process(scan.read_csv(scans), Settings {}).levels
  expect shown.json_at("profile") == json.encode(levels)
  expect column(ann.get("{path}/profile.csv").body, "temperature_c")
    == levels.map(level => "{level.temperature_c}")
}

// A retry and a trim must leave the cast's counts and profile as they are.
fn check_usable(ann: TestClient, ship: TestClient, path: Str, sent: Str) {
  before = ann.get(path)
  check_downloads_agree(ann, path)
  expect upload_cast(ship, "A", 1, sent).status() == 200
  trimmed = ann.put("{path}/trim", `{"first_scan":2}`)
  expect counts(trimmed) == counts(before)
  expect trimmed.json_at("profile") == before.json_at("profile")
  check_downloads_agree(ann, path)
}

// Gives `check` the manager and the cast's path once it has been reprocessed.
fn use_and_reprocess(cast: OldCast, check: fn(TestClient, Str)) {
  after_upgrade(cast, (ann, ship, path) => {
    check_usable(ann, ship, path, cast.sent)
    reprocess_with(ann, `{}`)
    check_usable(ann, ship, path, cast.sent)
    check(ann, path)
  })
}

test "a stored cast whose quotes swallowed scans is read as it was" {
  lines = even_cast().lines().map(line => "{line}")
  read_as = (lines[..7] + lines[42..]).join("\n")
  use_and_reprocess(OldCast { sent: stray_quotes_cast(), read_as }, (ann, path) => {
    shown = ann.get(path)
    expect counts(shown).scans == 15 and bins(shown) == [(0, 6, 0.25), (4, 9, 4.5)]
  })
}

const rewritten_flag: Str = "-9.989999999999999992e-29"

test "a stored cast takes a rewritten bad flag as missing once it's reprocessed" {
  cast = OldCast {
    sent: with_three_temperatures(rewritten_flag),
    read_as: with_three_temperatures("0"),
  }

  use_and_reprocess(cast, (ann, path) => check_three_missing(ann, path))
}

test "a stored cast's exact bad flags are missing before it's reprocessed too" {
  cast = OldCast {
    sent: with_three_temperatures("-9.990e-29"),
    read_as: with_three_temperatures(""),
  }

  use_and_reprocess(cast, (ann, path) => check_three_missing(ann, path))
}

fn check_all_out_of_range(ann: TestClient, path: Str) {
  shown = ann.get(path)
  expect counts(shown).out_of_range == 50 and bins(shown).is_empty()
}

test "a stored cast that's left with no whole scan can still be reprocessed" {
  cast = OldCast {
    sent: fifty_scans(_ => "{rewritten_flag},3.5"),
    read_as: fifty_scans(_ => "0,3.5"),
  }

  use_and_reprocess(cast, check_all_out_of_range)
  expect scan.read_upload(cast.sent) fails error.Error { code: "no_scans", .. }
}

test "a stored cast in mS/cm is read as it was" {
  sent = fifty_scans(_ => "10,35")
  use_and_reprocess(OldCast { sent, read_as: sent }, check_all_out_of_range)
}
