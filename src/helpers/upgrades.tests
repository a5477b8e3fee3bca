// Starts today's server on a database that an earlier build left, so that it has to upgrade that.
import json
import sql
import server/db { Schema }
import server/scenarios { TestClient, as_user }
import ../database
import ../profile { Settings }
import ./callers { add_ship }
import ./requests { listed_casts }
import ./samples { scans_in }
import ./scenes { with_database }

// The migrations that the tests upgrade across, by their names in src/database.stet. The library
// doesn't tell a step's name, so each is found by some words that no earlier step has.
pub table Migration                   | words: Str {
  cancel_invitations_of_old_passwords | "delete from invitation where not exists"
  add_cast_downcast_counts            | "add column in_air"
  allow_cast_corrections              | "create or replace trigger raw_cast_is_final"
  add_cast_bad_flags                  | "add column bad_flags"
}

fn steps_before(migration: Migration) -> List<db.Step> {
  steps = database.Migrations.steps
  at = steps.find_where(step => {
    step.statement().text_if_constant() is some(text) and text.contains(migration.words)
  }) else panic("no step has those words")

  steps[..at]
}

// The database has the lab 'tenant:1' and these rows, and has yet to run `migration`.
pub fn with_lab_from_before(migration: Migration, rows: [Sql], scene: fn()) {
  lab: List<Sql> = ["insert into lab values ('tenant:1', 'Coastal')"]
  with_database(steps_before(migration), lab + rows, scene)
}

// Number 1 of station A, from the vessel tern on the cruise jan. `read_as` is a plain cast with the
// scans that the earlier build found in `sent`, and `settings` is the JSON that it stored.
pub data OldCast { sent: Text, read_as: Text, settings: Text = json.encode(Settings {}) }

// The scene is given a manager, the cast's ship and its path.
pub fn with_cast_from_before(
  migration: Migration,
  cast: OldCast,
  scene: fn(TestClient, TestClient, Str),
) {
  rows: List<Sql> = [
    "insert into st_member (id, name, login_name, stamp) values ('bo', 'bo', 'bo', 'unused')",
    "insert into st_seat (tenant, who, role) values ('tenant:1', 'bo', 'manager')",
    "insert into invitation values (sha256('code'), 'tenant:1', 'manager', 'bo', now() + '5 days')",
    "insert into vessel (lab_id, code) values ('tenant:1', 'tern')",
    "insert into cruise values ('tenant:1', 'jan', {cast.settings}::text::jsonb)",
    cast.insert(),
  ]

  with_lab_from_before(migration, rows, () => {
    // Bo has no password, so Ann joins by his invitation.
    ann = as_user("ann").with_login(callers.join("ann", "code"))
    scene(ann, add_ship(ann, "tern"), "/casts/{listed_casts(ann)[0].id}")
  })
}

// It names only the columns that every build has had.
fn OldCast.insert(self) -> Sql {
  made = profile.process(scans_in(@read_as), json.decode<Settings>(@settings))
  """
    with added as (
      insert into ctd_cast (lab_id, cruise, station, number, vessel, raw_csv, settings,
        scans, spikes, out_of_range, bins, inversions)
      select lab_id, code, 'A', 1, 'tern', {@sent}, settings, {made.counts.scans},
        {made.counts.spikes}, {made.counts.out_of_range}, {made.counts.bins},
        {made.counts.inversions}
      from cruise returning id)
    insert into bin
    select id, top_dbar, bottom_dbar, good_scans, pressure_dbar, temperature_c, conductivity_s_m,
      salinity, potential_density_kg_m3, is_inversion
    from added, jsonb_populate_recordset(null::bin, {json.encode(made.levels)}::text::jsonb)
    """
}
