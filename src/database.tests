// No route should be able to break the database's rules, so these tests send their own statements.
import keys
import sql
import server/scenarios
import server/test_db
import ./helpers/callers { lab_at_sea }
import ./helpers/requests { upload_cast }
import ./helpers/scenes { test_keys, with_server }

with scenarios, keys.Keys, KeyChecks = test_keys()

// The sample has 10 good scans. Its three bins have 3 each, and the third is an inversion.
fn with_sample_cast(scene: fn()) {
  with_server(() => {
    (_, ship) = lab_at_sea("ann")
    expect upload_cast(ship, "A1", 1).status() == 201
    scene()
  })
}

// Sends the statements in one transaction, and says how that ended.
fn outcome(statements: [Sql]) -> Text {
  with db.Pool = db.new_pool(), db.Db = test_db.of_scene() {
    db.transaction(tx => {
      for statement in statements { tx.execute(db.unchecked(statement)) }
    }) catch e {
      return "{e.status}: {e.detail()}"
    }
  }

  "saved"
}

// Replaces the stored bins by a copy, once `change` has edited that.
fn replace_bins(change: Sql) -> Text {
  outcome([
    "create temporary table edited on commit drop as select * from bin",
    change,
    "delete from bin",
    "insert into bin select * from edited",
  ])
}

fn set_setting(name: Str, value: Str) -> Sql {
  """
    update ctd_cast
    set settings = settings || jsonb_build_object({name}::text, {value}::text::numeric)
    """
}

const out_of_step: Str = "500: it broke the rule profile_is_in_step"

test "a bin that breaks its bounds, its minimum, its grid or its flag isn't stored" {
  with_sample_cast(() => {
    changes: List<Sql> = [
      "update edited set pressure_dbar = 2 where top_dbar = 1",
      "update edited set pressure_dbar = 0.999999 where top_dbar = 1",
      "update edited set good_scans = 2 where top_dbar = 1",
      "update edited set good_scans = 5 where top_dbar = 1",
      "update edited set bottom_dbar = 2.5 where top_dbar = 1",
      "update edited set top_dbar = 1.5, bottom_dbar = 2.5 where top_dbar = 1",
      "update edited set top_dbar = -1, bottom_dbar = 0, pressure_dbar = -1 where top_dbar = 0",
      "update edited set is_inversion = (top_dbar = 0)",
      "update edited set is_inversion = (top_dbar = 1)",
      "update edited set potential_density_kg_m3 = 1030 where top_dbar = 2",
      "update edited set potential_density_kg_m3 = 1030 where top_dbar = 0",
    ]

    for change in changes { expect replace_bins(change) == out_of_step }
    expect replace_bins("update edited set pressure_dbar = top_dbar") == "saved"
    expect replace_bins("update edited set good_scans = 4 where top_dbar = 1") == "saved"
  })
}

test "a cast's bins, counts and settings can't change without each other" {
  with_sample_cast(() => {
    changes: List<Sql> = [
      "update ctd_cast set bins = 4",
      "update ctd_cast set inversions = 0",
      "update ctd_cast set spikes = 3",
      "update ctd_cast set out_of_range = 3",
      "update ctd_cast set spikes = -1",
      "update ctd_cast set out_of_range = -1",
      "update ctd_cast set settings = settings - 'min_scans'",
      set_setting("min_scans", "4"),
      set_setting("bin_size", "0.5"),
      set_setting("inversion_threshold", "1"),
      "delete from bin where top_dbar = 0",
      "insert into bin select id, 3, 4, 3, 3.5, 10, 3.6, 33, 1030, false from ctd_cast",
      """
        insert into ctd_cast (lab_id, cruise, station, number, vessel, raw_csv, settings,
          scans, spikes, out_of_range, bins, inversions)
        select lab_id, cruise, station, 2, vessel, raw_csv, settings, 12, 1, 1, 3, 1 from ctd_cast
        """,
    ]

    for change in changes { expect outcome([change]) == out_of_step }
    expect outcome([
      set_setting("min_scans", "4"),
      "delete from bin",
      "update ctd_cast set bins = 0, inversions = 0",
    ]) == "saved"
    expect test_db.rows("select count(*) from unchecked_cast") == [["0"]]
  })
}

test "scans outside the downcast are in no bin, and are only counted while it's picked" {
  with_sample_cast(() => {
    enable: Sql =
      "update ctd_cast set settings = jsonb_set(settings, array['downcast', 'enabled'], 'true')"
    counts: List<Sql> = ["in_air", "soak", "loops", "upcast"]
    for count in counts {
      expect outcome(["update ctd_cast set {count} = 1"]) == out_of_step
    }

    expect outcome([enable]) == "saved"
    for count in counts {
      for (scans, expected) in [(2, out_of_step), (-1, out_of_step), (1, "saved"), (0, "saved")] {
        expect outcome(["update ctd_cast set {count} = {scans}"]) == expected
      }
    }
  })
}

test "a stored trim lies within its cast's scans" {
  with_sample_cast(() => {
    changes: List<Sql> = [
      "first_scan = 0",
      "first_scan = 13",
      "last_scan = 0",
      "last_scan = 13",
      "first_scan = 3, last_scan = 2",
    ]

    for change in changes {
      expect outcome(["update ctd_cast set {change}"]).contains("trim_fits")
    }

    expect outcome(["update ctd_cast set first_scan = 1, last_scan = 12"]) == "saved"
  })
}

test "a stored fall of just the threshold isn't an inversion" {
  with_sample_cast(() => {
    for (fall, expected) in [("0.03", out_of_step), ("0.0301", "saved")] {
      expect replace_bins("""
        update edited
        set potential_density_kg_m3 = 1025 - is_inversion::int * {fall}::text::numeric
        """)
        == expected
    }
  })
}

test "a raw cast is never altered, and a bin is never edited" {
  with_sample_cast(() => {
    changes: List<Sql> = [
      "raw_csv = raw_csv || '4,10,3.5'",
      "scans = 13",
      "id = gen_random_uuid()",
      "lab_id = 'other'",
      "cruise = 'feb'",
      "vessel = 'skua'",
      "uploaded_at = now()",
    ]

    for change in changes {
      expect outcome(["update ctd_cast set {change}"]) == "500: it broke the rule raw_cast_is_final"
    }

    expect outcome(["update bin set salinity = 35"]) == "500: it broke the rule bin_is_final"
  })
}

test "a cast's station and number may change, but not to those of another cast" {
  with_server(() => {
    (_, ship) = lab_at_sea("ann")
    _ = (upload_cast(ship, "A1", 1), upload_cast(ship, "B2", 2))
    expect outcome(["update ctd_cast set station = 'B2'"]) == "saved"
    expect outcome(["update ctd_cast set number = 3 where number = 1"]) == "saved"
    expect outcome(["update ctd_cast set number = 2"]).contains("station_number_vessel_key")
  })
}
