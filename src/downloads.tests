import keys
import server/scenarios
import ./scenes { column, lab_at_sea, sample_cast, upload_cast, with_server }

with scenarios, keys.Keys, KeyChecks = scenes.test_keys()

test "a profile's sheet has each bin's values under their own names" {
  with_server(() => {
    (ann, ship) = lab_at_sea("ann")
    sheet = ann.get("/casts/{upload_cast(ship, "A1", 7).text_at("id")}/profile.csv")
    expect sheet.header("content-type") == sheets.content_type
    expect sheet.header("content-disposition").contains("jan_tern_A1_7_profile.csv")

    levels = profile.process(scan.read_csv(sample_cast), profile.Settings {}).levels
    for (name, cells) in [
      ("cruise", "jan jan jan"),
      ("station", "A1 A1 A1"),
      ("number", "7 7 7"),
      ("vessel", "tern tern tern"),
      ("top_dbar", "0.000000 1.000000 2.000000"),
      ("bottom_dbar", "1.000000 2.000000 3.000000"),
      ("good_scans", "3 3 3"),
      ("pressure_dbar", "0.500000 1.500000 2.500000"),
      ("temperature_c", "10.000000 10.000000 10.000000"),
      ("conductivity_s_m", "3.500000 3.510000 3.490000"),
      ("is_inversion", "0 0 1"),
    ] {
      expect column(sheet.body, name).join(" ") == cells
    }

    expect column(sheet.body, "salinity") == levels.map(level => "{level.salinity}")
    expect column(sheet.body, "potential_density_kg_m3")
      == levels.map(level => "{level.potential_density_kg_m3}")
  })
}

test "a cruise's sheet has its own casts' profiles, in order" {
  with_server(() => {
    ((ann, ship), (_, other_ship)) = (lab_at_sea("ann"), lab_at_sea("other"))
    _ = upload_cast(other_ship, "A1", 2)
    expect upload_cast(ship, "A2", 1, "{scenes.header}1,10,3.5\n").int_at("counts.bins") == 0
    ids = [upload_cast(ship, "B2", 1).text_at("id"), upload_cast(ship, "A1", 1).text_at("id")]
    each_cast = ids.map(id => ann.get("/casts/{id}/profile.csv").body)
    expect ann.get("/cruises/jan/profiles.csv").body.lines()
      == each_cast[1].lines() + each_cast[0].lines()[1..]
    expect ann.get("/cruises/jan/profiles.csv?station=B2").body == each_cast[0]
    expect ann.get("/cruises/feb/profiles.csv").status() == 404
  })
}

test "the scans' sheet shows what the cast's own settings left out" {
  with_server(() => {
    (ann, ship) = lab_at_sea("ann")
    id = upload_cast(ship, "A1", 1).text_at("id")
    _ = ann.patch("/cruises/jan/settings", `{"despike":{"max_temperature_jump":20}}`)
    sheet = ann.get("/casts/{id}/scans.csv").body
    expect scan.read_csv(sheet) == scan.read_csv(sample_cast)
    expect column(sheet, "verdict").join(" ") == "out_of_range good spike{" good".repeat(9)}"
  })
}

test "another lab can download nothing of a cast" {
  with_server(() => {
    ((_, ship), (other, _)) = (lab_at_sea("ann"), lab_at_sea("other"))
    id = upload_cast(ship, "A1", 1).text_at("id")
    expect other.get("/casts/{id}/profile.csv").status() == 404
    expect other.get("/casts/{id}/scans.csv").status() == 404
    expect column(other.get("/cruises/jan/profiles.csv").body, "station").is_empty()
  })
}
