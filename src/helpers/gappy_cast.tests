// A sample cast in which three temperatures may be missing, and what should be made of it.
import server/scenarios { TestClient }
import ./replies { column }
import ./samples { fifty_scans }

// The even cast, with this temperature at 1.3, 1.4 and 1.5 dbar.
pub fn with_three_temperatures(cell: Str) -> Text {
  fifty_scans(scan => if 14 <= scan <= 16 { "{cell},3.5" } else { "10,3.5" })
}

// Checks that cast as it is when those three temperatures are missing.
pub fn check_three_missing(scientist: TestClient, cast: Str) {
  shown = scientist.get(cast)
  expect shown.json_at("cast.counts")
    == `{"scans":50,"spikes":0,"out_of_range":3,"in_air":0,"soak":0,"loops":0,"upcast":0,`
      + `"bins":5,"inversions":0}`
  expect shown.int_at("profile.1.good_scans") == 7
  expect shown.json_at("profile.1.pressure_dbar") == "1.471429"
  expect shown.json_at("profile.1.temperature_c") == "10.000000"
  expect column(scientist.get("{cast}/scans.csv").body, "temperature_c")[13..16].join("") == ""
}
