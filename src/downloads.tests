import json
import keys
import server/scenarios { Reply, TestClient }
import ./helpers/backdoor { leave_queued }
import ./helpers/callers { lab_at_sea }
import ./helpers/replies { column, is_refused, is_refused_as_queued }
import ./helpers/requests { change_settings, reprocess_with, upload_cast }
import ./helpers/samples { even_cast, header, sample_cast, scans_in }
import ./helpers/scenes { test_keys, with_server }

with scenarios, keys.Keys, KeyChecks = test_keys()

test "a profile's sheet has each bin's values under their own names" {
  with_server(() => {
    (ann, ship) = lab_at_sea("ann")
    sheet = ann.get("/casts/{upload_cast(ship, "A1", 7).text_at("id")}/profile.csv")
    expect sheet.header("content-type") == sheets.content_type
    expect sheet.header("content-disposition").contains("jan_tern_A1_7_profile.csv")

    levels = profile.process(scans_in(sample_cast), profile.Settings {}).levels
    for (name, cells) in [
      ("cruise", "jan jan jan"),
      ("station", "A1 A1 A1"),
      ("number", "7 7 7"),
      ("vessel", "tern tern tern"),
      ("top_dbar", "0.000000 1.000000 2.000000"),
      ("bottom_dbar", "1.000000 2.000000 3.000000"),
      ("good_scans", "3 3 3"),
      ("pressure_dbar", "0.500000 1.500000 2.500000"),
      ("temperature_c", "10.000000 10.000000 10.000000"),
      ("conductivity_s_m", "3.500000 3.510000 3.490000"),
      ("is_inversion", "0 0 1"),
    ] {
      expect column(sheet.body, name).join(" ") == cells
    }

    expect column(sheet.body, "salinity") == levels.map(level => "{level.salinity}")
    expect column(sheet.body, "potential_density_kg_m3")
      == levels.map(level => "{level.potential_density_kg_m3}")
  })
}

test "a cruise's sheet has its own casts' profiles, in order" {
  with_server(() => {
    ((ann, ship), (_, other_ship)) = (lab_at_sea("ann"), lab_at_sea("other"))
    _ = upload_cast(other_ship, "A1", 2)
    expect upload_cast(ship, "A2", 1, "{header}1,10,3.5\n").int_at("counts.bins") == 0
    ids = [upload_cast(ship, "B2", 1).text_at("id"), upload_cast(ship, "A1", 1).text_at("id")]
    each_cast = ids.map(id => ann.get("/casts/{id}/profile.csv").body)
    expect ann.get("/cruises/jan/profiles.csv").body.lines()
      == each_cast[1].lines() + each_cast[0].lines()[1..]
    expect ann.get("/cruises/jan/profiles.csv?station=B2").body == each_cast[0]
    expect ann.get("/cruises/feb/profiles.csv").status() == 404
  })
}

fn file_name(download: Reply) -> Text {
  download.header("content-disposition").split('"').get(1) else panic("it has no name")
}

test "a station's sheet is named for its station" {
  with_server(() => {
    (ann, ship) = lab_at_sea("ann")
    for station in ["A", "B"] { _ = upload_cast(ship, station, 1, even_cast()) }
    for (query, name, bins) in [
      ("?station=A", "jan_A_profiles.csv", 5),
      ("?station=B", "jan_B_profiles.csv", 5),
      ("", "jan_profiles.csv", 10),
      ("?station=", "jan_profiles.csv", 10),
    ] {
      sheet = ann.get("/cruises/jan/profiles.csv{query}")
      expect file_name(sheet) == name and column(sheet.body, "station").size == bins
    }
  })
}

test "any setting that differs keeps casts out of one sheet, even one that has no effect" {
  with_server(() => {
    (ann, ship) = lab_at_sea("ann")
    _ = upload_cast(ship, "A", 1, even_cast())
    change_settings(ann, `{"downcast":{"soak_depth":6}}`)
    _ = upload_cast(ship, "a", 1, even_cast())
    expect is_refused(ann.get("/cruises/jan/profiles.csv"), 409, "mixed_settings")

    // A station's case matters, and one that has no casts gets just the header.
    for (station, bins) in [("A", 5), ("a", 5), ("Z", 0)] {
      sheet = ann.get("/cruises/jan/profiles.csv?station={station}")
      expect sheet.status() == 200 and sheet.body.lines().size == 1 + bins
      expect column(sheet.body, "station") == List.filled(bins, Text(station))
    }

    reprocess_with(ann, `{}`)
    expect column(ann.get("/cruises/jan/profiles.csv").body, "station").size == 10
  })
}

test "the scans' sheet shows what the cast's own settings left out" {
  with_server(() => {
    (ann, ship) = lab_at_sea("ann")
    id = upload_cast(ship, "A1", 1).text_at("id")
    _ = ann.patch("/cruises/jan/settings", `{"despike":{"max_temperature_jump":20}}`)
    sheet = ann.get("/casts/{id}/scans.csv").body
    expect scans_in(sheet) == scans_in(sample_cast)
    expect column(sheet, "verdict").join(" ") == "out_of_range good spike{" good".repeat(9)}"
  })
}

test "another lab can download nothing of a cast" {
  with_server(() => {
    ((_, ship), (other, _)) = (lab_at_sea("ann"), lab_at_sea("other"))
    id = upload_cast(ship, "A1", 1).text_at("id")
    expect other.get("/casts/{id}/profile.csv").status() == 404
    expect other.get("/casts/{id}/scans.csv").status() == 404
    expect column(other.get("/cruises/jan/profiles.csv").body, "station").is_empty()
  })
}

type Cruise = jan | feb
type Station = north | south
data Drawn { cruise: Cruise, station: Station, has_bins: Bool, is_tuned: Bool, is_queued: Bool }
type DrawnCasts = List<Drawn> where it.size <= 5

fn upload_drawn(manager: TestClient, ship: TestClient, number: Int, cast: Drawn) -> Text {
  cruise = "/cruises/{cast.cruise.name}"
  min_scans = if cast.is_tuned { 2 } else { 3 }
  _ = manager.patch("{cruise}/settings", json.object().put("min_scans", min_scans).finish())
  scans = header + "1,10,3.5\n".repeat(if cast.has_bins { 3 } else { 1 })
  ship.put("{cruise}/stations/{cast.station.name}/casts/{number}", scans, :text).text_at("id")
}

// Returns the path of every download, and whether it covers a queued cast.
fn every_download(drawn: [Drawn], ids: [Text]) -> List<(Text, Bool)> {
  var all = List<(Text, Bool)>()
  for at, cast in drawn {
    for sheet in ["profile.csv", "scans.csv"] {
      all.push(("/casts/{ids[at]}/{sheet}", cast.is_queued))
    }
  }

  for cruise in Cruise.all {
    path = "/cruises/{cruise.name}/profiles.csv"
    queued = drawn.filter(cast => cast.is_queued and cast.cruise == cruise)
    all.push((copy path, not queued.is_empty()))
    for station in Station.all {
      all.push(("{path}?station={station.name}", queued.any(cast => cast.station == station)))
    }
  }

  all
}

test "a download is refused exactly when it covers a queued cast, whichever are queued" (
  first: Drawn,
  rest: DrawnCasts,
) {
  set_time_limit(120s)
  with_server(() => {
    ((ann, ship), (other, other_ship)) = (lab_at_sea("ann"), lab_at_sea("other"))
    _ = ann.post("/cruises", `{"code":"feb"}`)
    drawn = [Drawn { ..first, is_queued: true }] + rest
    ids = List.filled_by(drawn.size, at => upload_drawn(ann, ship, at, drawn[at]))
    _ = upload_drawn(other, other_ship, 0, Drawn { ..first, cruise: :jan })
    downloads = every_download(drawn, ids)
    before = downloads.map(((path, _)) => (ann.get(path), other.get(path)))

    for at, cast in drawn {
      if cast.is_queued { leave_queued(ids[at]) }
    }

    for at, (path, is_queued) in downloads {
      reply = ann.get(path)
      expect if is_queued { is_refused_as_queued(reply) } else { is_same(reply, before[at].0) }

      expect is_same(other.get(path), before[at].1)
    }
  })
}

test "no two downloads have the same name, whichever casts there are" (drawn: DrawnCasts) {
  set_time_limit(120s)
  with_server(() => {
    (ann, ship) = lab_at_sea("ann")
    _ = ann.post("/cruises", `{"code":"feb"}`)

    // A sheet of casts with different settings would be refused.
    alike = drawn.map(cast => Drawn { ..cast, is_tuned: false })
    ids = List.filled_by(alike.size, at => upload_drawn(ann, ship, at, alike[at]))
    names = every_download(alike, ids).map(((path, _)) => file_name(ann.get(path)))
    expect names.filter(name => names.count(other => other == name) > 1) == []
  })
}

fn is_same(a: Reply, b: Reply) -> Bool { a.status() == b.status() and a.body == b.body }
