import keys
import tasks
import server/scenarios { Reply, TestClient, becomes_true, wait }
import ./scan { RawScan }
import ./profile { Settings }
import ./helpers/backdoor { while_bins_are_held }
import ./helpers/callers { lab_at_sea }
import ./helpers/replies { checked_cast, column, is_refused_as_queued }
import ./helpers/requests { add_cast, listed_casts, upload_cast, wait_for_reprocessing }
import ./helpers/samples { plain_cast, sample_cast, scans_in }
import ./helpers/scenes { test_keys, with_server }

with scenarios, keys.Keys, KeyChecks = test_keys()

const sample_scans: List<RawScan> = scans_in(sample_cast)
const coarse: Str = `{"bin_size":2,"despike":{"max_temperature_jump":20}}`

// Each of these is the sample cast, and is checked against its profile.
fn all_settings(ann: TestClient) -> List<Settings> {
  listed_casts(ann).map(cast => {
    checked_cast(ann.get("/casts/{cast.id}"), sample_scans).settings.value
  })
}

test "new settings reach a cruise's stored casts only when it's reprocessed" {
  with_server(() => {
    ((ann, ship), (other, other_ship)) = (lab_at_sea("ann"), lab_at_sea("other"))
    _ = (upload_cast(ship, "A1", 1), upload_cast(other_ship, "A1", 1))
    _ = other.patch("/cruises/jan/settings", coarse)
    changed = json.decode<Settings>(ann.patch("/cruises/jan/settings", coarse).body)
    _ = (upload_cast(ship, "A1", 2), ann.post("/cruises", `{"code":"feb"}`))
    expect ann.post("/cruises/feb/reprocess", "").int_at("queued") == 0
    expect ann.post("/cruises/mar/reprocess", "").status() == 404
    wait(10s)
    expect all_settings(ann) == [Settings {}, changed]
    expect ann.get("/cruises/jan/profiles.csv").status() == 409

    queued = ann.post("/cruises/jan/reprocess", "")
    expect queued.status() == 202 and queued.int_at("queued") == 2
    wait_for_reprocessing(ann)
    expect all_settings(ann) == [changed, changed] and all_settings(other) == [Settings {}]
    expect ann.get("/cruises/jan/profiles.csv").status() == 200
  })
}

test "going back to the old settings gives the old profile" {
  with_server(() => {
    (ann, ship) = lab_at_sea("ann")
    path = add_cast(ship, "A1", 1)
    first = ann.get(path).body
    for (settings, spikes) in [(coarse, 0), (json.encode(Settings {})[..], 1)] {
      _ = ann.patch("/cruises/jan/settings", settings)
      _ = ann.post("/cruises/jan/reprocess", "")
      wait_for_reprocessing(ann)
      expect ann.get(path).int_at("cast.counts.spikes") == spikes
    }

    expect ann.get(path).body == first
  })
}

test "every cast ends on the last settings, though people and a ship act at once" {
  with_server(() => {
    (ann, ship) = lab_at_sea("ann")
    ids = [1, 2, 3].map(number => upload_cast(ship, "A1", number).text_at("id"))
    _ = tasks.map_index(6, i => {
      if i % 2 == 0 { expect upload_cast(ship, "B2", i).status() == 201 }
      _ = ann.patch("/cruises/jan/settings", json.object().put("min_scans", i + 1).finish())
      expect ann.post("/cruises/jan/reprocess", "").status() == 202
      if i == 1 { expect ann.delete("/casts/{ids[0]}").status() == 204 }
      _ = checked_cast(ann.get("/casts/{ids[1]}"), sample_scans)
      i
    })

    wait_for_reprocessing(ann)
    last = json.decode<Settings>(ann.get("/cruises/jan/settings").body)
    expect all_settings(ann) == List.filled(5, last)
  })
}

// Readers start a moment apart, so that some are between two statements when a job commits.
test "a reader sees a whole old profile or a whole new one, and never a sheet of both" {
  set_time_limit(120s)
  with_server(() => {
    (ann, ship) = lab_at_sea("ann")
    _ = (upload_cast(ship, "A1", 1), upload_cast(ship, "A1", 2))
    id = listed_casts(ann)[0].id
    before = ann.get("/cruises/jan/profiles.csv").body
    changed = json.decode<Settings>(ann.patch("/cruises/jan/settings", coarse).body)

    seen = simulate(only: [], () => tasks.map_index(6, i => {
      if i == 0 {
        expect ann.post("/cruises/jan/reprocess", "").status() == 202
      }

      wait(300us * i)
      var sheets = List<Reply>()
      for _ in 0..12 {
        if i % 2 == 0 {
          _ = checked_cast(ann.get("/casts/{id}"), sample_scans)
        } else {
          was_queued = listed_casts(ann).any(cast => cast.is_queued)
          sheet = ann.get("/cruises/jan/profiles.csv")
          expect not (was_queued and sheet.body == before)
          sheets.push(sheet)
        }
      }

      sheets
    }))

    wait_for_reprocessing(ann)
    expect all_settings(ann) == [changed, changed]
    after = ann.get("/cruises/jan/profiles.csv").body
    for sheets in seen {
      for sheet in sheets {
        expect is_refused_as_queued(sheet) or sheet.body == before or sheet.body == after
      }
    }
  })
}

test "a request that comes while a cast's job is running isn't lost" {
  with_server(() => {
    (ann, ship) = lab_at_sea("ann")
    _ = upload_cast(ship, "A1", 1)
    while_bins_are_held("A1", 2s, () => {
      expect ann.post("/cruises/jan/reprocess", "").int_at("queued") == 1
      wait(1s)
      expect listed_casts(ann)[0].is_queued and all_settings(ann) == [Settings {}]
      expect ann.patch("/cruises/jan/settings", coarse).status() == 200
      expect ann.post("/cruises/jan/reprocess", "").status() == 202
    })

    wait_for_reprocessing(ann)
    expect all_settings(ann) == [json.decode<Settings>(coarse)]
  })
}

test "a download straight after reprocessing is refused, and then has the new profiles" {
  with_server(() => {
    (ann, ship) = lab_at_sea("ann")
    ids = ["A", "B"].map(station => upload_cast(ship, station, 1, plain_cast).text_at("id"))
    _ = ann.patch("/cruises/jan/settings", `{"bin_size":2}`)
    expect column(ann.get("/cruises/jan/profiles.csv").body, "station") == ["A", "A", "B", "B"]

    while_bins_are_held("A", 2s, () => {
      _ = ann.post("/cruises/jan/reprocess", "")
      expect listed_casts(ann).map(cast => cast.is_queued) == [true, true]
      expect is_refused_as_queued(ann.get("/cruises/jan/profiles.csv"))
      for id in ids {
        expect is_refused_as_queued(ann.get("/casts/{id}/profile.csv"))
        expect is_refused_as_queued(ann.get("/casts/{id}/scans.csv"))
        expect ann.get("/casts/{id}").status() == 200
      }
    })

    wait_for_reprocessing(ann)
    expect column(ann.get("/cruises/jan/profiles.csv").body, "bottom_dbar")
      == ["2.000000", "2.000000"]
  })
}

test "a station that's done can be downloaded while another is queued" {
  with_server(() => {
    ((ann, ship), (other, _)) = (lab_at_sea("ann"), lab_at_sea("other"))
    ids = ["A", "B"].map(station => upload_cast(ship, station, 1, plain_cast).text_at("id"))
    _ = ann.patch("/cruises/jan/settings", `{"bin_size":2}`)
    while_bins_are_held("B", 2s, () => {
      _ = ann.post("/cruises/jan/reprocess", "")
      wait(1s)
      expect listed_casts(ann).map(cast => cast.is_queued) == [false, true]
      expect is_refused_as_queued(ann.get("/cruises/jan/profiles.csv"))
      expect column(ann.get("/cruises/jan/profiles.csv?station=A").body, "bottom_dbar")
        == ["2.000000"]
      expect other.get("/casts/{ids[1]}/profile.csv").status() == 404
    })
  })
}

test "reprocessing that was accepted is finished, whatever fails" {
  set_time_limit(120s)
  with_server(() => {
    (ann, ship) = lab_at_sea("ann")
    _ = (upload_cast(ship, "A1", 1), upload_cast(ship, "A1", 2))
    changed = json.decode<Settings>(ann.patch("/cruises/jan/settings", coarse).body)
    reply = simulate(() => {
      sent = ann.post("/cruises/jan/reprocess", "")
      wait(1s)
      sent
    })

    expect becomes_true(2m, () => ann.get("/cruises/jan/casts").end is :status(200))
    wait_for_reprocessing(ann)
    now = all_settings(ann)
    expect now == [changed, changed]
      or (reply.end is not :status(202) and now == [Settings {}, Settings {}])
  })
}
