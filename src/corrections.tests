import json
import keys
import tasks
import server/scenarios { Reply, TestClient, anonymous, becomes_true, wait }
import ./casts { Cast }
import ./helpers/backdoor { all_rows, while_bins_are_held }
import ./helpers/callers { add_colleague, add_ship, lab_at_sea }
import ./helpers/replies { bins, column, counts, is_refused, is_refused_as_queued }
import ./helpers/requests {
  add_cast, change_settings, listed_casts, reprocess_with, upload_cast, wait_for_reprocessing,
}
import ./helpers/samples { cast_at, even_cast, header }
import ./helpers/scenes { test_keys, with_server }
import ./helpers/upgrades { OldCast, with_cast_from_before }
import ./helpers/whole_cast { lab_picking_downcasts }

with scenarios, keys.Keys, KeyChecks = test_keys()

// Each has one bin. X's top is 0, and Y's is 1.
const cast_x: Text = header + "0.2,10,3.5\n0.5,10,3.5\n0.8,10,3.5"
const cast_y: Text = header + "1.2,10,3.5\n1.5,10,3.5\n1.8,10,3.5"

// Checks that the cast is then at that station and number, and otherwise just as it was.
fn expect_corrected(scientist: TestClient, cast: Str, body: Str, station: Str, number: Int) {
  before = scientist.get(cast)
  reply = scientist.patch(cast, body)
  expect reply.status() == 200 and reply.body == scientist.get(cast).body
  expect json.decode<Cast>(reply.json_at("cast"))
    == Cast { ..json.decode<Cast>(before.json_at("cast")), station: StationCode(station), number }
  expect reply.json_at("profile") == before.json_at("profile")
}

fn listed_paths(scientist: TestClient, query: Str = "") -> List<Text> {
  listed_casts(scientist, query).map(cast => "/casts/{cast.id}")
}

test "lists, sheets and the names of files follow a correction" {
  with_server(() => {
    (ann, ship) = lab_at_sea("ann")
    x = add_cast(ship, "A", 1, cast_x)
    scans = ann.get("{x}/scans.csv").body

    expect_corrected(ann, x, `{"station":"B"}`, "B", 1)
    expect listed_paths(ann, "?station=A").is_empty() and listed_paths(ann, "?station=B") == [x]
    expect column(ann.get("/cruises/jan/profiles.csv?station=A").body, "station").is_empty()
    expect column(ann.get("/cruises/jan/profiles.csv?station=B").body, "station") == ["B"]

    expect_corrected(ann, x, `{"number":0}`, "B", 0)
    (profile_sheet, scans_sheet) = (ann.get("{x}/profile.csv"), ann.get("{x}/scans.csv"))
    expect profile_sheet.header("content-disposition").contains("jan_tern_B_0_profile.csv")
    expect column(profile_sheet.body, "number") == ["0"]
    expect scans_sheet.header("content-disposition").contains("jan_tern_B_0_scans.csv")
    expect scans_sheet.body == scans
  })
}

test "a corrected cast takes its new place, and leaves its former one to another cast" {
  with_server(() => {
    (ann, ship) = lab_at_sea("ann")
    x = add_cast(ship, "A", 1, cast_x)
    expect is_refused(upload_cast(ship, "A", 1, cast_y), 409, "taken")
    expect_corrected(ann, x, `{"station":"B","number":1}`, "B", 1)
    expect is_refused(upload_cast(ship, "B", 1, cast_y), 409, "taken")
    _ = add_cast(ship, "A", 1, cast_y)

    sheet = ann.get("/cruises/jan/profiles.csv").body
    expect column(sheet, "station") == ["A", "B"]
    expect column(sheet, "top_dbar") == ["1.000000", "0.000000"]
  })
}

test "a cast can't take another's place, but two can be swapped by way of a spare number" {
  with_server(() => {
    (ann, ship) = lab_at_sea("ann")
    (x, y) = (add_cast(ship, "A", 1, cast_x), add_cast(ship, "A", 2, cast_y))
    before = all_rows()
    expect is_refused(ann.patch(x, `{"number":2}`), 409, "taken")
    for same in [`{}`, `{"station":"A","number":1}`] { expect_corrected(ann, x, same, "A", 1) }
    expect all_rows() == before

    expect_corrected(ann, x, `{"number":99}`, "A", 99)
    expect_corrected(ann, y, `{"number":1}`, "A", 1)
    expect_corrected(ann, x, `{"number":2}`, "A", 2)
    expect listed_paths(ann) == [y, x]
  })
}

test "a place isn't taken by a cast of another vessel, cruise or lab, and those are left alone" {
  with_server(() => {
    ((ann, tern), (_, other_ship)) = (lab_at_sea("ann"), lab_at_sea("other"))
    _ = ann.post("/cruises", `{"code":"feb"}`)
    x = add_cast(tern, "A", 1, cast_x)
    gulls = add_cast(add_ship(ann, "gull"), "B", 1, cast_y)
    expect tern.put("/cruises/feb/stations/B/casts/1", cast_y, :text).status() == 201
    _ = add_cast(other_ship, "B", 1, cast_y)
    before = all_rows()

    expect_corrected(ann, x, `{"station":"B"}`, "B", 1)
    expect listed_paths(ann) == [gulls, x]
    expect_corrected(ann, x, `{"station":"A"}`, "A", 1)
    expect all_rows() == before
  })
}

test "a corrected cast keeps its own settings, trim and profile until it's reprocessed" {
  with_server(() => {
    (ann, ship) = lab_picking_downcasts("ann")
    cast = add_cast(ship, "A", 1, cast_at([1, 2, 3, 4, 5, 6, 7]))
    trim = `{"first_scan":2,"last_scan":6}`
    trimmed = counts(ann.put("{cast}/trim", trim))
    expect (trimmed.soak, trimmed.upcast, trimmed.bins) == (1, 1, 5)

    change_settings(ann, `{"bin_size":2}`)
    expect_corrected(ann, cast, `{"station":"C","number":3}`, "C", 3)
    expect ann.get(cast).json_at("cast.settings.bin_size") == "1.000000"

    reprocess_with(ann, `{}`)
    shown = ann.get(cast)
    expect shown.text_at("cast.station") == "C" and shown.int_at("cast.number") == 3
    expect shown.json_at("cast.trim") == trim
    expect bins(shown) == [(2, 2, 2.5), (4, 2, 4.5), (6, 1, 6)]
  })
}

// The correction waits for the lab's lock behind the job for station 0, and gets it ahead of X's.
// That is then held up in its turn, while the sheets are asked for.
test "a queued cast that's corrected stays queued, and holds up only its new station's sheet" {
  with_server(() => {
    (ann, ship) = lab_at_sea("ann")
    (_, x) = (add_cast(ship, "0", 1, cast_y), add_cast(ship, "A", 1, cast_x))
    change_settings(ann, `{"bin_size":2}`)
    while_bins_are_held("A", 2500ms, () => while_bins_are_held("0", 1500ms, () => {
      _ = ann.post("/cruises/jan/reprocess", "")
      wait(500ms)
      expect_corrected(ann, x, `{"station":"B"}`, "B", 1)
      expect ann.get(x).json_at("cast.is_queued") == "true"
      expect is_refused_as_queued(ann.get("/cruises/jan/profiles.csv?station=B"))
      expect ann.get("/cruises/jan/profiles.csv?station=A").status() == 200
    }))

    wait_for_reprocessing(ann)
    expect ann.get("{x}/profile.csv").status() == 200
    expect ann.get("{x}/profile.csv").body
        .lines()[1..]
        .map(line => line.starts_with("jan,B,1,tern,0.000000,2.000000,3,"))
      == [true]
  })
}

test "a correction that's malformed, or isn't from one of the lab's scientists, changes nothing" {
  with_server(() => {
    ((ann, ship), (other, _)) = (lab_at_sea("ann"), lab_at_sea("other"))
    x = add_cast(ship, "A", 1, cast_x)
    before = all_rows()
    for body in [
      `{"station":""}`,
      `{"station":"A 1"}`,
      `{"station":"=B"}`,
      `{"station":7}`,
      `{"station":null}`,
      `{"number":null}`,
      `{"number":-1}`,
      `{"number":1.5}`,
      `{"number":"2"}`,
      `{"number":9223372036854775808}`,
      `{"station":"B","number":-1}`,
      `{"station":"B","cruise":"feb"}`,
      `{"vessel":"gull"}`,
      `{"vessel":"tern"}`,
      `{"vessel":null}`,
      `{"vessel":{}}`,
      `{"number":{}}`,
      `null`,
      `[]`,
      "",
    ] {
      expect ann.patch(x, body).status() == 400
    }

    to_b = `{"station":"B"}`
    for body in [to_b, `{}`] { expect other.patch(x, body).status() == 404 }
    for caller in [ship, anonymous()] { expect caller.patch(x, to_b).status() == 401 }
    expect all_rows() == before
    expect_corrected(add_colleague(ann, "bo", "scientist"), x, to_b, "B", 1)
  })
}

test "a correction takes the longest station and the largest number that an upload does" {
  with_server(() => {
    (ann, ship) = lab_at_sea("ann")
    (station, number) = ("s".repeat(64), Int.max_value())
    x = add_cast(ship, station, number, cast_x)
    expect_corrected(ann, x, `{"station":"A"}`, "A", number)
    expect_corrected(ann, x, `{"number":1}`, "A", 1)
    body = json.object().put("station", station).put("number", number).finish()
    expect_corrected(ann, x, body, station, number)
  })
}

// ## A ship's retries

fn expect_retry_of(scientist: TestClient, cast: Str, reply: Reply) {
  expect reply.status() == 200 and reply.body == scientist.get(cast).json_at("cast")
}

test "a corrected cast isn't stored again when it's sent to any place that it has had" {
  with_server(() => {
    (ann, ship) = lab_at_sea("ann")
    x = add_cast(ship, "A", 1, cast_x)
    for station in ["B", "A", "C"] {
      expect_corrected(ann, x, json.object().put("station", station).finish(), station, 1)
    }

    before = all_rows()
    for station in ["A", "B", "C"] {
      expect_retry_of(ann, x, upload_cast(ship, station, 1, cast_x))
    }

    expect all_rows() == before

    // Once another cast is there, an upload is compared with that one.
    y = add_cast(ship, "A", 1, cast_y)
    expect is_refused(upload_cast(ship, "A", 1, cast_x), 409, "taken")
    expect_corrected(ann, y, `{"number":2}`, "A", 2)
    for (cast, csv) in [(x, cast_x), (y, cast_y)] {
      expect_retry_of(ann, cast, upload_cast(ship, "A", 1, csv))
    }

    expect listed_paths(ann) == [y, x]
  })
}

test "of several casts with the same bytes, a retry gets the one that's there, or else the oldest" {
  with_server(() => {
    (ann, ship) = lab_at_sea("ann")
    csv = even_cast()
    x = add_cast(ship, "A", 1, csv)
    expect_corrected(ann, x, `{"station":"B"}`, "B", 1)
    y = add_cast(ship, "C", 1, csv)
    expect_corrected(ann, y, `{"station":"A"}`, "A", 1)
    expect_retry_of(ann, y, upload_cast(ship, "A", 1, csv))

    expect_corrected(ann, y, `{"station":"D"}`, "D", 1)
    expect_retry_of(ann, x, upload_cast(ship, "A", 1, csv))
    expect ann.delete(x).status() == 204
    expect_retry_of(ann, y, upload_cast(ship, "A", 1, csv))
    expect ann.delete(y).status() == 204
    _ = add_cast(ship, "A", 1, csv)
  })
}

test "a corrected cast's bytes are a new cast anywhere else, or once it's deleted" {
  with_server(() => {
    ((ann, tern), (_, other_ship)) = (lab_at_sea("ann"), lab_at_sea("other"))
    _ = ann.post("/cruises", `{"code":"feb"}`)
    x = add_cast(tern, "A", 1, cast_x)
    expect_corrected(ann, x, `{"station":"B","number":2}`, "B", 2)

    _ = (add_cast(tern, "A", 2, cast_x), add_cast(tern, "B", 1, cast_x))
    for ship in [add_ship(ann, "gull"), other_ship] { _ = add_cast(ship, "A", 1, cast_x) }
    expect tern.put("/cruises/feb/stations/A/casts/1", cast_x, :text).status() == 201

    expect ann.delete(x).status() == 204
    _ = add_cast(tern, "A", 1, cast_x)
  })
}

// ## Several callers at once, and failures

test "of two corrections and an upload that want one place at once, just one gets it" {
  set_time_limit(120s)
  with_server(() => {
    (ann, ship) = lab_at_sea("ann")
    scientists = [ann, add_colleague(ann, "bo", "scientist")]
    paths = [add_cast(ship, "A", 1, cast_x), add_cast(ship, "A", 2, cast_x)]
    head_start = each(0ms, 1ms)
    replies = simulate(only: [], () => tasks.map_index(3, i => {
      if i == 2 { return upload_cast(ship, "B", 1, cast_y) }
      wait(head_start)
      scientists[i].patch(paths[i], `{"station":"B","number":1}`)
    }))

    refused = replies.map(reply => is_refused(reply, 409, "taken"))
    winner = refused.find(false) else panic("all were refused")
    expect refused.count(was_refused => was_refused) == 2
    expect replies[winner].status() == if winner == 2 { 201 } else { 200 }
    expect listed_paths(ann, "?station=B").size == 1
    expect listed_paths(ann, "?station=A") == paths.filter(path => paths.find(path) != winner)
  })
}

test "nothing is lost or stored twice when a cast is corrected, trimmed, reprocessed and resent" {
  set_time_limit(120s)
  with_server(() => {
    (ann, ship) = lab_picking_downcasts("ann")
    bo = add_colleague(ann, "bo", "scientist")
    csv = cast_at([1, 2, 3, 4, 5, 6, 7])
    cast = add_cast(ship, "A", 1, csv)
    change_settings(ann, `{"bin_size":2}`)
    statuses = simulate(only: [], () => tasks.map_index(5, i => {
      reply = match i {
        0 => ann.post("/cruises/jan/reprocess", "")
        1 => ann.patch(cast, `{"station":"C"}`)
        2 => bo.patch(cast, `{"number":3}`)
        3 => bo.put("{cast}/trim", `{"first_scan":2,"last_scan":6}`)
        else => upload_cast(ship, "A", 1, csv)
      }

      reply.status()
    }))

    expect statuses == [202, 200, 200, 200, 200] and listed_paths(ann) == [cast]
    wait_for_reprocessing(ann)
    expect ann.get("{cast}/profile.csv").status() == 200
    shown = ann.get(cast)
    expect shown.text_at("cast.station") == "C" and shown.int_at("cast.number") == 3
    expect bins(shown) == [(2, 2, 2.5), (4, 2, 4.5), (6, 1, 6)]
  })
}

test "a correction is saved whole or not at all, whatever fails" {
  set_time_limit(120s)
  with_server(() => {
    (ann, ship) = lab_at_sea("ann")
    x = add_cast(ship, "A", 1, cast_x)
    reply = simulate(() => ann.patch(x, `{"station":"B","number":2}`))
    expect becomes_true(2m, () => upload_cast(ship, "A", 1, cast_x).end is :status(200))
    expect listed_paths(ann) == [x]
    shown = ann.get(x)
    now = "{shown.text_at("cast.station")} {shown.int_at("cast.number")}"
    expect now == "B 2" or (reply.end is not :status(200) and now == "A 1")
  })
}

// ## Casts that are already stored

// Its settings lack the `downcast` group, and a correction mustn't fill that in.
test "a cast from before there were corrections can have one, and isn't stored again on a retry" {
  sent = cast_at([1.5])
  settings = `{"bin_size":1,"min_scans":1,"inversion_threshold":0.03}`
  old_cast = OldCast { sent, read_as: sent, settings }
  with_cast_from_before(:allow_cast_corrections, old_cast, (ann, ship, cast) => {
    before = all_rows()
    expect_corrected(ann, cast, `{"station":"B","number":2}`, "B", 2)
    expect upload_cast(ship, "A", 1, sent).status() == 200
    expect_corrected(ann, cast, `{"station":"A","number":1}`, "A", 1)
    expect all_rows() == before
  })
}
