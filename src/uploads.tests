import keys
import random
import tasks
import server/scenarios { Reply, TestClient, anonymous }
import server/test_db
import ./helpers/backdoor { row_counts }
import ./helpers/callers { add_colleague, add_ship, lab_at_sea, new_lab }
import ./helpers/gappy_cast { check_three_missing, with_three_temperatures }
import ./helpers/replies { column, is_refused }
import ./helpers/requests { upload_cast, wait_for_reprocessing }
import ./helpers/samples {
  even_cast, fifty_scans, header, noted_cast, plain_cast, sample_cast, stray_quotes_cast,
}
import ./helpers/scenes { test_keys, with_server }

with scenarios, keys.Keys, KeyChecks = test_keys()

test "an uploaded cast is processed with its cruise's settings" {
  with_server(() => {
    (ann, ship) = lab_at_sea("ann")
    first = upload_cast(ship, "A1", 1)
    expect first.status() == 201 and first.text_at("vessel") == "tern"
    expect first.json_at("counts")
      == `{"scans":12,"spikes":1,"out_of_range":1,"in_air":0,"soak":0,"loops":0,"upcast":0,`
        + `"bins":3,"inversions":1}`

    _ = ann.patch("/cruises/jan/settings", `{"min_scans":1}`)
    expect upload_cast(ship, "A1", 2).int_at("counts.bins") == 4
  })
}

test "only a live key uploads, only to its own lab, and it can do nothing else" {
  with_server(() => {
    (ann, ship) = lab_at_sea("ann")
    expect upload_cast(anonymous(), "A1", 1).status() == 401
    expect upload_cast(ann, "A1", 1).status() == 401
    expect upload_cast(add_ship(new_lab("other"), "tern"), "A1", 1).status() == 404
    expect ship.get("/cruises").status() == 401
    expect ship.patch("/cruises/jan/settings", `{}`).status() == 401

    _ = ann.delete("/vessels/tern/keys/{ann.get("/vessels/tern/keys").text_at("items.0.id")}")
    expect upload_cast(ship, "A1", 1).status() == 401
    expect row_counts() == [["0", "0"]]
  })
}

test "a key still works once the manager who made it is removed" {
  with_server(() => {
    (ann, ship) = lab_at_sea("ann")
    bo = add_colleague(ann, "bo", "manager")
    expect bo.delete("/scientists/{ann.get("/me").text_at("id")}").status() == 204
    expect upload_cast(ship, "A1", 1).status() == 201

    key = bo.get("/vessels/tern/keys").text_at("items.0.id")
    expect bo.delete("/vessels/tern/keys/{key}").status() == 204
    expect upload_cast(ship, "A1", 2).status() == 401
  })
}

test "a cast in which no bin has enough good scans is stored, with an empty profile" {
  with_server(() => {
    (ann, ship) = lab_at_sea("ann")
    scans = each("1,10,3.5\n1,10,3.5\n", "-1,10,0\n")
    id = upload_cast(ship, "A1", 1, "{header}{scans}").text_at("id")
    expect ann.get("/casts/{id}").json_at("profile") == "[]"
    expect row_counts() == [["1", "0"]]
  })
}

test "a cast that can't be read is refused with its line, and nothing is stored" {
  with_server(() => {
    (_, ship) = lab_at_sea("ann")
    refused = upload_cast(ship, "A1", 1, "{header}1,10,3.5\n2,warm,3.5\n")
    expect refused.status() == 400 and refused.contains("line 3, temperature_c")
    expect upload_cast(ship, "A1", 1, "note,{header}\0,1,10,3.5\n").status() == 400
    expect ship.call_with_bytes("PUT", "/cruises/jan/stations/A1/casts/1", [255]).status() == 400
    expect row_counts() == [["0", "0"]]
  })
}

test "a cast whose quotes would swallow scans is refused, and one with a quoted note isn't" {
  with_server(() => {
    (_, ship) = lab_at_sea("ann")
    line_end = each("\n", "\r\n")
    dittos = noted_cast(scan => if scan > 2 { "\"" } else { "" })
    for (cast, line) in [(stray_quotes_cast(), 7), (dittos, 4)] {
      refused = upload_cast(ship, "A1", 1, cast.replace("\n", line_end))
      expect is_refused(refused, 400, "line_break") and refused.contains("line {line},")
    }

    expect row_counts() == [["0", "0"]]
    quoted = noted_cast(scan => if scan == 6 { `"pump on, ""late"""` } else { "" })
    reply = upload_cast(ship, "A1", 1, quoted.replace("\n", line_end))
    expect reply.status() == 201
    expect reply.int_at("counts.scans") == 50 and reply.int_at("counts.bins") == 5
  })
}

fn check_one_missing_temperature(ann: TestClient, id: Str) {
  expect ann.get("/casts/{id}").json_at("cast.counts")
    == `{"scans":7,"spikes":0,"out_of_range":1,"in_air":0,"soak":0,"loops":0,"upcast":0,`
      + `"bins":2,"inversions":0}`
  sheet = ann.get("/casts/{id}/profile.csv").body
  expect column(sheet, "good_scans") == ["3", "3"]
  expect column(sheet, "temperature_c") == ["10.000000", "10.000000"]
  expect ann.get("/casts/{id}/scans.csv").body.lines().last() == "1.900000,,3.500000,out_of_range"
}

test "a cast with a missing reading is stored, and that scan is set aside" {
  with_server(() => {
    (ann, ship) = lab_at_sea("ann")
    missing = each("nan", "", "NaN", "NA", "-9.990e-29", "-9.99E-029")
    reply = upload_cast(ship, "A1", 1, "{plain_cast}\n1.9,{missing},3.5")
    expect reply.status() == 201
    check_one_missing_temperature(ann, reply.text_at("id"))

    expect ann.post("/cruises/jan/reprocess", "").int_at("queued") == 1
    wait_for_reprocessing(ann)
    check_one_missing_temperature(ann, reply.text_at("id"))
  })
}

// Returns the good scans, the pressure and the temperature of a cold cast's one bin.
fn cold_bin(ann: TestClient, ship: TestClient, second_temperature: Str) -> List<Text> {
  scans = "0.2,0.3,2.9\n0.4,{second_temperature},2.9\n0.5,0.3,2.9\n0.8,0.3,2.9\n"
  reply = upload_cast(ship, "A1", 1, "{header}{scans}")
  expect reply.status() == 201
  sheet = ann.get("/casts/{reply.text_at("id")}/profile.csv").body
  ["good_scans", "pressure_dbar", "temperature_c"].flat_map(name => column(sheet, name))
}

test "Sea-Bird's bad flag isn't taken for 0, even in water where that would be no spike" {
  with_server(() => {
    (ann, ship) = lab_at_sea("ann")
    expect cold_bin(ann, ship, "-9.990e-29") == ["3", "0.500000", "0.300000"]
  })
}

test "any other tiny number is a reading of 0" {
  with_server(() => {
    (ann, ship) = lab_at_sea("ann")
    expect cold_bin(ann, ship, "1e-30") == ["4", "0.475000", "0.225000"]
  })
}

test "the bad flag is missing as analysis tools rewrite it, and a number just beyond that is 0" {
  with_server(() => {
    (ann, ship) = lab_at_sea("ann")
    for number, flag in [
      "-9.989999999999999992e-29", "-9.99000024e-29", "-9.991e-29", "-9.989e-29",
    ] {
      reply = upload_cast(ship, "A", number, with_three_temperatures(flag))
      expect reply.status() == 201
      check_three_missing(ann, "/casts/{reply.text_at("id")}")
    }

    for number, tiny in ["-9.9911e-29", "-9.9889e-29", "9.99e-29", "-0.000000"] {
      reply = upload_cast(ship, "B", number, with_three_temperatures(tiny))
      shown = ann.get("/casts/{reply.text_at("id")}")
      expect shown.int_at("cast.counts.out_of_range") == 0
      expect shown.int_at("profile.1.good_scans") == 10
      expect shown.json_at("profile.1.temperature_c") == "7.000000"
    }
  })
}

test "an unrounded reading is rounded for every rule, but a retry is compared as it was sent" {
  with_server(() => {
    (ann, ship) = lab_at_sea("ann")
    _ = ann.patch("/cruises/jan/settings", `{"min_scans":1}`)
    for number, (sent, shown) in [("5.25e-05", "0.000052"), ("5.35e-05", "0.000054")] {
      reply = upload_cast(ship, "A1", number, "{header}0.9999996,10.100000000000001,{sent}")
      expect reply.status() == 201
      path = "/casts/{reply.text_at("id")}"
      expect ann.get("{path}/scans.csv").body.lines()[1] == "1.000000,10.100000,{shown},good"
      expect column(ann.get("{path}/profile.csv").body, "top_dbar") == ["1.000000"]
    }

    for (temperature, status) in [("10.100000000000001", 200), ("10.1", 409)] {
      again = upload_cast(ship, "A1", 0, "{header}0.9999996,{temperature},5.25e-05")
      expect again.status() == status
    }
  })
}

test "a cast with a bad reading, or with no whole scan, is refused and leaves its number free" {
  with_server(() => {
    (_, ship) = lab_at_sea("ann")
    for bad in ["abc", "inf", "1000001"] {
      refused = upload_cast(ship, "A1", 1, "{plain_cast}\n1.9,{bad},3.5")
      expect is_refused(refused, 400, "bad_reading")
    }

    no_whole_scan = upload_cast(ship, "A1", 1, "{header}0.2,,3.5\nnan,10,3.5\n")
    expect is_refused(no_whole_scan, 400, "no_scans")
    expect row_counts() == [["0", "0"]]
    expect upload_cast(ship, "A1", 1, plain_cast).status() == 201
  })
}

// The even cast, with this conductivity on its last few scans.
fn ending_in(conductivity: Str, last: Int) -> Text {
  fifty_scans(scan => "10,{if scan > 50 - last { conductivity } else { "3.5" }}")
}

test "a cast in mS/cm is refused, and leaves its number free for the corrected one" {
  with_server(() => {
    (_, ship) = lab_at_sea("ann")
    gappy = fifty_scans(scan => match scan {
      1..=30 => ",3.5"
      31..=39 => "10,3.5"
      else => "10,35"
    })

    for cast in [ending_in("35", 50), ending_in("35", 26), gappy, ending_in("90", 50)] {
      refused = upload_cast(ship, "A1", 1, cast)
      expect is_refused(refused, 400, "wrong_units") and refused.contains("must be in S/m")
    }

    expect row_counts() == [["0", "0"]]
    expect upload_cast(ship, "A1", 1, even_cast()).status() == 201
  })
}

test "a cast isn't taken for mS/cm if only half of it could be, or its readings are just wild" {
  with_server(() => {
    (_, ship) = lab_at_sea("ann")
    for number, (conductivity, last, out_of_range, bins) in [
      ("35", 25, 25, 3),
      ("9", 50, 0, 5),
      ("9999", 40, 40, 1),
    ] {
      reply = upload_cast(ship, "A1", number, ending_in(conductivity, last))
      expect reply.status() == 201
      expect reply.int_at("counts.out_of_range") == out_of_range
      expect reply.int_at("counts.bins") == bins
    }
  })
}

fn upload_range(ship: TestClient, range: Str, body: Str) -> Reply {
  upload_cast(ship.with_header("content-range", range), "A1", 1, body)
}

test "part of a file is refused, and leaves its number free for the whole" {
  with_server(() => {
    (_, ship) = lab_at_sea("ann")
    whole = even_cast()
    for range in ["bytes 0-264/595", "bytes 0-264/*", "bytes 0-594/595"] {
      expect is_refused(upload_range(ship, range, whole[..265]), 400, "partial_upload")
    }

    expect row_counts() == [["0", "0"]]
    reply = upload_range(ship, "bytes 0-594/595", whole)
    expect reply.status() == 201 and reply.int_at("counts.scans") == 50
    expect upload_cast(ship, "A1", 1, whole).status() == 200
  })
}

// A character here is three bytes, so some pieces end inside one.
test "no piece of a file is stored or taken for another cast, wherever it's cut" (seed: u64) {
  set_time_limit(120s)
  with_server(() => {
    (_, ship) = lab_at_sea("ann")
    whole = noted_cast(_ => "≈≈")
    var rng = random.new(seed)
    for status in [201, 200] {
      for _ in 0..5 {
        cut = 1 + rng.below(whole.size - 1)
        total = if rng.below(2) == 0 { "*" } else { "{whole.size}" }
        for (start, end) in [(0, cut), (cut, whole.size)] {
          reply = ship.with_header("content-range", "bytes {start}-{end - 1}/{total}")
            .call_with_bytes("PUT", "/cruises/jan/stations/A1/casts/1", whole.bytes[start..end])
          expect is_refused(reply, 400, "partial_upload")
        }
      }

      expect upload_range(ship, "bytes 0-{whole.size - 1}/{whole.size}", whole).status() == status
      expect test_db.rows("select raw_csv from ctd_cast") == [[whole]]
    }
  })
}

test "a Content-Range that doesn't say that it's the whole file is refused" {
  with_server(() => {
    (_, ship) = lab_at_sea("ann")
    for range in [
      " ", "bytes 0-594/*", "bytes */595", "bytes 0-595/595", "bytes 0-593/595", "bytes 1-594/595",
      "bytes 0-594/596", "bytes 0-594/5950", "items 0-594/595", "0-594/595",
    ] {
      expect is_refused(upload_range(ship, range, even_cast()), 400, "partial_upload")
    }

    expect row_counts() == [["0", "0"]]
    expect upload_range(ship, "Bytes 0-594/595", even_cast()).status() == 201
  })
}

// An earlier build stored the part, header and all, and the ship may yet send it again.
test "a stored cast's retry isn't refused as a part, even once the cast has been corrected" {
  with_server(() => {
    (ann, ship) = lab_at_sea("ann")
    (whole, range) = (even_cast(), "bytes 0-264/595")
    id = upload_cast(ship, "A1", 1, whole[..265]).text_at("id")
    expect upload_range(ship, range, whole[..265]).status() == 200
    expect ann.patch("/casts/{id}", `{"number":99}`).status() == 200
    expect upload_range(ship, range, whole[..265]).text_at("id") == id
    expect upload_cast(ship, "A1", 1, whole).status() == 201
    expect upload_range(ship, range, whole[..265]).status() == 409
  })
}

// ## Which answer comes first

fn answer(reply: Reply) -> Text {
  if reply.status() < 400 { return "{reply.status()}" }
  reason = if reply.contains(`"code"`) { "code" } else { "error" }
  "{reply.status()} {reply.text_at(reason)}"
}

fn as_a_part(ship: TestClient) -> TestClient {
  ship.with_header("content-range", "bytes 0-264/595")
}

test "where a cast is stored, a part is refused first, and other bytes are taken before they're read" {
  with_server(() => {
    (_, ship) = lab_at_sea("ann")
    expect upload_cast(ship, "A", 1, even_cast()).status() == 201
    cases: List<(List<u8>, Str, Str)> = [
      ([255], "400 The cast isn't UTF-8 text.", "400 partial_upload"),
      (copy header.bytes, "409 taken", "400 partial_upload"),
      (ending_in("35", 50).into_bytes(), "409 taken", "400 partial_upload"),
      (even_cast().into_bytes(), "200", "200"),
    ]

    for (body, as_whole, as_part) in cases {
      for (sender, expected) in [(copy ship, as_whole), (as_a_part(ship), as_part)] {
        expect answer(sender.call_with_bytes("PUT", "/cruises/jan/stations/A/casts/1", body))
          == expected
        expect sender.call_with_bytes("PUT", "/cruises/feb/stations/A/casts/1", body).status()
          == 404
      }
    }
  })
}

test "where a cast was until it was corrected, any other bytes are a new upload" {
  with_server(() => {
    (ann, ship) = lab_at_sea("ann")
    whole = even_cast()
    id = upload_cast(ship, "A", 1, whole).text_at("id")
    expect ann.patch("/casts/{id}", `{"station":"B"}`).status() == 200

    expect answer(upload_cast(ship, "A", 1, ending_in("35", 50))) == "400 wrong_units"
    expect answer(upload_cast(as_a_part(ship), "A", 1, whole[..265])) == "400 partial_upload"
    retry = upload_cast(as_a_part(ship), "A", 1, whole)
    expect retry.status() == 200 and retry.text_at("id") == id and retry.text_at("station") == "B"
    short = upload_cast(ship, "A", 1, whole[..265])
    expect short.status() == 201 and short.int_at("counts.scans") == 20
  })
}

// One scan, in this many columns.
fn wide_cast(columns: Int) -> Text {
  others = ",".repeat(columns - 3)
  "{header.trim()}{others}\n1,10,3.5{others}\n"
}

test "a new cast's line break is refused before its columns, and a bad reading before its units" {
  with_server(() => {
    (_, ship) = lab_at_sea("ann")
    for (cast, expected, detail) in [
      (even_cast().replace("pressure_dbar", "depth"), "400 missing_column", "pressure_dbar"),
      (stray_quotes_cast().replace("pressure_dbar", "depth"), "400 line_break", "line 7,"),
      (ending_in("35", 50) + "5.0,warm,35\n", "400 bad_reading", "line 52,"),
      (
        noted_cast(_ => "1").replace("note", "pressure_dbar"),
        "400 repeated_column",
        "pressure_dbar",
      ),
    ] {
      refused = upload_cast(ship, "A", 1, cast)
      expect answer(refused) == expected and refused.contains(detail)
    }

    expect upload_cast(ship, "A", 1, wide_cast(1_001)).status() == 400
    expect upload_cast(ship, "A", 1, wide_cast(1_000)).status() == 201
  })
}

test "a NUL, which Postgres can't hold, gets the same refusal in a part as in a whole cast" {
  with_server(() => {
    (_, ship) = lab_at_sea("ann")
    _ = upload_cast(ship, "taken", 1)
    for station in ["free", "taken"] {
      for sender in [copy ship, as_a_part(ship)] {
        expect answer(upload_cast(sender, station, 1, "note,{header}\0,1,10,3.5\n"))
          == "400 a value is invalid"
      }
    }
  })
}

// ## Several uploads at once, and failures

test "a cast is stored once and never replaced, even by uploads at the same moment" {
  with_server(() => {
    (ann, ship) = lab_at_sea("ann")
    replies = tasks.map_index(3, _ => upload_cast(ship, "A1", 1))
    expect replies.map(reply => reply.status()).sorted() == [200, 200, 201]
    expect replies.all(reply => reply.body == replies[0].body)
    expect upload_cast(ship, "A1", 1, "{header}1,10,3.5\n").status() == 409
    expect test_db.rows("select raw_csv from ctd_cast") == [[sample_cast]]

    // Each vessel numbers its own casts.
    expect upload_cast(add_ship(ann, "skua"), "A1", 1).status() == 201
  })
}

test "a retry leaves one whole cast, whatever failed the first time" {
  set_time_limit(120s)
  with_server(() => {
    (_, ship) = lab_at_sea("ann")
    _ = simulate(() => upload_cast(ship, "A1", 1))
    expect scenarios.becomes_true(2m, () => upload_cast(ship, "A1", 1).end is :status(200))
    expect row_counts() == [["1", "3"]]
  })
}
