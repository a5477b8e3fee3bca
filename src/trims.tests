import json
import keys
import tasks
import server/scenarios { Reply, TestClient, anonymous, becomes_true, wait }
import ./profile { Counts }
import ./scan { RawScan }
import ./helpers/backdoor { while_bins_are_held }
import ./helpers/callers { add_colleague, lab_at_sea }
import ./helpers/replies { bins, checked_cast, column, counts }
import ./helpers/requests {
  add_cast, change_settings, reprocess_with, upload_cast, verdicts, wait_for_reprocessing,
}
import ./helpers/samples { cast_at, cast_of_rows, rows_at, scans_in }
import ./helpers/scenes { test_keys, with_server }
import ./helpers/whole_cast { check_usual_downcast, lab_picking_downcasts, whole_cast }

with scenarios, keys.Keys, KeyChecks = test_keys()

const whole_scans: List<RawScan> = scans_in(whole_cast())
const no_trim: Str = `{"first_scan":null,"last_scan":null}`
const middle: Str = `{"first_scan":11,"last_scan":16}`

fn trim(scientist: TestClient, cast: Str, body: Str) -> Reply {
  reply = scientist.put("{cast}/trim", body)
  expect reply.status() == 200 and reply.body == scientist.get(cast).body
  reply
}

// Checks the whole cast as it is when trimmed to its middle.
fn check_middle(scientist: TestClient, cast: Str) {
  shown = scientist.get(cast)
  expect shown.json_at("cast.trim") == middle
  expect bins(shown) == [(2, 1, 2.5), (3, 2, 3.5), (4, 1, 4.5)]
  expect verdicts(scientist, cast) == "iiisssssssggllgguuuuu"
}

test "a trim replaces the last one, and an empty one clears it" {
  with_server(() => {
    (ann, ship) = lab_picking_downcasts("ann")
    cast = add_cast(ship, "A", 1, cast_at([1, 2, 3, 4, 5, 6, 7]))
    uploaded = ann.get(cast)
    expect uploaded.json_at("cast.trim") == no_trim
    expect verdicts(ann, cast) == "ssssggg" and bins(uploaded).size == 3

    from_first = trim(ann, cast, `{"first_scan":1}`)
    expect from_first.json_at("cast.trim") == `{"first_scan":1,"last_scan":null}`
    expect counts(from_first)
      == Counts { scans: 7, spikes: 0, out_of_range: 0, bins: 7, inversions: 0 }

    to_sixth = trim(ann, cast, `{"last_scan":6}`)
    expect to_sixth.json_at("cast.trim") == `{"first_scan":null,"last_scan":6}`
    expect counts(to_sixth) == Counts { ..counts(from_first), soak: 4, upcast: 1, bins: 2 }

    expect trim(ann, cast, each(`{}`, no_trim)).body == uploaded.body
  })
}

test "a trim outlasts a retry and reprocessing, and doesn't mix a cruise's settings" {
  with_server(() => {
    (ann, ship) = lab_picking_downcasts("ann")
    (cast, other) = (add_cast(ship, "A", 1, whole_cast()), add_cast(ship, "B", 1, whole_cast()))
    trimmed = trim(ann, cast, middle)
    check_middle(ann, cast)
    check_usual_downcast(ann, other)
    expect column(ann.get("/cruises/jan/profiles.csv").body, "station").join("") == "AAABBBBB"
    listed = ann.get("/cruises/jan/casts")
    expect listed.json_at("items.0.trim") == middle and listed.json_at("items.1.trim") == no_trim

    retry = upload_cast(ship, "A", 1, whole_cast())
    expect retry.status() == 200 and retry.body == trimmed.json_at("cast")
    expect ann.get(cast).body == trimmed.body
    reprocess_with(ann, `{}`)
    expect ann.get(cast).body == trimmed.body

    on_deck = trim(ann, cast, `{"first_scan":1,"last_scan":3}`)
    expect counts(on_deck).in_air == 3 and counts(on_deck).upcast == 18 and bins(on_deck).is_empty()
  })
}

test "a trim uses the cast's own settings, and does nothing while they don't pick the downcast" {
  with_server(() => {
    (ann, ship) = lab_picking_downcasts("ann")
    cast = add_cast(ship, "A", 1, whole_cast())
    change_settings(ann, `{"bin_size":2}`)
    expect trim(ann, cast, middle).json_at("cast.settings.bin_size") == "1.000000"
    check_middle(ann, cast)

    reprocess_with(ann, `{}`)
    expect bins(ann.get(cast)) == [(2, 3, 3.166667), (4, 1, 4.5)]

    reprocess_with(ann, `{"downcast":{"enabled":false}}`)
    whole = ann.get(cast)
    expect whole.json_at("cast.trim") == middle and verdicts(ann, cast) == "g".repeat(21)
    expect bins(trim(ann, cast, `{"last_scan":1}`)) == bins(whole)
  })
}

test "a trim's numbers count spikes and missing readings, but not empty lines" {
  with_server(() => {
    (ann, ship) = lab_picking_downcasts("ann")
    rows = [",,", "", "1,10,3.5", "2,30,3.5"] + rows_at([3, 4, 5]) + ["-1,10,0"]
    cast = add_cast(ship, "A", 1, cast_of_rows(rows))
    _ = trim(ann, cast, `{"first_scan":4,"last_scan":5}`)
    expect verdicts(ann, cast) == "xs^ggux"
    _ = trim(ann, cast, `{"first_scan":3,"last_scan":7}`)
    expect verdicts(ann, cast) == "xs^gggx"
    expect ann.put("{cast}/trim", `{"last_scan":8}`).status() == 400
  })
}

test "a trim that doesn't fit, or isn't from one of the lab's scientists, changes nothing" {
  with_server(() => {
    ((ann, ship), (other, _)) = (lab_picking_downcasts("ann"), lab_at_sea("other"))
    cast = add_cast(ship, "A", 1, whole_cast())
    for body in [
      `{"first_scan":0}`,
      `{"first_scan":1.5}`,
      `{"first_scan":22}`,
      `{"last_scan":0}`,
      `{"last_scan":22}`,
      `{"last_scan":99999999999999999999}`,
      `{"first_scan":12,"last_scan":11}`,
      `{"first":12}`,
      `null`,
      "",
    ] {
      expect ann.put("{cast}/trim", body).status() == 400
    }

    // A refusal doesn't tell an outsider how long the cast is.
    for body in [middle, `{"last_scan":22}`] {
      expect other.put("{cast}/trim", body).status() == 404
    }

    for caller in [ship, anonymous()] { expect caller.put("{cast}/trim", middle).status() == 401 }
    check_usual_downcast(ann, cast)
    expect ann.get(cast).json_at("cast.trim") == no_trim

    bo = add_colleague(ann, "bo", "scientist")
    expect bins(trim(bo, cast, `{"first_scan":12,"last_scan":12}`)) == [(3, 1, 3.5)]
  })
}

// ## Beside reprocessing, and with failures

// The trim waits for the lab's lock behind A's job, and gets it ahead of B's.
test "a queued cast that's trimmed stays queued, and its job keeps the trim" {
  with_server(() => {
    (ann, ship) = lab_picking_downcasts("ann")
    (_, cast) = (add_cast(ship, "A", 1, whole_cast()), add_cast(ship, "B", 1, whole_cast()))
    change_settings(ann, `{"bin_size":2}`)
    while_bins_are_held("A", 2s, () => {
      _ = ann.post("/cruises/jan/reprocess", "")
      wait(1s)
      trimmed = checked_cast(ann.put("{cast}/trim", middle), whole_scans)
      expect trimmed.is_queued and trimmed.settings.value.bin_size == 1 and trimmed.counts.bins == 3
    })

    wait_for_reprocessing(ann, () => _ = checked_cast(ann.get(cast), whole_scans))
    expect bins(ann.get(cast)) == [(2, 3, 3.166667), (4, 1, 4.5)]
  })
}

test "a trim that comes while its cast's job is running is applied to the new settings" {
  with_server(() => {
    (ann, ship) = lab_picking_downcasts("ann")
    cast = add_cast(ship, "A", 1, whole_cast())
    change_settings(ann, `{"bin_size":2}`)
    while_bins_are_held("A", 2s, () => {
      _ = ann.post("/cruises/jan/reprocess", "")
      wait(1s)
      expect not checked_cast(trim(ann, cast, middle), whole_scans).is_queued
    })

    expect bins(ann.get(cast)) == [(2, 3, 3.166667), (4, 1, 4.5)]
  })
}

test "a profile matches what's shown with it, though people trim and reprocess at once" {
  set_time_limit(120s)
  with_server(() => {
    (ann, ship) = lab_picking_downcasts("ann")
    scientists = [ann, add_colleague(ann, "bo", "scientist")]
    cast = add_cast(ship, "A", 1, whole_cast())
    change_settings(ann, `{"bin_size":2}`)
    sent = simulate(only: [], () => tasks.map_index(4, i => {
      scientist = scientists[i % 2]
      wanted = Trim { first_scan: 9 + i, last_scan: 16 + i }
      wait(300us * i)
      if i == 1 {
        expect scientist.post("/cruises/jan/reprocess", "").status() == 202
      }

      expect checked_cast(scientist.put("{cast}/trim", json.encode(wanted)), whole_scans).trim
        == wanted
      for _ in 0..3 { _ = checked_cast(scientist.get(cast), whole_scans) }
      wanted
    }))

    wait_for_reprocessing(ann, () => _ = checked_cast(ann.get(cast), whole_scans))
    last = checked_cast(ann.get(cast), whole_scans)
    expect sent.has(last.trim) and last.settings.value.bin_size == 2
  })
}

test "a trim is saved whole or not at all, whatever fails" {
  set_time_limit(120s)
  with_server(() => {
    (ann, ship) = lab_picking_downcasts("ann")
    cast = add_cast(ship, "A", 1, whole_cast())
    reply = simulate(() => ann.put("{cast}/trim", middle))
    expect becomes_true(2m, () => ann.get(cast).end is :status(200))
    now = json.encode(checked_cast(ann.get(cast), whole_scans).trim)
    expect now == middle or (reply.end is not :status(200) and now == no_trim)
  })
}

// ## The limits in README.md, and their mends

// A soak, and a descent from 1 to 9 dbar in which one pressure is wrong, but isn't a spike.
fn with_wrong_pressure(ship: TestClient, at: Int, pressure: Str) -> Text {
  var rows = rows_at([5, 4, 3, 2, 1, 2, 3, 4, 5, 6, 7, 8, 9])
  rows[at] = "{pressure},10,3.5"
  add_cast(ship, "A", 1, cast_of_rows(rows))
}

test "a wrong pressure that's taken for the start is mended by a first scan" {
  with_server(() => {
    (ann, ship) = lab_picking_downcasts("ann")
    cast = with_wrong_pressure(ship, 8, "0.5")
    expect verdicts(ann, cast) == "ssssssssggggg"
    _ = trim(ann, cast, `{"first_scan":5}`)
    expect verdicts(ann, cast) == "ssssgggglgggg"
  })
}

test "a wrong pressure that's taken for the bottom, or makes loops, is mended by despiking" {
  with_server(() => {
    (ann, ship) = lab_picking_downcasts("ann")
    (pressure, before) = each(("9.5", "ssssggggguuuu"), ("8.5", "ssssggggglllg"))
    cast = with_wrong_pressure(ship, 8, pressure)
    expect verdicts(ann, cast) == before
    reprocess_with(ann, `{"despike":{"max_pressure_jump":2}}`)
    expect verdicts(ann, cast) == "ssssgggg^gggg"
  })
}

test "a cruise with no soaks keeps the top of each cast with a soak depth of 0" {
  with_server(() => {
    (ann, ship) = lab_picking_downcasts("ann")
    change_settings(ann, `{"downcast":{"soak_depth":0}}`)
    expect verdicts(ann, add_cast(ship, "A", 1, cast_at([1, 2, 3, 4, 5, 6, 7]))) == "ggggggg"
  })
}
