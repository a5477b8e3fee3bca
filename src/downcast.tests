import keys
import random
import server/scenarios
import ./profile { Counts }
import ./scan { RawScan }
import ./helpers/callers { add_ship, lab_at_sea }
import ./helpers/replies { bins, column, counts }
import ./helpers/requests { add_cast, change_settings, reprocess_with, upload_cast, verdicts }
import ./helpers/samples { cast_at, cast_of_rows, plain_cast }
import ./helpers/scenes { test_keys, with_server }
import ./helpers/upgrades { OldCast, with_cast_from_before }
import ./helpers/whole_cast { check_usual_downcast, lab_picking_downcasts, whole_cast, whole_rows }

with scenarios, keys.Keys, KeyChecks = test_keys()

fn good_at(pressure: Reading, conductivity: Reading = 3.5) -> Judged {
  Judged { raw: RawScan { pressure, temperature: 10, conductivity }, verdict: :good }
}

fn names(cast: [Judged], options: Options, trim: Trim = Trim {}) -> Text {
  pick(cast, options, trim).map(judged => judged.verdict.name).join(" ")
}

fn picked(pressures: [Reading]) -> Text {
  names(pressures.map(pressure => good_at(pressure)), Options { enabled: true })
}

test picked {
  [2, 6, 1, 4, 8, 3]  => "soak soak good good good upcast"
  [6, 1, 3, 2, 3, 8]  => "soak good good loop good good"    // An equal pressure is kept.
  [6, 1, 2, 1, 8]     => "soak soak soak good good"         // The last of a tie is the start,
  [6, 1, 8, 7, 8, 7]  => "soak good good loop good upcast"  // or the bottom.
  [6, 1, 8, 0]        => "soak good good upcast"            // The way back may end above the start.
  [1, 4.999999, 2, 5] => "soak soak soak good"
  [1, 5, 2, 6]        => "soak soak good good"
  [2, 1, 3, 4]        => "soak good good good"  // It never reaches the soak's depth.
  [8, 6, 4]           => "good upcast upcast"
  [0, 0, 0]           => "soak soak good"
  [10_000]            => "good"
  []                  => ""
}

test "a scan in air is neither the start nor the bottom, and makes no loop" {
  cast = [good_at(6), good_at(1), good_at(0, 0.001999), good_at(9, 0), good_at(7, 0.002)]
  expect names(cast, Options { enabled: true }) == "soak good in_air in_air good"
  expect names(cast, Options { enabled: true, min_conductivity: 9 })
    == "in_air in_air in_air in_air in_air"
}

fn trimmed(first_scan: ScanNumber?, last_scan: ScanNumber?) -> Text {
  cast = [good_at(0, 0), good_at(6), good_at(1), good_at(3), good_at(8), good_at(7)]
  names(cast, Options { enabled: true }, Trim { first_scan, last_scan })
}

test trimmed {
  none, none => "in_air soak good good good upcast"
  1, none    => "in_air good loop loop good upcast"  // The start is the first scan that's left.
  4, none    => "in_air soak soak good good upcast"
  6, 6       => "in_air soak soak soak soak good"
  none, 4    => "in_air good upcast upcast upcast upcast"  // The soak is now the deepest.
  3, 4       => "in_air soak good good upcast upcast"
  1, 1       => "in_air upcast upcast upcast upcast upcast"
}

// ## A plain version, which follows the steps in README.md one by one

data Numbered { number: Int, pressure: Reading, conductivity: Reading }

// Gives the verdict to the scans that are left and fit, which then take no further part.
fn give(
  edit all: List<Verdict>,
  edit left: List<Numbered>,
  verdict: Verdict,
  fits: fn(Numbered) -> Bool,
) {
  for scan in left.filter(fits) { all[scan.number - 1] = verdict }
  left.retain(scan => not fits(scan))
}

fn by_the_steps(cast: [Judged], options: Options, trim: Trim) -> List<Verdict> {
  var all = cast.map(judged => judged.verdict), left = List<Numbered>()
  if not options.enabled { return all }
  for at, judged in cast {
    scan = judged.if_good() else continue
    left.push(Numbered { number: at + 1, pressure: scan.pressure, conductivity: scan.conductivity })
  }

  give(edit all, edit left, :in_air, scan => scan.conductivity < options.min_conductivity)
  give(edit all, edit left, :soak, scan => scan.number < (trim.first_scan else 1))
  give(edit all, edit left, :upcast, scan => scan.number > (trim.last_scan else cast.size))
  if left.is_empty() { return all }

  bottom = left.sorted_by(scan => (-scan.pressure.units, -scan.number))[0].number
  give(edit all, edit left, :upcast, scan => scan.number > bottom)

  from = left.find_where(scan => scan.pressure >= options.soak_depth) else 0
  shallowest = left[from..].sorted_by(scan => (scan.pressure.units, -scan.number))[0]
  start = if trim.first_scan is none { shallowest.number } else { left[0].number }
  give(edit all, edit left, :soak, scan => scan.number < start)

  descent = copy left
  give(edit all, edit left, :loop, scan => {
    descent.any(other => other.number < scan.number and other.pressure > scan.pressure)
  })

  all
}

// It has few pressures, so that ties are common.
fn untidy_cast(edit rng: random.Rng) -> List<Judged> {
  List.filled_by(rng.below(25), _ => {
    judged = good_at(Fixed(rng.below(9)), Fixed(rng.below(5)))
    match rng.below(8) {
      0 => Judged { ..judged, verdict: :spike }
      1 => Judged { raw: RawScan { ..judged.raw, temperature: none }, verdict: :out_of_range }
      else => judged
    }
  })
}

test "the downcast of any cast is the one that the steps give" (seed: u64) {
  var rng = random.new(seed)
  for _ in 0..20 {
    cast = untidy_cast(edit rng)
    options = Options {
      enabled: rng.below(10) > 0,
      soak_depth: Fixed(rng.below(11)),
      min_conductivity: Fixed(rng.below(3)),
    }

    first = 1 + rng.below(cast.size + 1)
    last = first + rng.below(cast.size + 1)
    trim = Trim {
      first_scan: if rng.below(3) == 0 { first } else { none },
      last_scan: if rng.below(3) == 0 { last } else { none },
    }

    made = pick(cast, options, trim)
    expect made.map(judged => judged.verdict) == by_the_steps(cast, options, trim)
    expect made.map(judged => judged.raw) == cast.map(judged => judged.raw)
  }
}

// ## On the server

test "only a cast's downcast is averaged, or counts toward a bin's minimum" {
  with_server(() => {
    (ann, ship) = lab_picking_downcasts("ann")
    cast = add_cast(ship, "A", 1, whole_cast())
    check_usual_downcast(ann, cast)

    reprocess_with(ann, `{"min_scans":2}`)
    expect bins(ann.get(cast)) == [(1, 2, 1.4), (3, 2, 3.5), (6, 2, 6.5)]
    reprocess_with(ann, `{"min_scans":3}`)
    expect bins(ann.get(cast)).is_empty()
  })
}

const default_options: Str = `{"enabled":false,"soak_depth":5.000000,"min_conductivity":0.002000}`

test "the downcast isn't picked until that's enabled and the cast is reprocessed" {
  with_server(() => {
    (ann, ship) = lab_at_sea("ann")
    expect ann.get("/cruises/jan/settings").json_at("downcast") == default_options
    change_settings(ann, `{"min_scans":1}`)
    cast = add_cast(ship, "A", 1, whole_cast())
    before = ann.get(cast)
    expect before.json_at("cast.trim") == `{"first_scan":null,"last_scan":null}`
    expect counts(before)
      == Counts { scans: 21, spikes: 0, out_of_range: 0, bins: 7, inversions: 0 }

    changed = ann.patch("/cruises/jan/settings", `{"downcast":{"enabled":true}}`)
    expect changed.json_at("downcast") == default_options.replace("false", "true")
    expect ann.get(cast).body == before.body and verdicts(ann, cast) == "g".repeat(21)

    reprocess_with(ann, `{}`)
    check_usual_downcast(ann, cast)
  })
}

test "the start is looked for once the cast has reached the soak's depth, if it ever does" {
  with_server(() => {
    (ann, ship) = lab_picking_downcasts("ann")
    cast = add_cast(ship, "A", 1, whole_cast())
    for settings in [`{"downcast":{"soak_depth":5.5}}`, `{"downcast":{"soak_depth":7}}`] {
      reprocess_with(ann, settings)
      check_usual_downcast(ann, cast)
    }

    reprocess_with(ann, `{"downcast":{"soak_depth":6}}`)
    expect verdicts(ann, cast) == "iiissssssssssssssgguu"
    expect bins(ann.get(cast)) == [(6, 2, 6.35)]
  })
}

test "a spike, or a scan that's out of range, takes no part in picking the downcast" {
  with_server(() => {
    (ann, ship) = lab_picking_downcasts("ann")
    for at, (row, mark) in [("90,10,3.5", "^"), ("6.9,18,3.5", "^"), ("-1,10,3.5", "x")] {
      var rows = whole_rows()
      rows[10] = row
      expect verdicts(ann, add_cast(ship, "A{at}", 1, cast_of_rows(rows)))
        == "iiisssssgg{mark}gllggglguu"
    }
  })
}

test "a scan is in air only under the least conductivity, and a cast may be all in air" {
  with_server(() => {
    (ann, ship) = lab_picking_downcasts("ann")
    fresh = add_cast(ship, "A", 1, cast_of_rows(["1,10,0.002", "2,10,0.002", "3,10,0.001999"]))
    expect verdicts(ann, fresh) == "ggi"

    deck = add_cast(ship, "B", 1, cast_of_rows(whole_rows()[..3]))
    expect verdicts(ann, deck) == "iii" and bins(ann.get(deck)).is_empty()
  })
}

// The default settings, as they were stored before they had a `downcast` group.
const old_settings: Str =
  `{"despike":{"neighbours":2,"max_pressure_jump":5.000000,"max_temperature_jump":0.500000,`
    + `"max_conductivity_jump":0.050000},"bin_size":1.000000,"min_scans":3,`
    + `"inversion_threshold":0.0300}`

test "a cast from before there were downcast settings has their defaults, and can share a sheet" {
  sent = cast_at([1.5, 1.5, 1.5])
  old_cast = OldCast { sent, read_as: sent, settings: old_settings }
  with_cast_from_before(:add_cast_downcast_counts, old_cast, (ann, _, cast) => {
    shown = ann.get(cast)
    expect shown.json_at("cast.settings.downcast") == default_options
    expect ann.get("/cruises/jan/settings").body == shown.json_at("cast.settings")
    expect shown.json_at("cast.trim") == `{"first_scan":null,"last_scan":null}`
    expect counts(shown) == Counts { scans: 3, spikes: 0, out_of_range: 0, bins: 1, inversions: 0 }
    expect bins(shown) == [(1, 3, 1.5)] and verdicts(ann, cast) == "ggg"

    ship = add_ship(ann, "skua")
    _ = upload_cast(ship, "B", 1, plain_cast)
    expect column(ann.get("/cruises/jan/profiles.csv").body, "station") == ["A", "B", "B"]

    change_settings(ann, `{"downcast":{"enabled":true}}`)
    _ = upload_cast(ship, "A", 1, plain_cast)
    expect ann.get("/cruises/jan/profiles.csv?station=A").contains(`"mixed_settings"`)
  })
}
