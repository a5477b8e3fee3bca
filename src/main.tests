// Runs generated actions on the server and on a plain list of casts, and compares all that a
// scientist can read after each.
import json
import keys
import random
import server/scenarios { TestClient, kill, start }
import ./despike
import ./downcast { Trim }
import ./profile { Counts, Settings }
import ./scan { Fixed, Scan }
import ./helpers/callers { lab_at_sea }
import ./helpers/replies { checked_cast, column }
import ./helpers/requests { change_settings, listed_casts, upload_cast, wait_for_reprocessing }
import ./helpers/samples { as_raw, cast_of_rows, scans_in }
import ./helpers/scenes { test_keys, with_server }

with scenarios, keys.Keys, KeyChecks = test_keys()

// There are few of each, so that an upload is often a repeat or a clash.
type Number = Int where 1 <= it <= 3
type Station = a1 | b2
type CastSeed = u64 where it <= 3

// A cast has 60 scans, so some of these don't fit.
type End = Int where 1 <= it <= 65

type Action =
  | upload(Number, CastSeed)
  | tune(u64)
  | change(Settings)
  | trim(Number, End?, End?)
  | correct(Number, Station?, Number?)
  | reprocess
  | delete(Number)
  | crash

type Actions = List<Action> where it.size <= 10

data Place { station: Station, number: Int }

fn Station.code(self) -> Str {
  if self is :a1 { "A1" } else { "B2" }
}

data Stored {
  id: Text,
  place: Place,
  seed: CastSeed,
  settings: Settings,
  trim: Trim = Trim {},
  former_places: List<Place> = [],
}

// It heaves on its way down from the deck, through noisy water with a few spikes.
fn coastal_cast(seed: CastSeed) -> List<Scan> {
  var rng = random.new(seed), scans = List<Scan>(), pressure = Fixed(-0.3)
  for _ in 0..60 {
    pressure += Fixed(0.05) * (rng.below(7) - 1)
    spike = if rng.below(10) == 0 { Fixed(3) } else { Fixed(0) }
    scans.push(Scan {
      pressure,
      temperature: 12 + spike + Fixed.units(rng.below(300_000)),
      conductivity: 2.5 + Fixed.units(rng.below(40_000)),
    })
  }

  scans
}

fn as_row(scan: Scan) -> Text { "{scan.pressure},{scan.temperature},{scan.conductivity}" }

fn as_csv(scans: [Scan]) -> Text { cast_of_rows(scans.map(as_row)) }

// Most settings would leave that cast with one bin or none.
fn likely_settings(seed: u64) -> Settings {
  var rng = random.new(seed)
  Settings {
    despike: despike.Limits {
      neighbours: 1 + rng.below(4),
      max_temperature_jump: Fixed(0.1) * (1 + rng.below(40)),
      max_conductivity_jump: Fixed(0.01) * (1 + rng.below(5)),
    },
    bin_size: Fixed(0.05) * (2 + rng.below(20)),
    min_scans: 1 + rng.below(4),
    inversion_threshold: profile.Threshold(0.01) * rng.below(10),
  }
}

fn with_downcast(settings: Settings, seed: u64) -> Settings {
  var rng = random.new(seed)
  options = downcast.Options {
    enabled: rng.below(4) > 0,
    soak_depth: Fixed(0.5) * rng.below(14),
    min_conductivity: 2.49 + Fixed(0.005) * rng.below(5),
  }

  Settings { ..settings, downcast: options }
}

fn set_settings(ann: TestClient, wanted: Settings) -> Settings {
  change_settings(ann, json.encode(wanted))
  wanted
}

fn correct(ann: TestClient, edit model: List<Stored>, at: Int, station: Station?, number: Number?) {
  var body = json.object(), wanted = model[at].place
  if station is some(given) {
    body = body.put("station", given.code())
    wanted.station = given
  }

  if number is some(given) {
    body = body.put("number", given)
    wanted.number = given
  }

  is_taken = model.any(other => other.id != model[at].id and other.place == wanted)
  reply = ann.patch("/casts/{model[at].id}", body.finish())
  expect reply.status() == if is_taken { 409 } else { 200 }
  if not is_taken {
    edit stored = model[at]
    stored.former_places.push(stored.place)
    stored.place = wanted
  }
}

fn check_against_model(ann: TestClient, stored: Stored) {
  scans = coastal_cast(stored.seed).map(as_raw)
  cast = checked_cast(ann.get("/casts/{stored.id}"), scans)
  expect cast.settings.value == stored.settings and cast.trim == stored.trim
  expect Str(cast.station) == stored.place.station.code() and cast.number == stored.place.number

  sheet = ann.get("/casts/{stored.id}/scans.csv").body
  expect scans_in(sheet) == scans
  expect sheet.count(",spike") == cast.counts.spikes
  expect sheet.count(",out_of_range") == cast.counts.out_of_range
  expect column(sheet, "verdict")
    == profile.judge(scans, stored.settings, stored.trim).map(judged => "{judged.verdict.name}")
}

fn check_cruise(ann: TestClient, model: [Stored]) {
  expect listed_casts(ann).map(cast => "{cast.id}") == model.map(stored => stored.id)

  sheet = ann.get("/cruises/jan/profiles.csv")
  if model.any(stored => stored.settings != model[0].settings) {
    expect sheet.status() == 409
    return
  }

  rows = model.flat_map(stored => {
    scans = coastal_cast(stored.seed).map(as_raw)
    profile.process(scans, stored.settings, stored.trim).levels.map(level => {
      "jan,{stored.place.station.code()},{stored.place.number},tern,"
        + "{level.top_dbar},{level.bottom_dbar},{level.good_scans},"
        + "{level.pressure_dbar},{level.temperature_c},{level.conductivity_s_m},"
        + "{level.salinity},{level.potential_density_kg_m3},{Int(level.is_inversion)}"
    })
  })

  expect sheet.status() == 200 and sheet.body.lines()[1..].join("\n") == rows.join("\n")
}

test "what's stored and shown is the profile of each raw cast under its settings and trim" (
  actions: Actions,
) {
  set_time_limit(120s)
  with_server(() => {
    (ann, ship) = lab_at_sea("ann")
    var model = List<Stored>(), current = Settings {}
    for action in [Action.upload(1, 0)] + actions + [Action.reprocess] {
      match action {
        :upload(number, seed) => {
          reply = upload_cast(ship, "A1", number, as_csv(coastal_cast(seed)))
          place = Place { station: :a1, number }
          if model.first_where(stored => stored.place == place) is some(earlier) {
            expect reply.status() == if earlier.seed == seed { 200 } else { 409 }
          } else if model.any(stored => stored.seed == seed and stored.former_places.has(place)) {
            expect reply.status() == 200
          } else {
            expect reply.status() == 201
            model.push(Stored { id: reply.text_at("id"), place, seed, settings: current })
          }
        }
        :tune(seed) => current = set_settings(ann, with_downcast(likely_settings(seed), seed))
        :change(wanted) => current = set_settings(ann, wanted)
        :trim(number, first_scan, last_scan) => {
          edit stored = model.first_where(each => each.place.number == number) else continue
          trim = Trim { first_scan, last_scan }
          fits = (first_scan else 1) <= (last_scan else 60) <= 60
          reply = ann.put("/casts/{stored.id}/trim", json.encode(trim))
          expect reply.status() == if fits { 200 } else { 400 }
          if fits { stored.trim = trim }
        }
        :correct(of, station, number) => {
          at = model.find_where(stored => stored.place.number == of) else continue
          correct(ann, edit model, at, station, number)
        }
        :reprocess => {
          expect ann.post("/cruises/jan/reprocess", "").int_at("queued") == model.size
          wait_for_reprocessing(ann)
          for edit stored in model { stored.settings = current }
        }
        :delete(number) => {
          if model.find_where(stored => stored.place.number == number) is some(at) {
            expect ann.delete("/casts/{model.remove(at).id}").status() == 204
          }
        }
        :crash => {
          kill()
          start([])
        }
      }

      model.sort_by(stored => (stored.place.station.code(), stored.place.number))
      for stored in model { check_against_model(ann, stored) }
      check_cruise(ann, model)
    }
  })
}

const missing_cells: [Str] = [
  "", " ", "nan", "NaN", " NAN ", "NA", "na", "\"\"", "-9.990e-29", " -9.99E-029", "-999e-31",
  "-.0999e-27", "-0.0000000000000000000000000000999", "-09.9900e-00029",
]

// Returns a row as a ship might write it and as scans.csv shows it, with 1 to 3 readings missing.
fn with_gaps(edit rng: random.Rng, scan: Scan) -> (Text, Text) {
  var sent = as_row(scan).split(',').map(cell => "{cell}"), shown = copy sent
  for _ in 0..=rng.below(3) {
    at = rng.below(3)
    sent[at] = missing_cells[rng.below(missing_cells.size)]
    shown[at] = ""
  }

  (sent.join(","), "{shown.join(",")},out_of_range")
}

// The water is near 0 °C and begins at the surface, so a gap that was read as 0 would be averaged.
test "scans with missing readings change nothing else about a cast, wherever they are" (seed: u64) {
  set_time_limit(120s)
  with_server(() => {
    (ann, ship) = lab_at_sea("ann")
    _ = set_settings(ann, likely_settings(seed))
    scans = coastal_cast(seed % 4).map(scan => Scan { ..scan, temperature: scan.temperature - 12 })
    whole = upload_cast(ship, "A1", 1, as_csv(scans))
    judged = ann.get("/casts/{whole.text_at("id")}/scans.csv").body

    var rng = random.new(seed), rows = scans.map(as_row)
    var expected = judged.lines()[1..].map(line => "{line}")
    gaps = 1 + rng.below(100)
    for _ in 0..gaps {
      like = scans[rng.below(scans.size)]
      (sent, shown) = with_gaps(edit rng, like)
      at = rng.below(rows.size + 1)
      rows.insert(at, sent)
      expected.insert(at, shown)
    }

    gappy = upload_cast(ship, "A1", 2, cast_of_rows(rows))
    expect gappy.status() == 201
    counts = json.decode<Counts>(whole.json_at("counts"))
    expect json.decode<Counts>(gappy.json_at("counts"))
      == Counts { ..counts, scans: counts.scans + gaps, out_of_range: counts.out_of_range + gaps }

    path = "/casts/{gappy.text_at("id")}"
    expect ann.get(path).json_at("profile")
      == ann.get("/casts/{whole.text_at("id")}").json_at("profile")
    expect ann.get("{path}/scans.csv").body.lines()[1..].join("\n") == expected.join("\n")
  })
}
