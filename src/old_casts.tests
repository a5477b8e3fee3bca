// Casts that an earlier build stored, and that would be refused or read differently today.
import error
import json
import keys
import server/scenarios { TestClient }
import ./profile { Settings }
import ./upload_csv
import ./helpers/gappy_cast { check_three_missing, with_three_temperatures }
import ./helpers/replies { bins, column, counts }
import ./helpers/requests { reprocess_with, upload_cast }
import ./helpers/samples { even_cast, fifty_scans, scans_in, stray_quotes_cast }
import ./helpers/scenes { test_keys }
import ./helpers/upgrades { OldCast, with_cast_from_before }

with scenarios, keys.Keys, KeyChecks = test_keys()

fn check_downloads_agree(ann: TestClient, path: Str) {
  shown = ann.get(path)
  scans = ann.get("{path}/scans.csv").body
  verdicts = column(scans, "verdict")
  expect verdicts.size == counts(shown).scans
  expect verdicts.count(verdict => verdict == "spike") == counts(shown).spikes
  expect verdicts.count(verdict => verdict == "out_of_range") == counts(shown).out_of_range

  levels = profile.process(scans_in(scans), Settings {}).levels
  expect shown.json_at("profile") == json.encode(levels)
  expect column(ann.get("{path}/profile.csv").body, "temperature_c")
    == levels.map(level => "{level.temperature_c}")
}

// A retry and a trim must leave the cast's counts and profile as they are.
fn check_usable(ann: TestClient, ship: TestClient, path: Str, sent: Str) {
  before = ann.get(path)
  check_downloads_agree(ann, path)
  expect upload_cast(ship, "A", 1, sent).status() == 200
  trimmed = ann.put("{path}/trim", `{"first_scan":2}`)
  expect counts(trimmed) == counts(before)
  expect trimmed.json_at("profile") == before.json_at("profile")
  check_downloads_agree(ann, path)
}

// Gives `check` the manager and the cast's path once it has been reprocessed.
fn use_and_reprocess(cast: OldCast, check: fn(TestClient, Str)) {
  with_cast_from_before(:add_cast_bad_flags, cast, (ann, ship, path) => {
    check_usable(ann, ship, path, cast.sent)
    reprocess_with(ann, `{}`)
    check_usable(ann, ship, path, cast.sent)
    check(ann, path)
  })
}

test "a stored cast whose quotes swallowed scans is read as it was" {
  lines = even_cast().lines().map(line => "{line}")
  read_as = (lines[..7] + lines[42..]).join("\n")
  use_and_reprocess(OldCast { sent: stray_quotes_cast(), read_as }, (ann, path) => {
    shown = ann.get(path)
    expect counts(shown).scans == 15 and bins(shown) == [(0, 6, 0.25), (4, 9, 4.5)]
  })
}

const rewritten_flag: Str = "-9.989999999999999992e-29"

test "a stored cast takes a rewritten bad flag as missing once it's reprocessed" {
  cast = OldCast {
    sent: with_three_temperatures(rewritten_flag),
    read_as: with_three_temperatures("0"),
  }

  use_and_reprocess(cast, (ann, path) => check_three_missing(ann, path))
}

test "a stored cast's exact bad flags are missing before it's reprocessed too" {
  cast = OldCast {
    sent: with_three_temperatures("-9.990e-29"),
    read_as: with_three_temperatures(""),
  }

  use_and_reprocess(cast, (ann, path) => check_three_missing(ann, path))
}

fn check_all_out_of_range(ann: TestClient, path: Str) {
  shown = ann.get(path)
  expect counts(shown).out_of_range == 50 and bins(shown).is_empty()
}

test "a stored cast that's left with no whole scan can still be reprocessed" {
  cast = OldCast {
    sent: fifty_scans(_ => "{rewritten_flag},3.5"),
    read_as: fifty_scans(_ => "0,3.5"),
  }

  use_and_reprocess(cast, check_all_out_of_range)
  expect upload_csv.read_new(cast.sent) fails error.Error { code: "no_scans", .. }
}

test "a stored cast in mS/cm is read as it was" {
  sent = fifty_scans(_ => "10,35")
  use_and_reprocess(OldCast { sent, read_as: sent }, check_all_out_of_range)
}
