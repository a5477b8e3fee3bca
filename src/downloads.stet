// Spreadsheets of profiles and of raw scans. They're written for programs, with no byte-order mark
// and no escapes, which is safe because a cell is only ever a number, a code, a fixed word or
// empty.
import csv
import error
import json { AsText }
import sql { Row }
import uuid { Uuid }
import server/db { Tx }
import server/http { Response }
import server/row
import server/sheets
import server/verbs { Verbs }
import ./access { Casts, Scientist }
import ./casts { Cast, Filter }
import ./code { CruiseCode, StationCode, VesselCode }
import ./profile { Level, Settings }
import ./scan { Reading }

pub fn add_routes(edit router: http.Router<Text>) {
  router.with(http.Options { cpu: casts.cpu_limit }, group => {
    group.query("GET /casts/:id/profile.csv", download_profile)
    group.query("GET /cruises/:cruise/profiles.csv", download_cruise)
    group.query("GET /casts/:id/scans.csv", download_scans)
  })
}

// A sheet is built in memory. This is about twice what one cast can have.
const max_sheet_bins = 200_000

// A queued cast still has its old profile, and nothing in a sheet would show that.
fn still_queued() -> error.Error {
  error.conflict("A cast is waiting to be reprocessed. Try again shortly.", code: "reprocessing")
}

fn find_unqueued(scientist: Scientist, edit tx: Tx, id: Uuid) -> Cast {
  cast = casts.find(scientist, edit tx, id)
  if cast.is_queued { fail still_queued() }
  cast
}

fn download_profile(scientist: Scientist, edit tx: Tx, id: Uuid) -> Response {
  cast = find_unqueued(scientist, edit tx, id)
  sheets.download("{file_stem(cast)}_profile.csv", profile_sheet(scientist, edit tx, "id = {id}"))
}

fn download_cruise(
  scientist: Scientist,
  edit tx: Tx,
  cruise: CruiseCode,
  filter: Filter,
) -> Response {
  chosen = casts.on_cruise(scientist, edit tx, cruise, filter)
  check_can_be_one_sheet(edit tx, scientist.casts().where(chosen))
  stem = if filter.station is some(station) { "{cruise}_{station}" } else { "{cruise}" }
  sheets.download("{stem}_profiles.csv", profile_sheet(scientist, edit tx, chosen))
}

data Extent is Row { queued: Int, bins: Int, different_settings: Int }

fn check_can_be_one_sheet(edit tx: Tx, chosen: sql.Rows<Casts>) {
  // A cast that was stored before a group of settings existed has that group's defaults.
  defaults = AsText(Settings {})
  extent = row.required(tx.one<Extent>("""
    select count(*) filter (where is_queued) as queued,
      coalesce(sum(bins), 0)::bigint as bins,
      count(distinct {defaults}::jsonb || settings) as different_settings
    from {chosen}
    """))

  if extent.queued > 0 { fail still_queued() }

  // Nothing in the sheet would show that its casts were cleaned in different ways.
  if extent.different_settings > 1 {
    fail error.conflict(
      "These casts were processed with different settings. Reprocess the cruise, and let it finish.",
      code: "mixed_settings",
    )
  }

  if extent.bins > max_sheet_bins {
    fail error.new(
      422,
      "A sheet can have at most {max_sheet_bins} bins. Download a station or a cast at a time.",
      code: "too_many_bins",
    )
  }
}

fn file_stem(cast: Cast) -> Text { "{cast.cruise}_{cast.vessel}_{cast.station}_{cast.number}" }

data CastName is Row {
  id: Uuid,
  cruise: CruiseCode,
  station: StationCode,
  number: Int,
  vessel: VesselCode,
}

data CastLevel is Row { cast_id: Uuid, level: Level }

fn profile_sheet(scientist: Scientist, edit tx: Tx, chosen: sql.Where<Casts>) -> csv.Writer {
  names = tx.all<CastName>(
    "select * from {scientist.casts().where(chosen)} order by station, number, vessel"
  )
  profiles = tx.all<CastLevel>("select * from {scientist.bins(chosen)} order by top_dbar")
    .group_by(each => each.cast_id)

  var sheet = csv.Writer.for_programs(',')
  sheet.write_row([
    "cruise", "station", "number", "vessel", "top_dbar", "bottom_dbar", "good_scans",
    "pressure_dbar", "temperature_c", "conductivity_s_m", "salinity", "potential_density_kg_m3",
    "is_inversion",
  ])

  for name in names {
    levels = profiles.get(name.id) else continue  // Its profile is empty.
    for each in levels { write_level(edit sheet, name, each.level) }
  }

  sheet
}

fn write_level(edit sheet: csv.Writer, cast: CastName, level: Level) {
  sheet.write_row([
    "{cast.cruise}",
    "{cast.station}",
    "{cast.number}",
    "{cast.vessel}",
    "{level.top_dbar}",
    "{level.bottom_dbar}",
    "{level.good_scans}",
    "{level.pressure_dbar}",
    "{level.temperature_c}",
    "{level.conductivity_s_m}",
    "{level.salinity}",
    "{level.potential_density_kg_m3}",
    if level.is_inversion { "1" } else { "0" },
  ])
}

// Shows which scans the cast's profile left out, so that a scientist can judge its settings.
fn download_scans(scientist: Scientist, edit tx: Tx, id: Uuid) -> Response {
  cast = find_unqueued(scientist, edit tx, id)
  scans = casts.stored_scans(edit tx, scientist.casts(), id)

  var sheet = csv.Writer.for_programs(',')
  sheet.write_row(["pressure_dbar", "temperature_c", "conductivity_s_m", "verdict"])
  for judged in profile.judge(scans, cast.settings.value, cast.trim) {
    sheet.write_row([
      as_cell(judged.raw.pressure),
      as_cell(judged.raw.temperature),
      as_cell(judged.raw.conductivity),
      judged.verdict.name,
    ])
  }

  sheets.download("{file_stem(cast)}_scans.csv", sheet)
}

fn as_cell(reading: Reading?) -> Text {
  if reading is some(value) { "{value}" } else { "" }
}
