// Stored casts: adding one with its profile, and reviewing them by cruise and station.
import error
import json { AsText, Json }
import sql { Row }
import uuid { Uuid }
import server/db { Page, Tx }
import server/http
import server/row
import server/verbs { Verbs }
import ./access { Casts, Manager, Paging, Scientist, Ship }
import ./cast_csv
import ./code { CruiseCode, StationCode, VesselCode }
import ./cruises
import ./downcast { Trim }
import ./profile { Counts, Level, Profile, Settings }
import ./readings { BadFlags }
import ./scan { RawScan }

// For any route that processes a cast or sends whole profiles. The largest cast has 200,000 scans
// and 100,000 bins, which needs more than the default of 250 ms.
pub const cpu_limit = 10s

pub fn add_routes(edit router: http.Router<Text>) {
  router.query("GET /cruises/:cruise/casts", list_casts)
  router.with(http.Options { cpu: cpu_limit }, group => group.query("GET /casts/:id", show_cast))
  router.change("DELETE /casts/:id", delete_cast)
}

pub type CastNumber = Int where it >= 0

// `settings` and `trim` are those that its profile was made with. It `is_queued` while it waits to
// be reprocessed.
pub data Cast {
  id: Uuid,
  cruise: CruiseCode,
  station: StationCode,
  number: Int,
  vessel: VesselCode,
  uploaded_at: Moment,
  settings: AsText<Settings>,
  trim: Trim,
  counts: Counts,
  is_queued: Bool,
}

pub Cast is Json
pub Cast is Row

// Every column but the raw scans, which are large.
pub const cast_columns: Sql = """
  id, cruise, station, number, vessel, uploaded_at, settings, first_scan, last_scan,
  scans, spikes, out_of_range, in_air, soak, loops, upcast, bins, inversions, is_queued
  """

// ## Reviewing

pub fn find(scientist: Scientist, edit tx: Tx, id: Uuid) -> Cast {
  error.found(tx.one<Cast>("select {cast_columns} from {scientist.casts()} where id = {id}"))
}

pub data Filter is http.Query { station: StationCode? = none }

// Fails with 404 if the lab has no such cruise.
pub fn on_cruise(
  scientist: Scientist,
  edit tx: Tx,
  cruise: CruiseCode,
  filter: Filter,
) -> sql.Where<Casts> {
  _ = cruises.settings_of(edit tx, scientist.cruises(), cruise)
  match filter.station {
    some(station) => "cruise = {cruise} and station = {station}"
    none => "cruise = {cruise}"
  }
}

fn list_casts(
  scientist: Scientist,
  edit tx: Tx,
  cruise: CruiseCode,
  filter: Filter,
  paging: Paging,
) -> Page<Cast> {
  chosen = on_cruise(scientist, edit tx, cruise, filter)
  rows: sql.Rows<Cast> = "select {cast_columns} from {scientist.casts().where(chosen)}"
  tx.page<Cast>(rows, "station, number, vessel", paging.page())
}

pub data CastWithProfile is Json { cast: Cast, profile: List<Level> }

pub fn show_cast(scientist: Scientist, edit tx: Tx, id: Uuid) -> CastWithProfile {
  cast = find(scientist, edit tx, id)
  bins = scientist.bins("id = {id}")
  CastWithProfile { cast, profile: tx.all<Level>("select * from {bins} order by top_dbar") }
}

// ## Storing

// Where a ship files one of its casts.
pub data Destination { cruise: CruiseCode, station: StationCode, number: CastNumber }
pub Destination is Row

pub fn sent_to(ship: Ship, to: Destination) -> sql.Writable<Casts> {
  ship.own_casts().where("cruise = {to.cruise} and station = {to.station} and number = {to.number}")
}

data NewCast is Row {
  to: Destination,
  vessel: VesselCode,
  raw_csv: Text,
  bad_flags: BadFlags,
  settings: AsText<Settings>,
  counts: Counts,
}

fn add_bins(edit tx: Tx, casts: sql.Writable<Casts>, id: Uuid, levels: [Level]) {
  _ = tx.insert_all(access.bins_of(casts).under_parent(id), levels)
}

// Stores a new cast, with the profile that was `made` from it under these settings.
pub fn add(
  ship: Ship,
  edit tx: Tx,
  to: Destination,
  raw_csv: Str,
  settings: Settings,
  made: Profile,
) -> Cast {
  tx.insert(ship.own_casts(), NewCast {
    to,
    vessel: ship.vessel,
    raw_csv,
    bad_flags: readings.current_flags,
    settings: AsText(settings),
    counts: made.counts,
  })

  cast = row.required(tx.one<Cast>("select {cast_columns} from {sent_to(ship, to)}"))
  add_bins(edit tx, ship.own_casts(), cast.id, made.levels)
  cast
}

data RawCast is Row { raw_csv: Text, bad_flags: BadFlags }

// A profile and the sheet of its scans both start here, so that they agree.
pub fn stored_scans(edit tx: Tx, casts: sql.Rows<Casts>, id: Uuid) -> List<RawScan> {
  raw = row.required(tx.one<RawCast>("select raw_csv, bad_flags from {casts} where id = {id}"))
  cast_csv.read_stored(raw.raw_csv, raw.bad_flags)
}

// The bins, the counts, the settings and the trim change together, so a reader sees the old profile
// or the new one.
pub fn remake_profile(
  edit tx: Tx,
  casts: sql.Writable<Casts>,
  id: Uuid,
  settings: Settings,
  trim: Trim,
) {
  made = profile.process(stored_scans(edit tx, casts.read_only(), id), settings, trim)
  tx.must_change("""
    update {casts} set
      settings = {AsText(settings)}, first_scan = {trim.first_scan}, last_scan = {trim.last_scan},
      spikes = {made.counts.spikes}, out_of_range = {made.counts.out_of_range},
      in_air = {made.counts.in_air}, soak = {made.counts.soak},
      loops = {made.counts.loops}, upcast = {made.counts.upcast},
      bins = {made.counts.bins}, inversions = {made.counts.inversions}
    where id = {id}
    """)
  tx.execute("delete from {access.bins_of(casts).under_parent(id)} where cast_id = {id}")
  add_bins(edit tx, casts, id, made.levels)
}

// This is how wrong scans are put right, since a ship can't replace a cast.
fn delete_cast(manager: Manager, edit tx: Tx, id: Uuid) {
  tx.must_change("delete from {manager.deletable_casts()} where id = {id}")
}
