// Scientists review stored casts by cruise and station.
import error
import json { AsText, Json }
import sql { Row }
import uuid { Uuid }
import server/db { Page, Tx }
import server/http
import server/verbs { Verbs }
import ./access { Casts, Manager, Paging, Scientist }
import ./code { CruiseCode, StationCode, VesselCode }
import ./cruises
import ./profile { Counts, Level, Settings }

pub fn add_routes(edit router: http.Router<Text>) {
  router.query("GET /cruises/:cruise/casts", list_casts)
  router.with(http.Options { cpu: 10s }, group => group.query("GET /casts/:id", show_cast))
  router.change("DELETE /casts/:id", delete_cast)
}

// `settings` are those that its profile was made with. It `is_queued` while it waits to be
// reprocessed.
pub data Cast {
  id: Uuid,
  cruise: CruiseCode,
  station: StationCode,
  number: Int,
  vessel: VesselCode,
  uploaded_at: Moment,
  settings: AsText<Settings>,
  counts: Counts,
  is_queued: Bool,
}

pub Cast is Json
pub Cast is Row

// Every column but the raw scans, which are large.
pub const cast_columns: Sql = """
  id, cruise, station, number, vessel, uploaded_at, settings,
  scans, spikes, out_of_range, in_air, soak, loops, upcast, bins, inversions, is_queued
  """

pub fn find(scientist: Scientist, edit tx: Tx, id: Uuid) -> Cast {
  error.found(tx.one<Cast>("select {cast_columns} from {scientist.casts()} where id = {id}"))
}

pub data Filter is http.Query { station: StationCode? = none }

// Fails with 404 if the lab has no such cruise.
pub fn on_cruise(
  scientist: Scientist,
  edit tx: Tx,
  cruise: CruiseCode,
  filter: Filter,
) -> sql.Where<Casts> {
  _ = cruises.settings_of(edit tx, scientist.cruises(), cruise)
  match filter.station {
    some(station) => "cruise = {cruise} and station = {station}"
    none => "cruise = {cruise}"
  }
}

fn list_casts(
  scientist: Scientist,
  edit tx: Tx,
  cruise: CruiseCode,
  filter: Filter,
  paging: Paging,
) -> Page<Cast> {
  chosen = on_cruise(scientist, edit tx, cruise, filter)
  rows: sql.Rows<Cast> = "select {cast_columns} from {scientist.casts().where(chosen)}"
  tx.page<Cast>(rows, "station, number, vessel", paging.page())
}

data CastWithProfile is Json { cast: Cast, profile: List<Level> }

fn show_cast(scientist: Scientist, edit tx: Tx, id: Uuid) -> CastWithProfile {
  cast = find(scientist, edit tx, id)
  bins = scientist.bins("id = {id}")
  CastWithProfile { cast, profile: tx.all<Level>("select * from {bins} order by top_dbar") }
}

// This is how a wrong upload is put right, since a ship can't replace one.
fn delete_cast(manager: Manager, edit tx: Tx, id: Uuid) {
  tx.must_change("delete from {manager.deletable_casts()} where id = {id}")
}
