// Ships upload raw casts, which are processed as they arrive.
import error
import json { AsText }
import sql
import uuid { Uuid }
import server/db { Tx }
import server/http { Response, SignedIn }
import server/row
import server/verbs { Verbs }
import ./access { Ship }
import ./casts { Cast, CastNumber, cast_columns }
import ./code { CruiseCode, StationCode }
import ./cruises
import ./profile
import ./scan { BadFlags }

// A ship's link may be slow, and the largest cast takes a while to process.
const options = http.Options {
  caller_kinds: ["device"],
  max_body: 20 << 20,
  cpu: 10s,
  time_limit: 10m,
}

pub fn add_routes(edit router: http.Router<Text>) {
  router.with(options, group => {
    group.change("PUT /cruises/:cruise/stations/:station/casts/:number", upload)
  })
}

// A ship that missed the reply can send the same cast again, but can never replace one.
fn upload(
  caller: SignedIn<Text>,
  edit tx: Tx,
  cruise: CruiseCode,
  station: StationCode,
  number: CastNumber,
  request: http.Request,
  body: http.Body,
) -> Response {
  ship = access.admit_ship(caller, edit tx)
  settings = cruises.settings_of(edit tx, ship.cruises(), cruise)
  if is_partial(request, body) and not is_stored(ship, edit tx, cruise, station, number, body) {
    fail error.bad_request("Send the whole cast in one request.", code: "partial_upload")
  }

  raw_csv = body.bytes.utf8() else fail error.bad_request("The cast isn't UTF-8 text.")
  in_place = own_cast_at(ship, cruise, station, number)
  if tx.one<Cast>("select {cast_columns} from {in_place}") is some(earlier) {
    is_repeat = row.required(tx.one<Bool>("select raw_csv = {raw_csv} from {in_place}"))
    if not is_repeat {
      fail error.conflict("A different cast has that number.", code: "taken")
    }

    return http.json(200, json.encode(earlier))
  }

  if find_corrected(ship, edit tx, cruise, station, number, raw_csv) is some(earlier) {
    return http.json(200, json.encode(earlier))
  }

  made = profile.process(scan.read_upload(raw_csv), settings)
  counts = made.counts
  cast = row.required(tx.execute_one<Cast>("""
    insert into {ship.own_casts()} (
      cruise, station, number, vessel, raw_csv, bad_flags, settings,
      scans, spikes, out_of_range, in_air, soak, loops, upcast, bins, inversions)
    values (
      {cruise}, {station}, {number}, {ship.vessel}, {raw_csv}, {BadFlags.range}, {AsText(settings)},
      {counts.scans}, {counts.spikes}, {counts.out_of_range}, {counts.in_air}, {counts.soak},
      {counts.loops}, {counts.upcast}, {counts.bins}, {counts.inversions})
    returning {cast_columns}
    """))
  _ = tx.insert_all(access.bins_of(ship.own_casts()).under_parent(cast.id), made.levels)
  http.json(201, json.encode(cast))
}

// Some clients send a Content-Range for a whole file.
fn is_partial(request: http.Request, body: http.Body) -> Bool {
  range = request.header("content-range") catch error.Error { status: 400, .. } {
    return true  // It was sent twice, or isn't text.
  }

  size = body.bytes.size
  range is some(given) and not given.equals_no_case_ascii("bytes 0-{size - 1}/{size}")
}

fn own_cast_at(
  ship: Ship,
  cruise: CruiseCode,
  station: StationCode,
  number: CastNumber,
) -> sql.Writable<access.Casts> {
  ship.own_casts().where("cruise = {cruise} and station = {station} and number = {number}")
}

// Whether a cast with these bytes has this station and number, or has had them.
fn is_stored(
  ship: Ship,
  edit tx: Tx,
  cruise: CruiseCode,
  station: StationCode,
  number: CastNumber,
  body: http.Body,
) -> Bool {
  raw_csv = body.bytes.utf8() else return false
  in_place = own_cast_at(ship, cruise, station, number)
  tx.one<Uuid>("select id from {in_place} where raw_csv = {raw_csv}") is not none
    or find_corrected(ship, edit tx, cruise, station, number, raw_csv) is not none
}

// Returns the cast with these bytes that had this station and number until it was corrected.
fn find_corrected(
  ship: Ship,
  edit tx: Tx,
  cruise: CruiseCode,
  station: StationCode,
  number: CastNumber,
  raw_csv: Str,
) -> Cast? {
  on_cruise = ship.own_casts().where("cruise = {cruise}")
  ids = tx.all<Uuid>("""
    select cast_id from {access.former_places_of(on_cruise)}
    where station = {station} and number = {number}
    """)

  // Most uploads stop here, without sending their scans to be compared.
  if ids.is_empty() { return none }
  tx.one<Cast>("""
    select {cast_columns} from {on_cruise} where id = any({ids}) and raw_csv = {raw_csv}
    order by uploaded_at, id limit 1
    """)
}
