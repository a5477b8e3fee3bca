// Ships upload raw casts, which are processed as they arrive.
import error
import json
import sql { Row }
import uuid { Uuid }
import server/db { Tx }
import server/http { Response, SignedIn }
import server/verbs { Verbs }
import ./access { Ship }
import ./casts { Cast, CastNumber, Destination, cast_columns }
import ./code { CruiseCode, StationCode }
import ./cruises
import ./profile
import ./upload_csv

const options = http.Options {
  caller_kinds: ["device"],
  max_body: 20 << 20,
  cpu: casts.cpu_limit,
  time_limit: 10m,  // A ship's link may be slow.
}

pub fn add_routes(edit router: http.Router<Text>) {
  router.with(options, group => {
    group.change("PUT /cruises/:cruise/stations/:station/casts/:number", upload)
  })
}

// A ship that missed the reply can send the same cast again, but can never replace one.
fn upload(
  caller: SignedIn<Text>,
  edit tx: Tx,
  cruise: CruiseCode,
  station: StationCode,
  number: CastNumber,
  request: http.Request,
  body: http.Body,
) -> Response {
  ship = access.admit_ship(caller, edit tx)
  settings = cruises.settings_of(edit tx, ship.cruises(), cruise)
  to = Destination { cruise, station, number }
  is_part = is_partial(request, body)
  raw_csv = body.bytes.utf8() else fail if is_part { partial_upload() } else { not_utf8() }

  earlier = look_up(ship, edit tx, to, raw_csv, is_part)
  if is_part and earlier.original is none { fail partial_upload() }
  if earlier.is_taken { fail taken() }
  if earlier.original is some(cast) { return http.json(200, json.encode(cast)) }

  made = profile.process(upload_csv.read_new(raw_csv), settings)
  http.json(201, json.encode(casts.add(ship, edit tx, to, raw_csv, settings, made)))
}

fn partial_upload() -> error.Error {
  error.bad_request("Send the whole cast in one request.", code: "partial_upload")
}

fn not_utf8() -> error.Error { error.bad_request("The cast isn't UTF-8 text.") }

fn taken() -> error.Error {
  error.conflict("A different cast has that number.", code: "taken")
}

// Some clients send a Content-Range for a whole file.
fn is_partial(request: http.Request, body: http.Body) -> Bool {
  range = request.header("content-range") catch error.Error { status: 400, .. } {
    return true  // It was sent twice, or isn't text.
  }

  size = body.bytes.size
  range is some(given) and not given.equals_no_case_ascii("bytes 0-{size - 1}/{size}")
}

// ## Telling a retry from a new cast

// `original` is a cast with the upload's bytes that is or was at its destination. That `is_taken`
// if a cast with other bytes is there now.
data Earlier { original: Cast?, is_taken: Bool }

fn look_up(ship: Ship, edit tx: Tx, to: Destination, raw_csv: Str, is_part: Bool) -> Earlier {
  // Most uploads are whole and go to a free place, so their scans aren't sent to be compared.
  is_usual = not is_part and tx.one<Uuid>("select id from {casts.sent_to(ship, to)}") is none
  occupant = if is_usual { none } else { compare_occupant(ship, edit tx, to, raw_csv) }
  if occupant is some(there) and there.has_same_bytes {
    return Earlier { original: there.cast, is_taken: false }
  }

  // A whole upload to a place that's taken is refused whatever was there before.
  is_taken = occupant is not none
  if is_taken and not is_part { return Earlier { original: none, is_taken } }
  Earlier { original: find_corrected(ship, edit tx, to, raw_csv), is_taken }
}

data Occupant is Row { cast: Cast, has_same_bytes: Bool }

fn compare_occupant(ship: Ship, edit tx: Tx, to: Destination, raw_csv: Str) -> Occupant? {
  tx.one<Occupant>(
    "select {cast_columns}, raw_csv = {raw_csv} as has_same_bytes from {casts.sent_to(ship, to)}"
  )
}

// Returns the oldest cast with these bytes that was at the destination until it was corrected.
fn find_corrected(ship: Ship, edit tx: Tx, to: Destination, raw_csv: Str) -> Cast? {
  on_cruise = ship.own_casts().where("cruise = {to.cruise}")
  ids = tx.all<Uuid>("""
    select cast_id from {access.former_places_of(on_cruise)}
    where station = {to.station} and number = {to.number}
    """)

  // Most uploads stop here, without sending their scans to be compared.
  if ids.is_empty() { return none }
  tx.one<Cast>("""
    select {cast_columns} from {on_cruise} where id = any({ids}) and raw_csv = {raw_csv}
    order by uploaded_at, id limit 1
    """)
}
