// Helpers for scenes about a cast that has the deck, a soak, the descent and the way back.
import json
import server/scenarios { Reply, TestClient, becomes_true }
import ./profile { Counts, Level }
import ./scan { Fixed }
import ./scenes { column, header, lab_at_sea, upload_cast }

pub fn rows_at(pressures: [Fixed]) -> List<Text> { pressures.map(pressure => "{pressure},10,3.5") }

// Its 21 scans begin with three on deck.
pub fn whole_rows() -> List<Text> {
  soak = rows_at([2, 4, 5.5, 3, 1.2])
  descent = rows_at([1.2, 1.6, 2.5, 3.5, 3.2, 3.4, 3.5, 4.5, 6.5, 6.2, 6.5])
  List.filled(3, Text("0.1,10,0")) + soak + descent + rows_at([4, 2])
}

pub fn send(ship: TestClient, station: Str, rows: [Text]) -> Reply {
  upload_cast(ship, station, 1, header + rows.join("\n"))
}

// Returns the new cast's path.
pub fn upload(ship: TestClient, station: Str, rows: [Text]) -> Text {
  reply = send(ship, station, rows)
  expect reply.status() == 201
  "/casts/{reply.text_at("id")}"
}

// Returns a manager and a ship, whose cruise picks the downcast and emits a bin of one scan.
pub fn lab_picking_downcasts(name: Str) -> (TestClient, TestClient) {
  (manager, ship) = lab_at_sea(name)
  change(manager, `{"min_scans":1,"downcast":{"enabled":true}}`)
  (manager, ship)
}

pub fn change(scientist: TestClient, settings: Str) {
  expect scientist.patch("/cruises/jan/settings", settings).status() == 200
}

pub fn reprocess_with(scientist: TestClient, settings: Str) {
  change(scientist, settings)
  expect scientist.post("/cruises/jan/reprocess", "").status() == 202
  expect becomes_true(
    5m,
    () => not scientist.get("/cruises/jan/casts").contains(`"is_queued":true`),
  )
}

// The first letter of each scan's verdict, but ^ for a spike and x if it's out of range.
pub fn verdicts(scientist: TestClient, cast: Str) -> Text {
  marks = column(scientist.get("{cast}/scans.csv").body, "verdict").map(name => match name[..] {
    "in_air" => "i"
    "soak" => "s"
    "good" => "g"
    "loop" => "l"
    "upcast" => "u"
    "spike" => "^"
    "out_of_range" => "x"
    else => panic("that's no verdict")
  })

  marks.join("")
}

pub fn counts(shown: Reply) -> Counts { json.decode<Counts>(shown.json_at("cast.counts")) }

// Each bin's top, its good scans and their mean pressure.
pub fn bins(shown: Reply) -> List<(Fixed, Int, Fixed)> {
  json.decode<List<Level>>(shown.json_at("profile"))
    .map(level => (level.top_dbar, level.good_scans, Fixed(level.pressure_dbar)))
}

// Checks the whole cast as it is with no trim, in the lab above.
pub fn check_usual_downcast(scientist: TestClient, cast: Str) {
  expect verdicts(scientist, cast) == "iiisssssggggllggglguu"
  shown = scientist.get(cast)
  expect shown.json_at("cast.counts")
    == `{"scans":21,"spikes":0,"out_of_range":0,"in_air":3,"soak":5,"loops":3,"upcast":2,`
      + `"bins":5,"inversions":0}`
  expect bins(shown) == [(1, 2, 1.4), (2, 1, 2.5), (3, 2, 3.5), (4, 1, 4.5), (6, 2, 6.5)]
}
