// What a ship or a scientist does with the cruise jan and its casts.
import json
import server/scenarios { Reply, TestClient, becomes_true }
import ../casts { Cast }
import ./replies { column }
import ./samples { sample_cast }

pub fn upload_cast(ship: TestClient, station: Str, number: Int, csv: Str = sample_cast) -> Reply {
  ship.put("/cruises/jan/stations/{station}/casts/{number}", csv, :text)
}

// Uploads a cast that has to be new and accepted, and returns its path.
pub fn add_cast(ship: TestClient, station: Str, number: Int, csv: Str = sample_cast) -> Text {
  reply = upload_cast(ship, station, number, csv)
  expect reply.status() == 201
  "/casts/{reply.text_at("id")}"
}

pub fn change_settings(scientist: TestClient, settings: Str) {
  expect scientist.patch("/cruises/jan/settings", settings).status() == 200
}

pub fn listed_casts(scientist: TestClient, query: Str = "") -> List<Cast> {
  json.decode<List<Cast>>(scientist.get("/cruises/jan/casts{query}").json_at("items"))
}

pub fn check_nothing() {}

// Runs `check` each time that it looks, which includes once when no cast is queued any more.
pub fn wait_for_reprocessing(scientist: TestClient, check: fn() = check_nothing) {
  expect becomes_true(5m, () => {
    is_done = listed_casts(scientist).all(cast => not cast.is_queued)
    check()
    is_done
  })
}

pub fn reprocess_with(scientist: TestClient, settings: Str) {
  change_settings(scientist, settings)
  expect scientist.post("/cruises/jan/reprocess", "").status() == 202
  wait_for_reprocessing(scientist)
}

// The first letter of each scan's verdict, but ^ for a spike and x if it's out of range.
pub fn verdicts(scientist: TestClient, cast: Str) -> Text {
  marks = column(scientist.get("{cast}/scans.csv").body, "verdict").map(name => match name[..] {
    "in_air" => "i"
    "soak" => "s"
    "good" => "g"
    "loop" => "l"
    "upcast" => "u"
    "spike" => "^"
    "out_of_range" => "x"
    else => panic("that's no verdict")
  })

  marks.join("")
}
