// A sample cast that has the deck, a soak, the descent and the way back, and its downcast.
import server/scenarios { TestClient }
import ./callers { lab_at_sea }
import ./replies { bins }
import ./requests { change_settings, verdicts }
import ./samples { cast_of_rows, rows_at }

// Its 21 scans begin with three on deck.
pub fn whole_rows() -> List<Text> {
  soak = rows_at([2, 4, 5.5, 3, 1.2])
  descent = rows_at([1.2, 1.6, 2.5, 3.5, 3.2, 3.4, 3.5, 4.5, 6.5, 6.2, 6.5])
  List.filled(3, Text("0.1,10,0")) + soak + descent + rows_at([4, 2])
}

pub fn whole_cast() -> Text { cast_of_rows(whole_rows()) }

// Returns a manager and a ship, whose cruise picks the downcast and emits a bin of one scan.
pub fn lab_picking_downcasts(name: Str) -> (TestClient, TestClient) {
  (manager, ship) = lab_at_sea(name)
  change_settings(manager, `{"min_scans":1,"downcast":{"enabled":true}}`)
  (manager, ship)
}

// Checks the whole cast as it is with no trim, in the lab above.
pub fn check_usual_downcast(scientist: TestClient, cast: Str) {
  expect verdicts(scientist, cast) == "iiisssssggggllggglguu"
  shown = scientist.get(cast)
  expect shown.json_at("cast.counts")
    == `{"scans":21,"spikes":0,"out_of_range":0,"in_air":3,"soak":5,"loops":3,"upcast":2,`
      + `"bins":5,"inversions":0}`
  expect bins(shown) == [(1, 2, 1.4), (2, 1, 2.5), (3, 2, 3.5), (4, 1, 4.5), (6, 2, 6.5)]
}
