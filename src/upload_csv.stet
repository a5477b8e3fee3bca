// The reasons to refuse a new cast that don't apply to one that's already stored.
import csv
import error
import ./cast_csv
import ./readings
import ./scan { RawScan }

// Returns the scans just as they'll be read once the cast is stored.
pub fn read_new(text: Str) -> List<RawScan> {
  if find_line_break(text) is some(line) {
    fail error.bad_request(
      "On line {line}, a quoted cell begins that runs over more than one line.",
      code: "line_break",
    )
  }

  scans = cast_csv.read_stored(text, readings.current_flags)
  complete = scans.count(is_complete)
  if complete == 0 { fail cast_csv.no_scans() }
  if 2 * scans.count(seems_in_ms_per_cm) > complete {
    fail error.bad_request("Conductivity must be in S/m, and not mS/cm.", code: "wrong_units")
  }

  scans
}

// Returns the line on which a cell first runs on to the next. That's valid CSV, but two stray
// quotes would then swallow the scans between them.
fn find_line_break(text: Str) -> Int? {
  if not text.has('"') { return none }
  var reader = csv.line_reader(',')
  reader.max_cells = cast_csv.max_columns

  // `read_stored` takes a row of any length. With the default of 1 MiB here, a longer one would end
  // this search, and hide a line break in or after it.
  reader.max_row_bytes = Size.max_items()
  for line in text.trim_end().split('\n') {
    if reader.is_mid_row() { return reader.line }

    // `read_stored` reports what else is wrong.
    if reader.add_line(line.trim_suffix("\r")) is :invalid(_) { break }
  }

  none
}

fn is_complete(scan: RawScan) -> Bool {
  scan.pressure is not none and scan.temperature is not none and scan.conductivity is not none
}

// Whether it's complete, and its conductivity is out of range in S/m but wouldn't be in mS/cm.
fn seems_in_ms_per_cm(scan: RawScan) -> Bool {
  is_complete(scan) and scan.conductivity is some(conductivity) and 9 < conductivity <= 90
}
