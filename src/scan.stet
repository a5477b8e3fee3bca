// A raw cast's scans, and the CSV in which ships send them.
import csv
import error
import ./readings { BadFlags, BadReading }

// Readings are exact, so a pressure on a bin's bound, or a jump of just the limit, always falls on
// the same side. The range is far wider than any sea's, so that a wild scan doesn't cost a ship its
// whole upload.
pub type Fixed = Decimal(6)
pub type Reading = Fixed where -1_000_000 <= it <= 1_000_000

// Pressure is in dbar, temperature in °C (ITS-90), and conductivity in S/m.
pub data Scan { pressure: Reading, temperature: Reading, conductivity: Reading }

// A scan as the ship sent it, with none for a reading that's missing.
pub data RawScan { pressure: Reading?, temperature: Reading?, conductivity: Reading? }

// More than two hours at 24 scans a second.
pub const max_scans = 200_000
const max_columns = 1_000

// Whether an instrument in the water could have measured this.
pub fn Scan.is_in_range(self) -> Bool {
  0 <= @pressure <= 10_000 and -2.5 <= @temperature <= 40 and 0 <= @conductivity <= 9
}

fn RawScan.has_missing_reading(self) -> Bool {
  @pressure is none or @temperature is none or @conductivity is none
}

// Whether it's complete, and its conductivity is out of range in S/m but wouldn't be in mS/cm.
fn RawScan.seems_in_ms_per_cm(self) -> Bool {
  not @has_missing_reading() and @conductivity is some(conductivity) and 9 < conductivity <= 90
}

// Returns the scan, unless a reading is missing or out of range. Only these are compared and
// averaged.
pub fn RawScan.if_in_range(self) -> Scan? {
  // No number ever stands in for a missing reading.
  claim every scan: Scan {
    (result == some(scan))
      == (scan.is_in_range()
        and @pressure == some(scan.pressure)
        and @temperature == some(scan.temperature)
        and @conductivity == some(scan.conductivity))
  }

  scan = Scan {
    pressure: try @pressure,
    temperature: try @temperature,
    conductivity: try @conductivity,
  }

  if scan.is_in_range() { scan } else { none }
}

// Reads a cast that isn't stored yet. A new reason to refuse one goes here, and not in `read_csv`.
pub fn read_upload(text: Str) -> List<RawScan> {
  if find_line_break(text) is some(line) {
    fail error.bad_request(
      "On line {line}, a quoted cell begins that runs over more than one line.",
      code: "line_break",
    )
  }

  scans = read_csv(text)
  complete = scans.count(scan => not scan.has_missing_reading())
  if complete == 0 { fail no_scans() }
  if 2 * scans.count(scan => scan.seems_in_ms_per_cm()) > complete {
    fail error.bad_request("Conductivity must be in S/m, and not mS/cm.", code: "wrong_units")
  }

  scans
}

// Returns the line on which a cell first runs on to the next. That's valid CSV, but two stray
// quotes would then swallow the scans between them.
fn find_line_break(text: Str) -> Int? {
  if not text.has('"') { return none }
  var reader = csv.line_reader(',')
  reader.max_cells = max_columns
  reader.max_row_bytes = Size.max_items()
  for line in text.trim_end().split('\n') {
    if reader.is_mid_row() { return reader.line }

    // `read_csv` reports what else is wrong.
    if reader.add_line(line.trim_suffix("\r")) is :invalid(_) { break }
  }

  none
}

// Reads the scans in the order that they were measured, and ignores any other columns. It's how a
// stored cast is read again, so it has to take all that any earlier build accepted.
pub fn read_csv(text: Str, flags: BadFlags = readings.current_flags) -> List<RawScan> {
  read_rows(text, flags) catch csv.ParseError(malformed) { fail malformed.error() }
}

// csv.named_reader would refuse a repeated name, even among the columns that are ignored.
fn read_rows(text: Str, flags: BadFlags) -> List<RawScan> {
  var reader = csv.reader(text, ','), scans = List<RawScan>()
  reader.max_cells = max_columns
  if not reader.next() { fail no_scans() }
  width = reader.row.size
  pressure = find_column(reader.row, "pressure_dbar")
  temperature = find_column(reader.row, "temperature_c")
  conductivity = find_column(reader.row, "conductivity_s_m")

  while reader.next() {
    if reader.row.size != width {
      fail csv.ParseError { line: reader.line, kind: :wrong_cell_count }
    }

    if scans.size == max_scans {
      fail error.new(413, "A cast can have at most {max_scans} scans.", code: "too_many_scans")
    }

    scans.push(RawScan {
      pressure: read_cell(reader, pressure, flags),
      temperature: read_cell(reader, temperature, flags),
      conductivity: read_cell(reader, conductivity, flags),
    })
  }

  scans
}

fn no_scans() -> error.Error {
  error.bad_request("The cast has no scans with all three readings.", code: "no_scans")
}

data Column { name: Literal, at: Int }

fn find_column(header: [Text], name: Literal) -> Column {
  at = header.find_where(each => each == name)
    else fail error.bad_request("The cast has no column {name}.", code: "missing_column")
  if header.count(each => each == name) > 1 {
    fail error.bad_request("The cast has more than one column {name}.", code: "repeated_column")
  }

  Column { name, at }
}

// Returns none for a missing reading.
fn read_cell(reader: csv.Reader, column: Column, flags: BadFlags) -> Reading? {
  readings.parse(reader.row[column.at], flags) catch BadReading(_) {
    fail error.bad_request(
      "On line {reader.line}, {column.name} must be a number within ±1000000, empty, nan or NA.",
      code: "bad_reading",
    )
  }
}
