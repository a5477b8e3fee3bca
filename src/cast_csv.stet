// Reads the CSV in which a cast is stored. It has to take all that any earlier build accepted, so a
// new reason to refuse an upload goes in src/upload_csv.stet.
import csv
import error
import ./readings { BadFlags, BadReading }
import ./scan { RawScan, Reading, max_scans }

pub const max_columns = 1_000

// Reads the scans in the order that they were measured, and ignores any other columns.
pub fn read_stored(text: Str, flags: BadFlags) -> List<RawScan> {
  parse(text, flags) catch csv.ParseError(malformed) { fail malformed.error() }
}

// csv.named_reader would refuse a repeated name, even among the columns that are ignored.
fn parse(text: Str, flags: BadFlags) -> List<RawScan> {
  var reader = csv.reader(text, ','), scans = List<RawScan>()
  reader.max_cells = max_columns
  if not reader.next() { fail no_scans() }
  width = reader.row.size
  pressure = find_column(reader.row, "pressure_dbar")
  temperature = find_column(reader.row, "temperature_c")
  conductivity = find_column(reader.row, "conductivity_s_m")

  while reader.next() {
    if reader.row.size != width {
      fail csv.ParseError { line: reader.line, kind: :wrong_cell_count }
    }

    if scans.size == max_scans {
      fail error.new(413, "A cast can have at most {max_scans} scans.", code: "too_many_scans")
    }

    scans.push(RawScan {
      pressure: read_cell(reader, pressure, flags),
      temperature: read_cell(reader, temperature, flags),
      conductivity: read_cell(reader, conductivity, flags),
    })
  }

  scans
}

pub fn no_scans() -> error.Error {
  error.bad_request("The cast has no scans with all three readings.", code: "no_scans")
}

data Column { name: Literal, at: Int }

fn find_column(header: [Text], name: Literal) -> Column {
  at = header.find_where(each => each == name)
    else fail error.bad_request("The cast has no column {name}.", code: "missing_column")
  if header.count(each => each == name) > 1 {
    fail error.bad_request("The cast has more than one column {name}.", code: "repeated_column")
  }

  Column { name, at }
}

// Returns none for a missing reading.
fn read_cell(reader: csv.Reader, column: Column, flags: BadFlags) -> Reading? {
  readings.parse(reader.row[column.at], flags) catch BadReading(_) {
    fail error.bad_request(
      "On line {reader.line}, {column.name} must be a number within ±1000000, empty, nan or NA.",
      code: "bad_reading",
    )
  }
}
