// A raw cast's scans, and the CSV in which ships send them.
import csv
import error

// Readings are exact, so a pressure on a bin's bound, or a jump of just the limit, always falls on
// the same side. The range is far wider than any sea's, so that a wild scan doesn't cost a ship its
// whole upload.
pub type Fixed = Decimal(6)
pub type Reading = Fixed where -1_000_000 <= it <= 1_000_000

// Pressure is in dbar, temperature in °C (ITS-90), and conductivity in S/m.
pub data Scan { pressure: Reading, temperature: Reading, conductivity: Reading }

// More than two hours at 24 scans a second.
pub const max_scans = 200_000
const max_columns = 1_000

// Whether an instrument in the water could have measured this.
pub fn Scan.is_in_range(self) -> Bool {
  0 <= @pressure <= 10_000 and -2.5 <= @temperature <= 40 and 0 <= @conductivity <= 9
}

// Reads the scans in the order that they were measured, and ignores any other columns.
pub fn read_csv(text: Str) -> List<Scan> {
  read_rows(text) catch csv.ParseError(malformed) { fail malformed.error() }
}

fn read_rows(text: Str) -> List<Scan> {
  var reader = csv.named_reader(text, ',', max_cells: max_columns), scans = List<Scan>()
  while reader.next() {
    if scans.size == max_scans {
      fail error.new(413, "A cast can have at most {max_scans} scans.", code: "too_many_scans")
    }

    scans.push(Scan {
      pressure: read_cell(reader, "pressure_dbar"),
      temperature: read_cell(reader, "temperature_c"),
      conductivity: read_cell(reader, "conductivity_s_m"),
    })
  }

  if scans.is_empty() {
    fail error.bad_request("The cast has no scans.", code: "no_scans")
  }

  scans
}

// csv.decode would refuse an exponent, and scripts print a conductivity in air as 5e-05.
fn read_cell(reader: csv.Reader, column: Literal) -> Reading {
  cell = reader.get(column)
    else fail error.bad_request("The cast has no column {column}.", code: "missing_column")
  if Fixed.read(cell.trim()) is some(number) and Reading.of(number) is some(reading) {
    return reading
  }

  fail error.bad_request(
    "On line {reader.line}, {column} must be a number within ±1000000, with at most 6 places.",
    code: "bad_reading",
  )
}
