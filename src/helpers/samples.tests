// Sample casts, and ways to build and read others.
import ../cast_csv
import ../readings
import ../scan { Fixed, RawScan, Scan }

pub const header: Str = "pressure_dbar,temperature_c,conductivity_s_m\n"

// A scan on deck, a spike in the first bin, lighter water in the third, and one scan in the fourth.
pub const sample_cast: Str = """
  pressure_dbar,temperature_c,conductivity_s_m
  -0.1,14,0
  0.2,10.1,3.5
  0.4,18,3.5
  0.5,10,3.5
  0.8,9.9,3.5
  1.2,10,3.51
  1.5,10,3.51
  1.8,10,3.51
  2.2,10,3.49
  2.5,10,3.49
  2.8,10,3.49
  3.2,10,3.52
  """

// Two bins of three good scans.
pub const plain_cast: Str = """
  pressure_dbar,temperature_c,conductivity_s_m
  0.2,10,3.5
  0.5,10,3.5
  0.8,10,3.5
  1.2,10,3.5
  1.5,10,3.5
  1.8,10,3.5
  """

// A scan every 0.1 dbar from 0. `rest` gives what follows the pressure in each, counting from 1.
pub fn fifty_scans(rest: fn(Int) -> Text, first_line: Str = header) -> Text {
  first_line + List.filled_by(50, at => "{at / 10}.{at % 10},{rest(at + 1)}\n").join("")
}

pub fn even_cast() -> Text { fifty_scans(_ => "10,3.5") }

// The same cast, with a column of notes.
pub fn noted_cast(note: fn(Int) -> Text) -> Text {
  fifty_scans(scan => "10,3.5,{note(scan)}", header.replace("\n", ",note\n"))
}

// The quotes make one cell of everything from the 6th scan's note to the 41st's.
pub fn stray_quotes_cast() -> Text {
  noted_cast(scan => match scan {
    6 => "\"pump on"
    41 => "off\""
    else => ""
  })
}

pub fn cast_of_rows(rows: [Text]) -> Text { header + rows.join("\n") }

// Scans of the same water, at these pressures.
pub fn rows_at(pressures: [Fixed]) -> List<Text> { pressures.map(pressure => "{pressure},10,3.5") }

pub fn cast_at(pressures: [Fixed]) -> Text { cast_of_rows(rows_at(pressures)) }

// Reads a cast as it would be read if it were stored today.
pub fn scans_in(csv: Str) -> List<RawScan> { cast_csv.read_stored(csv, readings.current_flags) }

pub fn as_raw(scan: Scan) -> RawScan {
  RawScan {
    pressure: scan.pressure,
    temperature: scan.temperature,
    conductivity: scan.conductivity,
  }
}
