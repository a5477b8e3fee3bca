import random
import ./raw_scans { as_raw }

const header: Str = "pressure_dbar,temperature_c,conductivity_s_m\n"

test "columns are found by name, and others are ignored" {
  text =
    "conductivity_s_m,oxygen,pressure_dbar,temperature_c\r\n3.5,x, 1.25,-1.5\r\n5e-05,,-0.2,99\r\n"
  expect read_csv(text) == [
    RawScan { pressure: 1.25, temperature: -1.5, conductivity: 3.5 },
    RawScan { pressure: -0.2, temperature: 99, conductivity: 0.00005 },
  ]
}

test "other columns are ignored even if they share a name" {
  text = "pressure_dbar,flag,temperature_c,flag,conductivity_s_m,flag\n1.25,0,10,0,3.5,0\n"
  expect read_csv(text) == [RawScan { pressure: 1.25, temperature: 10, conductivity: 3.5 }]
}

test "a cast with a row that can't be read exactly is refused" {
  row = each(
    "1,2",
    "1,2,3,4",
    "1,inf,3",
    "1,-nan,3",
    "1,N/A,3",
    ",abc,3",
    "1.0000001,2,3",
    "1000001,2,3",
    "1,\"2,3",
  )
  expect read_csv("{header}1,2,3\n{row}\n") fails error.Error { status: 400, .. }
}

test "a row with no readings at all is still a scan" {
  expect read_csv("{header},,\n1,2,3\n")[0]
    == RawScan { pressure: none, temperature: none, conductivity: none }
}

test "a cast needs its three columns and a scan" {
  text = each("", header, "pressure_dbar,temperature_c\n1,2\n", "1,2,3\n4,5,6\n")
  expect read_csv(text) fails error.Error { status: 400, .. }
}

test "any scans read back as they were written" (first: Scan, rest: List<Scan>) {
  scans = [first] + rest
  rows = scans.map(scan => "{scan.pressure},{scan.temperature},{scan.conductivity}\n")
  expect read_csv(header + rows.join("")) == scans.map(as_raw)
}

// There are few names, so that they often repeat. Some are nearly those of the readings.
const other_names: [Str] = ["flag", "", "Pressure_dbar", "temperature_c2", "a,\"b\""]
type OtherName = Int where 0 <= it < other_names.size

test "no other columns change what's read, wherever they are and whatever they hold" (
  scan: Scan,
  others: List<(OtherName, Text)>,
  seed: u64,
) {
  var columns: List<(Text, Text)> = [
    ("pressure_dbar", "{scan.pressure}"),
    ("temperature_c", "{scan.temperature}"),
    ("conductivity_s_m", "{scan.conductivity}"),
  ]

  for (name, cell) in others { columns.push((other_names[name], cell)) }
  var rng = random.new(seed), sheet = csv.Writer.for_programs(',')
  rng.shuffle(edit columns)
  sheet.write_row(columns.map(column => column.0))
  sheet.write_row(columns.map(column => column.1))
  expect read_csv(sheet.take_text()) == [as_raw(scan)]
}

test "a cast with two columns for one reading is refused, since either could be meant" {
  repeated = each("pressure_dbar", "temperature_c", "conductivity_s_m")
  expect read_csv("{repeated},{header}1,2,3,4\n") fails error.Error { status: 400, .. }
}

fn in_range(pressure: Reading, temperature: Reading, conductivity: Reading) -> Bool {
  Scan { pressure, temperature, conductivity }.is_in_range()
}

test in_range {
  0, -2.5, 0           => true
  10_000, 40, 9        => true
  -0.000001, 10, 3     => false
  10_000.000001, 10, 3 => false
  5, -2.500001, 3      => false
  5, 40.000001, 3      => false
  5, 10, -0.000001     => false
  5, 10, 9.000001      => false
}
