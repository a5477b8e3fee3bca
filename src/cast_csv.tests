import random
import ./scan { Scan }
import ./helpers/samples { as_raw, header, scans_in }

test "columns are found by name, and others are ignored" {
  text =
    "conductivity_s_m,oxygen,pressure_dbar,temperature_c\r\n3.5,x, 1.25,-1.5\r\n5e-05,,-0.2,99\r\n"
  expect scans_in(text) == [
    RawScan { pressure: 1.25, temperature: -1.5, conductivity: 3.5 },
    RawScan { pressure: -0.2, temperature: 99, conductivity: 0.00005 },
  ]
}

test "other columns are ignored even if they share a name" {
  text = "pressure_dbar,flag,temperature_c,flag,conductivity_s_m,flag\n1.25,0,10,0,3.5,0\n"
  expect scans_in(text) == [RawScan { pressure: 1.25, temperature: 10, conductivity: 3.5 }]
}

test "a cast with a row that can't be read is refused" {
  row = each("1,2", "1,2,3,4", "1,inf,3", "1,-nan,3", "1,N/A,3", ",abc,3", "1000001,2,3", "1,\"2,3")
  expect scans_in("{header}1,2,3\n{row}\n") fails error.Error { status: 400, .. }
}

test "a row with no readings at all is still a scan" {
  expect scans_in("{header},,\n1,2,3\n")[0]
    == RawScan { pressure: none, temperature: none, conductivity: none }
}

test "any scans read back as they were written" (first: Scan, rest: List<Scan>) {
  scans = [first] + rest
  rows = scans.map(scan => "{scan.pressure},{scan.temperature},{scan.conductivity}\n")
  expect scans_in(header + rows.join("")) == scans.map(as_raw)
}

// There are few names, so that they often repeat. Some are nearly those of the readings.
const other_names: [Str] = ["flag", "", "Pressure_dbar", "temperature_c2", "a,\"b\""]
type OtherName = Int where 0 <= it < other_names.size

test "no other columns change what's read, wherever they are and whatever they hold" (
  scan: Scan,
  others: List<(OtherName, Text)>,
  seed: u64,
) {
  var columns: List<(Text, Text)> = [
    ("pressure_dbar", "{scan.pressure}"),
    ("temperature_c", "{scan.temperature}"),
    ("conductivity_s_m", "{scan.conductivity}"),
  ]

  for (name, cell) in others { columns.push((other_names[name], cell)) }
  var rng = random.new(seed), sheet = csv.Writer.for_programs(',')
  rng.shuffle(edit columns)
  sheet.write_row(columns.map(column => column.0))
  sheet.write_row(columns.map(column => column.1))
  expect scans_in(sheet.take_text()) == [as_raw(scan)]
}

test "a cast with two columns for one reading is refused, since either could be meant" {
  repeated = each("pressure_dbar", "temperature_c", "conductivity_s_m")
  expect scans_in("{repeated},{header}1,2,3,4\n") fails error.Error { status: 400, .. }
}
