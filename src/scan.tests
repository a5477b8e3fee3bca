import random
import ./helpers/samples { as_raw, header }

test "columns are found by name, and others are ignored" {
  text =
    "conductivity_s_m,oxygen,pressure_dbar,temperature_c\r\n3.5,x, 1.25,-1.5\r\n5e-05,,-0.2,99\r\n"
  expect read_csv(text) == [
    RawScan { pressure: 1.25, temperature: -1.5, conductivity: 3.5 },
    RawScan { pressure: -0.2, temperature: 99, conductivity: 0.00005 },
  ]
}

test "other columns are ignored even if they share a name" {
  text = "pressure_dbar,flag,temperature_c,flag,conductivity_s_m,flag\n1.25,0,10,0,3.5,0\n"
  expect read_csv(text) == [RawScan { pressure: 1.25, temperature: 10, conductivity: 3.5 }]
}

test "a cast with a row that can't be read is refused" {
  row = each("1,2", "1,2,3,4", "1,inf,3", "1,-nan,3", "1,N/A,3", ",abc,3", "1000001,2,3", "1,\"2,3")
  expect read_csv("{header}1,2,3\n{row}\n") fails error.Error { status: 400, .. }
}

test "a row with no readings at all is still a scan" {
  expect read_csv("{header},,\n1,2,3\n")[0]
    == RawScan { pressure: none, temperature: none, conductivity: none }
}

test "a cast needs its three columns and a scan" {
  text = each("", header, "pressure_dbar,temperature_c\n1,2\n", "1,2,3\n4,5,6\n")
  expect read_upload(text) fails error.Error { status: 400, .. }
}

test "any scans read back as they were written" (first: Scan, rest: List<Scan>) {
  scans = [first] + rest
  rows = scans.map(scan => "{scan.pressure},{scan.temperature},{scan.conductivity}\n")
  expect read_csv(header + rows.join("")) == scans.map(as_raw)
}

// There are few names, so that they often repeat. Some are nearly those of the readings.
const other_names: [Str] = ["flag", "", "Pressure_dbar", "temperature_c2", "a,\"b\""]
type OtherName = Int where 0 <= it < other_names.size

test "no other columns change what's read, wherever they are and whatever they hold" (
  scan: Scan,
  others: List<(OtherName, Text)>,
  seed: u64,
) {
  var columns: List<(Text, Text)> = [
    ("pressure_dbar", "{scan.pressure}"),
    ("temperature_c", "{scan.temperature}"),
    ("conductivity_s_m", "{scan.conductivity}"),
  ]

  for (name, cell) in others { columns.push((other_names[name], cell)) }
  var rng = random.new(seed), sheet = csv.Writer.for_programs(',')
  rng.shuffle(edit columns)
  sheet.write_row(columns.map(column => column.0))
  sheet.write_row(columns.map(column => column.1))
  expect read_csv(sheet.take_text()) == [as_raw(scan)]
}

// What a ship might put in a note without escaping it.
const scribbles: [Str] = [
  "", "", "\"", "\"\"", "\"on", "off\"", "\"a,b\"", "\"\r\"", "\n", "\r", ",",
]

test "an upload that's accepted has one scan for each line that isn't empty" (seed: u64) {
  var rng = random.new(seed)
  for _ in 0..50 {
    var text = ""
    for at in 0..2 + rng.below(4) {
      readings = if at == 0 { header.trim() } else { "1,10,3.5" }
      text.add("{readings},{scribbles[rng.below(scribbles.size)]}{["\n", "\r\n"][rng.below(2)]}")
    }

    scans = read_upload(text) catch error.Error { status: 400, .. } { continue }
    expect scans.size == text.lines().count(line => not line.is_empty()) - 1
  }
}

test "a line break in any cell is refused with its line, and no other quoted cell is" (seed: u64) {
  var rng = random.new(seed), text = ["", "\u{feff}"][rng.below(2)] + "", first_break: Int? = none
  (rows, line_end) = (2 + rng.below(4), ["\n", "\r\n"][rng.below(2)])
  for row in 0..rows {
    text.add(line_end.repeat(rng.below(2)))
    cells = if row == 0 { "a,{header.trim()},b" } else { `""late"",1,10,3.5,` }
    for at, cell in cells.split(',').list() {
      is_broken = rng.below(20) == 0
      if is_broken and first_break is none { first_break = text.count("\n") + 1 }
      text.add("{if at > 0 { "," } else { "" }}\"{cell}{if is_broken { line_end } else { "" }}\"")
    }

    text.add(line_end)
  }

  expect scans_or_refusal(text) == match first_break {
    some(line) => "line_break: On line {line}"
    none => "{rows - 1} scans"
  }
}

test "a quote that's left open is a line break, however the cell ends and however long it is" {
  note = each("on", "x".repeat(2 << 20))
  next = each("", "\"off", "off\",extra")
  expect scans_or_refusal("{header.trim()},note\n1,10,3.5,\"{note}\n2,10,3.5,{next}\n")
    == "line_break: On line 2"
}

test "a line break is found in the last of the most columns that a cast can have" {
  others = ",".repeat(max_columns - 3)
  text = "{header.trim()}{others}\n1,10,3.5{others}\"on\n2,10,3.5{others}off\"\n"
  expect read_csv(text).size == 1 and scans_or_refusal(text) == "line_break: On line 2"
}

// A refusal is its code, and its message up to the first comma.
fn scans_or_refusal(text: Str) -> Text {
  scans = read_upload(text) catch e { return "{e.client_code()}: {e.public_message().cut(',').0}" }
  "{scans.size} scans"
}

test "a cast with two columns for one reading is refused, since either could be meant" {
  repeated = each("pressure_dbar", "temperature_c", "conductivity_s_m")
  expect read_csv("{repeated},{header}1,2,3,4\n") fails error.Error { status: 400, .. }
}

// In S/m, and salty enough to be out of range once it's in mS/cm.
type Salty = Reading where 0.9 < it <= 9

// The other scans are on deck, wild or incomplete, and their conductivity is the same in both
// casts.
test "a cast that's mostly seawater is accepted in S/m, and refused in mS/cm" (
  first: Salty,
  rest: List<Salty>,
  seed: u64,
) {
  var rng = random.new(seed), others = List<Text>()
  water = [first] + rest
  whole_others = max(water.size - 1 + rng.below(4) - rng.below(4), 0)
  for _ in 0..whole_others {
    others.push("-1,99,{["0", "-35", "9.0000004", "90.000001", "9999"][rng.below(5)]}")
  }

  for _ in 0..rng.below(20) {
    others.push([",10,35", "1,nan,35", "1,10,", "1,-9.99000024e-29,35", ",10,3.5"][rng.below(5)])
  }

  for scale in [1, 10] {
    var rows = others + water.map(conductivity => "1,10,{Fixed(conductivity) * scale}")
    rng.shuffle(edit rows)
    outcome = scans_or_refusal(header + rows.join("\n"))
    expect if scale == 10 and water.size > whole_others {
      outcome.starts_with("wrong_units")
    } else {
      outcome == "{rows.size} scans"
    }
  }
}

fn in_range(pressure: Reading, temperature: Reading, conductivity: Reading) -> Bool {
  Scan { pressure, temperature, conductivity }.is_in_range()
}

test in_range {
  0, -2.5, 0           => true
  10_000, 40, 9        => true
  -0.000001, 10, 3     => false
  10_000.000001, 10, 3 => false
  5, -2.500001, 3      => false
  5, 40.000001, 3      => false
  5, 10, -0.000001     => false
  5, 10, 9.000001      => false
}
