import random
import ./scan { Fixed, Reading }
import ./helpers/samples { header, scans_in }

test "a cast needs its three columns and a scan" {
  text = each("", header, "pressure_dbar,temperature_c\n1,2\n", "1,2,3\n4,5,6\n")
  expect read_new(text) fails error.Error { status: 400, .. }
}

// What a ship might put in a note without escaping it.
const scribbles: [Str] = [
  "", "", "\"", "\"\"", "\"on", "off\"", "\"a,b\"", "\"\r\"", "\n", "\r", ",",
]

test "an upload that's accepted has one scan for each line that isn't empty" (seed: u64) {
  var rng = random.new(seed)
  for _ in 0..50 {
    var text = ""
    for at in 0..2 + rng.below(4) {
      readings = if at == 0 { header.trim() } else { "1,10,3.5" }
      text.add("{readings},{scribbles[rng.below(scribbles.size)]}{["\n", "\r\n"][rng.below(2)]}")
    }

    scans = read_new(text) catch error.Error { status: 400, .. } { continue }
    expect scans.size == text.lines().count(line => not line.is_empty()) - 1
  }
}

test "a line break in any cell is refused with its line, and no other quoted cell is" (seed: u64) {
  var rng = random.new(seed), text = ["", "\u{feff}"][rng.below(2)] + "", first_break: Int? = none
  (rows, line_end) = (2 + rng.below(4), ["\n", "\r\n"][rng.below(2)])
  for row in 0..rows {
    text.add(line_end.repeat(rng.below(2)))
    cells = if row == 0 { "a,{header.trim()},b" } else { `""late"",1,10,3.5,` }
    for at, cell in cells.split(',').list() {
      is_broken = rng.below(20) == 0
      if is_broken and first_break is none { first_break = text.count("\n") + 1 }
      text.add("{if at > 0 { "," } else { "" }}\"{cell}{if is_broken { line_end } else { "" }}\"")
    }

    text.add(line_end)
  }

  expect scans_or_refusal(text) == match first_break {
    some(line) => "line_break: On line {line}"
    none => "{rows - 1} scans"
  }
}

test "a quote that's left open is a line break, however the cell ends and however long it is" {
  note = each("on", "x".repeat(2 << 20))
  next = each("", "\"off", "off\",extra")
  expect scans_or_refusal("{header.trim()},note\n1,10,3.5,\"{note}\n2,10,3.5,{next}\n")
    == "line_break: On line 2"
}

test "a line break is found in the last of the most columns that a cast can have" {
  others = ",".repeat(cast_csv.max_columns - 3)
  text = "{header.trim()}{others}\n1,10,3.5{others}\"on\n2,10,3.5{others}off\"\n"
  expect scans_in(text).size == 1 and scans_or_refusal(text) == "line_break: On line 2"
}

// A refusal is its code, and its message up to the first comma.
fn scans_or_refusal(text: Str) -> Text {
  scans = read_new(text) catch e { return "{e.client_code()}: {e.public_message().cut(',').0}" }
  "{scans.size} scans"
}

// In S/m, and salty enough to be out of range once it's in mS/cm.
type Salty = Reading where 0.9 < it <= 9

// The other scans are on deck, wild or incomplete, and their conductivity is the same in both
// casts.
test "a cast that's mostly seawater is accepted in S/m, and refused in mS/cm" (
  first: Salty,
  rest: List<Salty>,
  seed: u64,
) {
  var rng = random.new(seed), others = List<Text>()
  water = [first] + rest
  whole_others = max(water.size - 1 + rng.below(4) - rng.below(4), 0)
  for _ in 0..whole_others {
    others.push("-1,99,{["0", "-35", "9.0000004", "90.000001", "9999"][rng.below(5)]}")
  }

  for _ in 0..rng.below(20) {
    others.push([",10,35", "1,nan,35", "1,10,", "1,-9.99000024e-29,35", ",10,3.5"][rng.below(5)])
  }

  for scale in [1, 10] {
    var rows = others + water.map(conductivity => "1,10,{Fixed(conductivity) * scale}")
    rng.shuffle(edit rows)
    outcome = scans_or_refusal(header + rows.join("\n"))
    expect if scale == 10 and water.size > whole_others {
      outcome.starts_with("wrong_units")
    } else {
      outcome == "{rows.size} scans"
    }
  }
}
