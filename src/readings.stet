// Turns the text of one cell into a reading, or finds that it's missing.
import decimal { Unbounded }
import sql { Row }
import ./scan { Fixed, Reading }

// Sea-Bird's software writes -9.99e-29 in place of a reading that it has rejected, and a tool that
// has held that as a float prints a number near it. Earlier builds knew only the `exact` flag,
// and this one takes the whole `range`. Each cast is stored with the rule that it's read by.
pub type BadFlags = exact | range
pub BadFlags is Row

// The rule that a cast is given when it's uploaded or reprocessed.
pub const current_flags: BadFlags = :range

const exact_flag = Unbounded.read("-9.99e-29") else panic("that's a number")
const lowest_flag = Unbounded.read("-9.991e-29") else panic("that's a number")
const highest_flag = Unbounded.read("-9.989e-29") else panic("that's a number")

fn BadFlags.has(self, number: Unbounded) -> Bool {
  match self {
    :exact => number == exact_flag
    :range => lowest_flag.compare(number) <= 0 and number.compare(highest_flag) <= 0
  }
}

// The cell is neither missing nor a number that fits a Reading.
pub data BadReading {}

// Returns none for a missing reading.
pub fn parse(text: Str, flags: BadFlags) -> Reading? {
  cell = text.trim()

  // Most cells need no rounding, and this is the fastest way to read those.
  if Fixed.read(cell) is some(unrounded) and Reading.of(unrounded) is some(reading) {
    return reading
  }

  // This comes before rounding, which would take the bad flag for 0.
  if is_missing(cell, flags) { return none }
  if read_rounded(cell) is some(rounded) and Reading.of(rounded) is some(reading) { return reading }
  fail BadReading {}
}

fn is_missing(cell: Str, flags: BadFlags) -> Bool {
  cell.is_empty()
    or cell.equals_no_case_ascii("nan")
    or cell.equals_no_case_ascii("na")
    or (Unbounded.read(cell) is some(number) and flags.has(number))
}

// Rounds to the nearest millionth, with a tie going to the even digit. It works on the digits as
// they're written, since a float would move a tie. Returns none if the number doesn't fit.
fn read_rounded(cell: Str) -> Fixed? {
  number = try decimal.split(cell)
  (digits, exponent) = number.significant()
  extra_places = max(-exponent - Fixed.places, 0)
  if extra_places > digits.size { return Fixed(0) }

  cut = digits.size - extra_places
  (kept, dropped) = (try "0{digits[..cut]}".to_int(), digits[cut..])
  var units = try decimal.from_digits(kept, exponent + extra_places, Fixed.places)

  // The digits don't end in a zero, so they compare as text just as they do as a fraction.
  if dropped > "5" or (dropped == "5" and units % 2 == 1) { units = try units.checked_add(1) }
  Fixed.units(if number.is_negative { -units } else { units })
}
