// Each cell is read as part of a cast, so that these also test what a bad one does to that.
import error
import random
import ./scan { RawScan }
import ./helpers/samples { header, scans_in }

// Returns what a cell is read as, as text, or "missing" or "refused".
fn read_as(cell: Str) -> Text {
  scans = scans_in("{header}1,2,3\n1,{cell},3\n") catch error.Error { status: 400, .. } {
    return "refused"
  }

  if scans[1].temperature is some(reading) { "{reading}" } else { "missing" }
}

test read_as {
  "0.0000005"                      => "0.000000"
  "0.0000015"                      => "0.000002"
  "-0.0000025"                     => "-0.000002"
  "0.0000005{"0".repeat(10_000)}1" => "0.000001"
  "-0.0000004"                     => "0.000000"
  "-1000000.0000005"               => "-1000000.000000"
  "1000000.00000051"               => "refused"
  "9223372036854.7758075"          => "refused"  // It rounds up to one more than an Int holds.
  "1e-99999999999999999999"        => "0.000000"
  "0e99999999999999999999"         => "0.000000"
  "1e99999999999999999999"         => "refused"
  "1{"0".repeat(10_000)}e-10000"   => "1.000000"
  "\tnA "                          => "missing"
  "."                              => "refused"
  "1e"                             => "refused"
  "1 0"                            => "refused"
}

// Writes digits × 10^-places with any of the points, zeros, signs and exponents that it could have.
fn spell(edit rng: random.Rng, is_negative: Bool, digits: Str, places: Int) -> Text {
  zeros = rng.below(3)
  padded = "0".repeat(rng.below(3)) + digits + "0".repeat(zeros)
  usual_point = padded.size - zeros - places
  point = if usual_point >= 0 and rng.below(2) == 0 {
    usual_point
  } else {
    rng.below(padded.size + 1)
  }

  exponent = usual_point - point

  var text = "{if is_negative { "-" } else { ["", "+"][rng.below(2)] }}{padded[..point]}"
  if point < padded.size or rng.below(2) == 0 { text.add(".{padded[point..]}") }
  if exponent != 0 {
    sign = if exponent < 0 { "-" } else { ["", "+"][rng.below(2)] }
    text.add("{["e", "E"][rng.below(2)]}{sign}{exponent.abs().zero_pad(1 + rng.below(5))}")
  }

  text
}

type ExtraPlaces = Int where 1 <= it <= 20

// Each number is an integer's digits, so that plain division says what's nearest. Most are on a
// tie or next to one, and some are at 0 or at the limit.
test "a number is read as the nearest millionth, however it's written" (
  drawn: Reading,
  extra_places: ExtraPlaces,
  seed: u64,
) {
  var rng = random.new(seed)
  millionth = i128(Int(10).pow(extra_places / 2)) * Int(10).pow(extra_places - extra_places / 2)
  for near in [drawn.units.abs(), rng.below(40_000_000), 0, 1, 999_999, 1_000_000_000_000] {
    for rest in [0, 1, millionth / 2 - 1, millionth / 2, millionth / 2 + 1, millionth - 1] {
      exact = near * millionth + rest
      (below, twice_rest) = (Int(exact / millionth), 2 * (exact % millionth))
      is_up = twice_rest > millionth or (twice_rest == millionth and below % 2 == 1)
      nearest = Fixed.units(below + Int(is_up))
      for is_negative in [false, true] {
        cell = spell(edit rng, is_negative, "{exact}", 6 + extra_places)
        signed = if is_negative { -nearest } else { nearest }
        expect read_as(cell) == if nearest > 1_000_000 { "refused" } else { "{signed}" }
      }
    }
  }
}

// Each number is an integer's digits, so that plain comparison says whether it's a flag.
test "a number is missing exactly when it's in the bad flag's range, however it's written" (
  extra_places: ExtraPlaces,
  seed: u64,
) {
  var rng = random.new(seed)
  step = i128(Int(10).pow(extra_places / 2)) * Int(10).pow(extra_places - extra_places / 2)
  for near in [9_980, 9_988, 9_989, 9_990, 9_991, 9_992, rng.below(100_000)] {
    for rest in [-1, 0, 1, step * rng.below(1_000) / 1_000] {
      exact = (near * step + rest).abs()
      for (is_negative, places) in [(true, 32), (false, 32), (true, 31), (true, 33)] {
        // In units of 1e-33 / step, so that all three scales are whole.
        size = exact * Int(10).pow(33 - places)
        is_flag = is_negative and 99_890 * step <= size <= 99_910 * step
        cell = spell(edit rng, is_negative, "{exact}", places + extra_places)
        expect read_as(cell) == if is_flag { "missing" } else { "0.000000" }
      }
    }
  }
}

test "the bad flag is missing in any reading once it's been a float, to any places that show it" {
  flag = each(-9.99e-29, F64(F32(-9.99e-29)))
  for places in 31..=60 {
    cell = flag.to_fixed(places)
    expect scans_in("{header}{cell},{cell},{cell}")
      == [RawScan { pressure: none, temperature: none, conductivity: none }]
  }
}
