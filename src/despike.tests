import random
import ./helpers/samples { as_raw }

fn at_temperature(temperature: Reading) -> Scan {
  Scan { pressure: 10, temperature, conductivity: 3.5 }
}

// A character for each scan: . if it's good, ^ for a spike and x if it's out of range.
fn picture(scans: [Scan], limits: Limits) -> Text {
  marks = judge(scans.map(as_raw), limits).map(judged => match judged.verdict {
    :good => "."
    :spike => "^"
    :out_of_range => "x"
    :in_air | :soak | :loop | :upcast => panic("despiking doesn't pick the downcast")
  })

  marks.join("")
}

fn marks_for(temperatures: [Reading], neighbours: Neighbours) -> Text {
  picture(temperatures.map(at_temperature), Limits { neighbours })
}

test marks_for {
  [10, 10, 15, 10, 10], 2              => "..^.."
  [10, 10, 5, 10, 10], 2               => "..^.."
  [10, 10, 10.5, 10, 10], 2            => "....."  // Just the limit isn't too far.
  [10, 10, 10.500001, 10, 10], 2       => "..^.."
  [15, 10, 10, 10, 10, 10, 15], 2      => "^.....^"
  [10, 10, 10, 15, 15, 10, 10, 10], 2  => "...^^..."
  [10, 10, 10, 15, 15, 10, 10, 10], 1  => "........"   // A burst needs as many neighbours.
  [20, 20, 20, 17, 14, 11, 8, 8, 8], 2 => "........."  // A thermocline is no spike.
  [20, 17, 14, 11, 8], 2               => "^^.^^"      // But one at an end is.
  [10, 10, 99, 99, 15, 10, 10], 2      => "..xx^.."
  [10, 10, 15, 15], 2                  => "...."
  [10, 10, 10, 15], 2                  => "...^"
  [10, 15], 2                          => ".."  // Neither outvotes the other.
  [10], 2                              => "."
  [], 2                                => ""
}

test "wild readings can outvote good ones, and a spike on a gradient can take good ones with it" {
  alternating: [Reading] = [10, 10, 15, 10, 15, 10, 15, 10, 10]
  expect marks_for(alternating, 2) == "..^...^.."
  expect marks_for(alternating, 3) == "..^.^.^.."
  expect marks_for([19, 19, 19, 18, 17, 30, 15, 14, 14, 14], 2) == "...^^^...."
}

test "a jump in pressure or conductivity is a spike too" {
  calm = at_temperature(10)
  wild = each(Scan { ..calm, pressure: 15.1 }, Scan { ..calm, conductivity: 3.44 })
  expect picture([calm, calm, wild, calm, calm], Limits {}) == "..^.."
}

// A plain version, which sorts the nearest readings to find their median.
fn is_far_by_sorting(readings: [Reading], at: Int, neighbours: Int, limit: Fixed) -> Bool {
  nearest = List.filled_by(readings.size, i => i).sorted_by(i => (i - at).abs())
  sorted = nearest.first_items(2 * neighbours + 1).map(i => readings[i]).sorted()
  (low_median, high_median) = (sorted[(sorted.size - 1) / 2], sorted[sorted.size / 2])
  readings[at] - high_median > limit or low_median - readings[at] > limit
}

fn check_against_sorting(scans: [Scan], limits: Limits) {
  kept = judge(scans.map(as_raw), limits).filter(judged => judged.verdict != :out_of_range)
  in_range = scans.filter(scan => scan.is_in_range())
  expect kept.map(judged => judged.raw) == in_range.map(as_raw)
  channels = [
    (in_range.map(each => each.pressure), limits.max_pressure_jump),
    (in_range.map(each => each.temperature), limits.max_temperature_jump),
    (in_range.map(each => each.conductivity), limits.max_conductivity_jump),
  ]

  for at, judged in kept {
    is_far =
      channels.any(((readings, limit)) => is_far_by_sorting(readings, at, limits.neighbours, limit))
    expect (judged.verdict == :spike) == is_far
  }
}

type Level = Int where 0 <= it <= 5
type FewNeighbours = Int where 1 <= it <= 4

test "a spike is a scan that's too far from the median around it" (
  levels: List<(Level, Level, Level)>,
  neighbours: FewNeighbours,
) {
  // The lowest level of pressure is out of range.
  scans = levels.map(((p, t, c)) => {
    Scan { pressure: Fixed(p - 1), temperature: Fixed(t), conductivity: Fixed(c) }
  })

  limits = Limits {
    neighbours,
    max_pressure_jump: 3,
    max_temperature_jump: 1,
    max_conductivity_jump: 2,
  }

  check_against_sorting(scans, limits)
}

// Readings lie on either side of their limits by as little as a millionth.
test "that holds of a long cast, with any limits and any window" (seed: u64, limits: Limits) {
  var rng = random.new(seed)
  scans = List.filled_by(rng.below(150), _ => Scan {
    pressure: scattered(edit rng, 5_000, limits.max_pressure_jump),
    temperature: scattered(edit rng, 10, limits.max_temperature_jump),
    conductivity: scattered(edit rng, 3.5, limits.max_conductivity_jump),
  })

  check_against_sorting(scans, limits)
}

fn scattered(edit rng: random.Rng, usual: Reading, limit: Jump) -> Reading {
  jump = if rng.below(5) == 0 { limit * (2 * rng.below(2) - 1) } else { Fixed(0) }
  usual + jump + Fixed.units(rng.below(3) - 1)
}
