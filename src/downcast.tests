import random
import ./scan { RawScan }

fn good_at(pressure: Reading, conductivity: Reading = 3.5) -> Judged {
  Judged { raw: RawScan { pressure, temperature: 10, conductivity }, verdict: :good }
}

fn verdicts(cast: [Judged], options: Options) -> Text {
  pick(cast, options).map(judged => judged.verdict.name).join(" ")
}

fn picked(pressures: [Reading]) -> Text {
  verdicts(pressures.map(pressure => good_at(pressure)), Options { enabled: true })
}

test picked {
  [2, 6, 1, 4, 8, 3]  => "soak soak good good good upcast"
  [6, 1, 3, 2, 3, 8]  => "soak good good loop good good"    // An equal pressure is kept.
  [6, 1, 2, 1, 8]     => "soak soak soak good good"         // The last of a tie is the start,
  [6, 1, 8, 7, 8, 7]  => "soak good good loop good upcast"  // or the bottom.
  [6, 1, 8, 0]        => "soak good good upcast"            // The way back may end above the start.
  [1, 4.999999, 2, 5] => "soak soak soak good"
  [1, 5, 2, 6]        => "soak soak good good"
  [2, 1, 3, 4]        => "soak good good good"  // It never reaches the soak's depth.
  [8, 6, 4]           => "good upcast upcast"
  [0, 0, 0]           => "soak soak good"
  [10_000]            => "good"
  []                  => ""
}

test "a scan in air is neither the start nor the bottom, and makes no loop" {
  cast = [good_at(6), good_at(1), good_at(0, 0.001999), good_at(9, 0), good_at(7, 0.002)]
  expect verdicts(cast, Options { enabled: true }) == "soak good in_air in_air good"
  expect verdicts(cast, Options { enabled: true, min_conductivity: 9 })
    == "in_air in_air in_air in_air in_air"
}

// ## A plain version, which follows the steps in README.md one by one

data Numbered { number: Int, pressure: Reading, conductivity: Reading }

// Gives the verdict to the scans that are left and fit, which then take no further part.
fn give(
  edit all: List<Verdict>,
  edit left: List<Numbered>,
  verdict: Verdict,
  fits: fn(Numbered) -> Bool,
) {
  for scan in left.filter(fits) { all[scan.number - 1] = verdict }
  left.retain(scan => not fits(scan))
}

fn by_the_steps(cast: [Judged], options: Options) -> List<Verdict> {
  var all = cast.map(judged => judged.verdict), left = List<Numbered>()
  if not options.enabled { return all }
  for at, judged in cast {
    scan = judged.if_good() else continue
    left.push(Numbered { number: at + 1, pressure: scan.pressure, conductivity: scan.conductivity })
  }

  give(edit all, edit left, :in_air, scan => scan.conductivity < options.min_conductivity)
  if left.is_empty() { return all }

  bottom = left.sorted_by(scan => (-scan.pressure.units, -scan.number))[0].number
  give(edit all, edit left, :upcast, scan => scan.number > bottom)

  from = left.find_where(scan => scan.pressure >= options.soak_depth) else 0
  start = left[from..].sorted_by(scan => (scan.pressure.units, -scan.number))[0].number
  give(edit all, edit left, :soak, scan => scan.number < start)

  descent = copy left
  give(edit all, edit left, :loop, scan => {
    descent.any(other => other.number < scan.number and other.pressure > scan.pressure)
  })

  all
}

// It has few pressures, so that ties are common.
fn untidy_cast(edit rng: random.Rng) -> List<Judged> {
  List.filled_by(rng.below(25), _ => {
    judged = good_at(Fixed(rng.below(9)), Fixed(rng.below(5)))
    match rng.below(8) {
      0 => Judged { ..judged, verdict: :spike }
      1 => Judged { raw: RawScan { ..judged.raw, temperature: none }, verdict: :out_of_range }
      else => judged
    }
  })
}

test "the downcast of any cast is the one that the steps give" (seed: u64) {
  var rng = random.new(seed)
  for _ in 0..20 {
    cast = untidy_cast(edit rng)
    options = Options {
      enabled: rng.below(10) > 0,
      soak_depth: Fixed(rng.below(11)),
      min_conductivity: Fixed(rng.below(3)),
    }

    made = pick(cast, options)
    expect made.map(judged => judged.verdict) == by_the_steps(cast, options)
    expect made.map(judged => judged.raw) == cast.map(judged => judged.raw)
  }
}
