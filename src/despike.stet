// Finds a cast's spikes, and its scans that are out of range.
import ./scan { Fixed, RawScan, Reading, Scan }
import ./verdict { Judged, Verdict }

part proofs/despike

pub type Neighbours = Int where 1 <= it <= 50
pub type Jump = Fixed where 0 < it <= 10_000

// A scan is compared with this many neighbours on each side, and may jump this far from them.
pub data Limits {
  neighbours: Neighbours = 2,
  max_pressure_jump: Jump = 5,
  max_temperature_jump: Jump = 0.5,
  max_conductivity_jump: Jump = 0.05,
}

pub spec fn those_in_range(scans: [RawScan]) -> [Scan] {
  scans.filter_map(raw => raw.if_in_range())
}

// The scan at `at` with the nearest scans in range on each side. Where one side has too few, the
// other makes up for it.
pub spec fn neighbourhood(scans: [RawScan], at: Int, neighbours: Neighbours) -> [Scan] {
  before = those_in_range(scans[..at])
  after = those_in_range(scans[at + 1..])
  before.last_items(neighbours + max(neighbours - after.size, 0))
    + those_in_range(scans[at..at + 1])
    + after.first_items(neighbours + max(neighbours - before.size, 0))
}

// Of an even number of readings, which only a short cast gives, both middle ones are medians.
pub spec fn is_far_from_median(reading: Reading, readings: [Reading], limit: Jump) -> Bool {
  if readings.is_empty() { return false }
  sorted = readings.sorted()
  reading - sorted[sorted.size / 2] > limit or sorted[(sorted.size - 1) / 2] - reading > limit
}

pub spec fn stands_out(scan: Scan, around: [Scan], limits: Limits) -> Bool {
  pressures = around.map(each => each.pressure)
  temperatures = around.map(each => each.temperature)
  conductivities = around.map(each => each.conductivity)
  is_far_from_median(scan.pressure, pressures, limits.max_pressure_jump)
    or is_far_from_median(scan.temperature, temperatures, limits.max_temperature_jump)
    or is_far_from_median(scan.conductivity, conductivities, limits.max_conductivity_jump)
}

// Scans that are out of range are set aside first, so that they can't hide a spike beside them.
pub fn judge(scans: [RawScan], limits: Limits) -> List<Judged> {
  claim result.size == scans.size
  claim every at, judged in result { judged.raw == scans[at] }
  claim every at, raw in scans {
    around = neighbourhood(scans, at, limits.neighbours)
    match result[at].verdict {
      :out_of_range => raw.if_in_range() is none
      :spike => raw.if_in_range() is some(scan) and stands_out(scan, around, limits)
      :good => raw.if_in_range() is some(scan) and not stands_out(scan, around, limits)
      :in_air | :soak | :loop | :upcast => false
    }
  }

  in_range = scans.filter_map(raw => raw.if_in_range())
  var all = List<Judged>(), position = 0
  for at, raw in scans {
    invariant position == those_in_range(scans[..at]).size

    var verdict = Verdict.out_of_range
    if raw.if_in_range() is some(scan) {
      window = window_around(in_range, position, limits.neighbours)
      proof splits_at(scans, at)
      prove window == neighbourhood(scans, at, limits.neighbours)
      verdict = if is_spike(scan, window, limits) { :spike } else { :good }
      position += 1
    }

    all.push(Judged { raw, verdict })
  }

  all
}

// A scan and its neighbours. Near an end of the cast the window slides inward and keeps its size,
// so the first and last scans are tested too.
fn window_around(scans: [Scan], at: Int, neighbours: Neighbours) -> [Scan] {
  size = min(2 * neighbours + 1, scans.size)
  start = (at - neighbours).clamp(0, scans.size - size)
  scans[start..start + size]
}

fn is_spike(scan: Scan, window: [Scan], limits: Limits) -> Bool {
  claim result == stands_out(scan, window, limits)

  jumps(scan, window, limits.max_pressure_jump, each => each.pressure)
    or jumps(scan, window, limits.max_temperature_jump, each => each.temperature)
    or jumps(scan, window, limits.max_conductivity_jump, each => each.conductivity)
}

// A reading is too far from the window's median when most of the window is too far to one side of
// it. Counting those needs no sort.
fn jumps(scan: Scan, window: [Scan], limit: Jump, reading: pure fn(Scan) -> Reading) -> Bool {
  claim result == is_far_from_median(reading(scan), window.map(reading), limit)

  proof median_by_counting(reading(scan), window.map(reading), limit)
  below = window.count(other => reading(other) < reading(scan) - limit)
  above = window.count(other => reading(other) > reading(scan) + limit)
  2 * max(below, above) > window.size
}

// ## What despiking must never do

// A scan with a missing reading is never averaged, and each other scan is judged as it would be if
// that one had never been taken.
pub proof fn gap_changes_nothing(
  before: [RawScan],
  gap: RawScan,
  after: [RawScan],
  limits: Limits,
) {
  require gap.pressure is none or gap.temperature is none or gap.conductivity is none
  require before.size + after.size < Size.max_items()

  spec with_gap = judge(before + [gap] + after, limits)
  spec without = judge(before + after, limits)

  claim with_gap[before.size].verdict is :out_of_range
  claim every at in 0..before.size { with_gap[at] == without[at] }
  claim every at in before.size..before.size + after.size { with_gap[at + 1] == without[at] }

  spec n = limits.neighbours
  prove every at in 0..before.size {
    neighbourhood(before + [gap] + after, at, n) == neighbourhood(before + after, at, n)
  } by {
    gap_is_no_neighbour(before, gap, after, at, n)
  }

  prove every at in before.size..before.size + after.size {
    neighbourhood(before + [gap] + after, at + 1, n) == neighbourhood(before + after, at, n)
  } by {
    gap_is_no_neighbour(before, gap, after, at, n)
  }
}

spec fn others_in_range(scans: [RawScan], at: Int) -> [Scan] {
  those_in_range(scans[..at]) + those_in_range(scans[at + 1..])
}

spec fn is_wild(reading: Reading, others: [Reading], limit: Jump) -> Bool {
  others.all(other => reading - other > limit) or others.all(other => other - reading > limit)
}

// One reading that's far above or below all the others is never averaged, even at an end of a cast.
pub proof fn wild_scan_is_removed(scans: [RawScan], at: Int, scan: Scan, limits: Limits) {
  require 0 <= at < scans.size, scans[at].if_in_range() == some(scan)

  spec others = others_in_range(scans, at)

  require others.size >= 2
  require is_wild(scan.pressure, others.map(each => each.pressure), limits.max_pressure_jump)
    or is_wild(scan.temperature, others.map(each => each.temperature), limits.max_temperature_jump)
    or is_wild(
      scan.conductivity,
      others.map(each => each.conductivity),
      limits.max_conductivity_jump,
    )

  claim judge(scans, limits)[at].verdict is not :good

  spec n = limits.neighbours
  wild_is_far(scans, at, scan, n, each => each.pressure, limits.max_pressure_jump)
  wild_is_far(scans, at, scan, n, each => each.temperature, limits.max_temperature_jump)
  wild_is_far(scans, at, scan, n, each => each.conductivity, limits.max_conductivity_jump)
}

spec fn is_steady(readings: [Reading]) -> Bool {
  never_falls = every i in 0..readings.size {
    every j in 0..i { readings[j] <= readings[i] }
  }

  never_rises = every i in 0..readings.size {
    every j in 0..i { readings[j] >= readings[i] }
  }

  never_falls or never_rises
}

// A thermocline is never taken for a spike, however steep, unless it's at an end (NOTES.md).
pub proof fn gradient_is_kept(scans: [RawScan], at: Int, limits: Limits) {
  spec n = limits.neighbours

  require n <= at < scans.size - n

  require scans[at - n..at + n + 1].all(raw => raw.if_in_range() is not none)

  spec layer = those_in_range(scans[at - n..at + n + 1])

  require is_steady(layer.map(each => each.pressure))
  require is_steady(layer.map(each => each.temperature))
  require is_steady(layer.map(each => each.conductivity))

  claim judge(scans, limits)[at].verdict is :good

  neighbourhood_is_layer(scans, at, n)
  middle_is_median(layer.map(each => each.pressure), n, limits.max_pressure_jump)
  middle_is_median(layer.map(each => each.temperature), n, limits.max_temperature_jump)
  middle_is_median(layer.map(each => each.conductivity), n, limits.max_conductivity_jump)
}
