// Decides which of a cast's scans are good.
import ./scan { Fixed, Reading, Scan }

pub type Neighbours = Int where 1 <= it <= 50
pub type Jump = Fixed where 0 < it <= 10_000

// A scan is compared with this many neighbours on each side, and may jump this far from them.
pub data Limits {
  neighbours: Neighbours = 2,
  max_pressure_jump: Jump = 5,
  max_temperature_jump: Jump = 0.5,
  max_conductivity_jump: Jump = 0.05,
}

pub type Verdict = good | spike | out_of_range

pub data Judged { scan: Scan, verdict: Verdict }
  where (verdict is :out_of_range) == not scan.is_in_range()

// Scans that are out of range are set aside first, so that they can't hide a spike beside them.
pub fn judge(scans: [Scan], limits: Limits) -> List<Judged> {
  claim result.size == scans.size
  claim every at, judged in result { judged.scan == scans[at] }

  in_range = scans.filter(scan => scan.is_in_range())
  var all = List<Judged>(), position = 0
  for scan in scans {
    var verdict = Verdict.out_of_range
    if scan.is_in_range() {
      window = window_around(in_range, position, limits.neighbours)
      verdict = if is_spike(scan, window, limits) { :spike } else { :good }
      position += 1
    }

    all.push(Judged { scan, verdict })
  }

  all
}

// A scan and its neighbours. Near an end of the cast the window slides inward and keeps its size,
// so the first and last scans are tested too.
fn window_around(scans: [Scan], at: Int, neighbours: Neighbours) -> [Scan] {
  size = min(2 * neighbours + 1, scans.size)
  start = (at - neighbours).clamp(0, scans.size - size)
  scans[start..start + size]
}

fn is_spike(scan: Scan, window: [Scan], limits: Limits) -> Bool {
  jumps(scan, window, limits.max_pressure_jump, each => each.pressure)
    or jumps(scan, window, limits.max_temperature_jump, each => each.temperature)
    or jumps(scan, window, limits.max_conductivity_jump, each => each.conductivity)
}

// A reading is too far from the window's median when most of the window is too far to one side of
// it. Counting those needs no sort.
fn jumps(scan: Scan, window: [Scan], limit: Jump, reading: pure fn(Scan) -> Reading) -> Bool {
  below = window.count(other => reading(other) < reading(scan) - limit)
  above = window.count(other => reading(other) > reading(scan) + limit)
  2 * max(below, above) > window.size
}
