// Picks the way down out of a cast that also has the deck, a soak and the way back.
import json { Json }
import sql { Row }
import ./despike { Judged }
import ./scan { Fixed, Reading }

// In dbar.
pub type SoakDepth = Fixed where 0 <= it <= 10_000

// In S/m.
pub type MinConductivity = Fixed where 0 <= it <= 9

// `soak_depth` is a pressure that the soak goes past.
pub data Options {
  enabled: Bool = false,
  soak_depth: SoakDepth = 5,
  min_conductivity: MinConductivity = 0.002,
}

// Counts from 1, over all of a cast's scans.
pub type ScanNumber = Int where it >= 1

// Where a scientist says that one cast's downcast lies. Both ends are included.
pub data Trim { first_scan: ScanNumber? = none, last_scan: ScanNumber? = none }
pub Trim is Json { writes_null = true }
pub Trim is Row

// Takes a despiked cast, and leaves good only the scans of its downcast.
pub fn pick(take cast: List<Judged>, options: Options, trim: Trim) -> List<Judged> {
  if not options.enabled { return cast }

  left = set_aside(cast, options.min_conductivity, trim)
  bottom = find_bottom(left) else return left

  // With a first scan, those before it are set aside already, so no more are soak.
  start = if trim.first_scan is none { find_start(left, bottom, options.soak_depth) } else { 0 }
  keep_descent(left, start, bottom)
}

// Gives their verdicts to the scans that are in air, or outside the trim.
fn set_aside(cast: [Judged], min_conductivity: MinConductivity, trim: Trim) -> List<Judged> {
  var all = List<Judged>()
  for at, judged in cast {
    var verdict = judged.verdict
    if judged.if_good() is some(scan) {
      if scan.conductivity < min_conductivity {
        verdict = :in_air
      } else if trim.first_scan is some(first) and at + 1 < first {
        verdict = :soak
      } else if trim.last_scan is some(last) and at + 1 > last {
        verdict = :upcast
      }
    }

    all.push(Judged { raw: judged.raw, verdict })
  }

  all
}

// The position of the deepest good scan, or of the last of them in a tie.
fn find_bottom(cast: [Judged]) -> Int? {
  var bottom: Int? = none, deepest: Reading = 0
  for at, judged in cast {
    scan = judged.if_good() else continue
    if scan.pressure >= deepest {
      bottom = at
      deepest = scan.pressure
    }
  }

  bottom
}

// After its soak, the instrument is raised to the surface, and the downcast starts from there.
fn find_start(cast: [Judged], bottom: Int, soak_depth: SoakDepth) -> Int {
  soaked = cast.find_where(judged => judged.if_good() is some(scan) and scan.pressure >= soak_depth)
  var start = bottom, shallowest: Reading? = none
  for at in (soaked else 0)..bottom + 1 {
    scan = cast[at].if_good() else continue
    if shallowest is some(pressure) and scan.pressure > pressure { continue }
    start = at
    shallowest = scan.pressure
  }

  start
}

fn keep_descent(cast: [Judged], start: Int, bottom: Int) -> List<Judged> {
  var all = List<Judged>(), deepest: Reading = 0
  for at, judged in cast {
    var verdict = judged.verdict
    if judged.if_good() is some(scan) {
      if at < start {
        verdict = :soak
      } else if at > bottom {
        verdict = :upcast
      } else if scan.pressure < deepest {
        verdict = :loop
      } else {
        deepest = scan.pressure
      }
    }

    all.push(Judged { raw: judged.raw, verdict })
  }

  all
}
