// Picks the way down out of a cast that also has the deck, a soak and the way back.
import ./despike { Judged, Verdict }
import ./scan { Fixed, Reading }

// In dbar.
pub type SoakDepth = Fixed where 0 <= it <= 10_000

// In S/m.
pub type MinConductivity = Fixed where 0 <= it <= 9

// `soak_depth` is a pressure that the soak goes past.
pub data Options {
  enabled: Bool = false,
  soak_depth: SoakDepth = 5,
  min_conductivity: MinConductivity = 0.002,
}

// Takes a despiked cast, and leaves good only the scans of its downcast.
pub fn pick(take cast: List<Judged>, options: Options) -> List<Judged> {
  if not options.enabled { return cast }

  wet = set_aside(cast, options.min_conductivity)
  bottom = find_bottom(wet) else return wet
  start = find_start(wet, bottom, options.soak_depth)
  keep_descent(wet, start, bottom)
}

fn set_aside(cast: [Judged], min_conductivity: MinConductivity) -> List<Judged> {
  cast.map(judged => {
    is_in_air = judged.if_good() is some(scan) and scan.conductivity < min_conductivity
    if is_in_air { Judged { ..judged, verdict: :in_air } } else { judged }
  })
}

// The position of the deepest good scan, or of the last of them in a tie.
fn find_bottom(cast: [Judged]) -> Int? {
  var bottom: Int? = none, deepest: Reading = 0
  for at, judged in cast {
    scan = judged.if_good() else continue
    if scan.pressure >= deepest {
      bottom = at
      deepest = scan.pressure
    }
  }

  bottom
}

// After its soak, the instrument is raised to the surface, and the downcast starts from there.
fn find_start(cast: [Judged], bottom: Int, soak_depth: SoakDepth) -> Int {
  soaked = cast.find_where(judged => judged.if_good() is some(scan) and scan.pressure >= soak_depth)
  var start = bottom, shallowest: Reading? = none
  for at in (soaked else 0)..bottom + 1 {
    scan = cast[at].if_good() else continue
    if shallowest is some(pressure) and scan.pressure > pressure { continue }
    start = at
    shallowest = scan.pressure
  }

  start
}

fn keep_descent(cast: [Judged], start: Int, bottom: Int) -> List<Judged> {
  var all = List<Judged>(), deepest: Reading = 0
  for at, judged in cast {
    var verdict = judged.verdict
    if judged.if_good() is some(scan) {
      if at < start {
        verdict = :soak
      } else if at > bottom {
        verdict = :upcast
      } else if scan.pressure < deepest {
        verdict = :loop
      } else {
        deepest = scan.pressure
      }
    }

    all.push(Judged { raw: judged.raw, verdict })
  }

  all
}
