// Picks the way down out of a cast that also has the deck, a soak and the way back.
import json { Json }
import sql { Row }
import ./scan { Fixed, Reading }
import ./verdict { Judged, Verdict }

// In dbar.
pub type SoakDepth = Fixed where 0 <= it <= 10_000

// In S/m.
pub type MinConductivity = Fixed where 0 <= it <= 9

// `soak_depth` is a pressure that the soak goes past.
pub data Options {
  enabled: Bool = false,
  soak_depth: SoakDepth = 5,
  min_conductivity: MinConductivity = 0.002,
}

// Counts from 1, over all of a cast's scans.
pub type ScanNumber = Int where it >= 1

// Where a scientist says that one cast's downcast lies. Both ends are included.
pub data Trim { first_scan: ScanNumber? = none, last_scan: ScanNumber? = none }
pub Trim is Json { writes_null = true }
pub Trim is Row

// ## The steps of README.md, for the claims

// A good scan always has a pressure.
spec fn depth(judged: Judged) -> Reading { judged.raw.pressure else 0 }

spec fn is_good(judged: Judged) -> Bool { judged.verdict is :good }

// The verdict of the scan at `at` after steps 1 and 2.
spec fn verdict_after_trim(
  judged: Judged,
  at: Int,
  min_conductivity: MinConductivity,
  trim: Trim,
) -> Verdict {
  if not is_good(judged) { return judged.verdict }
  if judged.raw.conductivity is some(reading) and reading < min_conductivity { return :in_air }
  if at + 1 < (trim.first_scan else 1) { return :soak }
  if trim.last_scan is some(last) and at + 1 > last { :upcast } else { :good }
}

// Step 3.
spec fn is_bottom(left: [Judged], bottom: Int) -> Bool {
  0 <= bottom < left.size and is_good(left[bottom]) and every at, other in left {
    if is_good(other) {
      depth(other) < depth(left[bottom]) or (depth(other) == depth(left[bottom]) and at <= bottom)
    }
  }
}

// Whether `start` is the last of the shallowest good scans in `from..end`.
spec fn is_shallowest(left: [Judged], start: Int, from: Int, end: Int) -> Bool {
  0 <= from <= start < end <= left.size and is_good(left[start]) and every at in from..end {
    if is_good(left[at]) {
      depth(left[at]) > depth(left[start])
        or (depth(left[at]) == depth(left[start]) and at <= start)
    }
  }
}

// Step 4, where the trim has no first scan.
spec fn is_start(left: [Judged], start: Int, bottom: Int, soak_depth: SoakDepth) -> Bool {
  from = left.find_where(each => is_good(each) and depth(each) >= soak_depth) else 0
  is_shallowest(left, start, from, bottom + 1)
}

// The verdict of the scan at `at` after all six steps.
spec fn final_verdict(left: [Judged], at: Int, start: Int, bottom: Int) -> Verdict {
  require 0 <= at < left.size, start >= 0

  if not is_good(left[at]) { return left[at].verdict }
  if at > bottom { return :upcast }
  if at < start { return :soak }
  is_loop = any earlier in start..at {
    is_good(left[earlier]) and depth(left[earlier]) > depth(left[at])
  }

  if is_loop { :loop } else { :good }
}

// ## Picking the downcast

// Takes a despiked cast, and leaves good only the scans of its downcast.
pub fn pick(take cast: List<Judged>, options: Options, trim: Trim) -> List<Judged> {
  spec given = old cast

  claim if not options.enabled { result == given }
  claim result.size == given.size
  claim every at, judged in result { judged.raw == given[at].raw }

  // Each verdict is the one that the steps give. `set_aside` claims the first two.
  claim if options.enabled {
    left = set_aside(given, options.min_conductivity, trim)
    every bottom in 0..left.size {
      every start in 0..left.size {
        starts_here = if trim.first_scan is none {
          is_start(left, start, bottom, options.soak_depth)
        } else {
          left.find_where(is_good) == some(start)
        }

        if is_bottom(left, bottom) and starts_here {
          every at, judged in result { judged.verdict == final_verdict(left, at, start, bottom) }
        }
      }
    }
  }

  // Despiking's verdicts stand, and no more of them are given.
  claim every at, judged in result {
    if is_good(given[at]) {
      judged.verdict is not :spike | :out_of_range
    } else {
      judged == given[at]
    }
  }

  // The water is never sampled on the way up.
  claim if options.enabled {
    every later in 0..result.size {
      every earlier in 0..later {
        if is_good(result[earlier]) and is_good(result[later]) {
          depth(result[earlier]) <= depth(result[later])
        }
      }
    }
  }

  // Nothing in air or outside the trim is kept, and the deepest of the rest never goes missing.
  claim if options.enabled {
    every at, judged in given {
      so_far = verdict_after_trim(judged, at, options.min_conductivity, trim)
      if so_far is :good {
        any kept in result { is_good(kept) and depth(kept) >= depth(judged) }
      } else {
        result[at].verdict == so_far
      }
    }
  }

  if not options.enabled { return cast }

  left = set_aside(cast, options.min_conductivity, trim)
  bottom = find_bottom(left) else return left

  // With a first scan, those before it are set aside already, so no more are soak.
  start = if trim.first_scan is none { find_start(left, bottom, options.soak_depth) } else { 0 }
  keep_descent(left, start, bottom)
}

// Gives their verdicts to the scans that are in air, or outside the trim.
fn set_aside(cast: [Judged], min_conductivity: MinConductivity, trim: Trim) -> List<Judged> {
  claim result.size == cast.size
  claim every at, judged in result {
    judged.raw == cast[at].raw
      and judged.verdict == verdict_after_trim(cast[at], at, min_conductivity, trim)
  }

  var all = List<Judged>()
  for at, judged in cast {
    var verdict = judged.verdict
    if judged.if_good() is some(scan) {
      if scan.conductivity < min_conductivity {
        verdict = :in_air
      } else if trim.first_scan is some(first) and at + 1 < first {
        verdict = :soak
      } else if trim.last_scan is some(last) and at + 1 > last {
        verdict = :upcast
      }
    }

    all.push(Judged { raw: judged.raw, verdict })
  }

  all
}

// The position of the deepest good scan, or of the last of them in a tie.
fn find_bottom(cast: [Judged]) -> Int? {
  claim match result {
    some(bottom) => is_bottom(cast, bottom)
    none => not cast.any(is_good)
  }

  var bottom: Int? = none, deepest: Reading = 0
  for at, judged in cast {
    invariant match bottom {
      some(found) => is_bottom(cast[..at], found) and deepest == depth(cast[found])
      none => deepest == 0 and not cast[..at].any(is_good)
    }

    scan = judged.if_good() else continue
    if scan.pressure >= deepest {
      bottom = at
      deepest = scan.pressure
    }
  }

  bottom
}

// After its soak, the instrument is raised to the surface, and the downcast starts from there.
fn find_start(cast: [Judged], bottom: Int, soak_depth: SoakDepth) -> Int {
  proved require is_bottom(cast, bottom)
  claim is_start(cast, result, bottom, soak_depth)

  from =
    cast.find_where(each => each.if_good() is some(scan) and scan.pressure >= soak_depth) else 0
  var start = bottom, shallowest: Reading? = none
  for at in from..bottom + 1 {
    invariant match shallowest {
      some(pressure) => is_shallowest(cast, start, from, at) and pressure == depth(cast[start])
      none => every earlier in from..at { not is_good(cast[earlier]) }
    }

    scan = cast[at].if_good() else continue
    if shallowest is some(pressure) and scan.pressure > pressure { continue }
    start = at
    shallowest = scan.pressure
  }

  start
}

fn keep_descent(cast: [Judged], start: Int, bottom: Int) -> List<Judged> {
  require start >= 0
  claim result.size == cast.size
  claim every at, judged in result {
    judged.raw == cast[at].raw and judged.verdict == final_verdict(cast, at, start, bottom)
  }

  var all = List<Judged>(), deepest: Reading = 0
  for at, judged in cast {
    // So far, `deepest` is the greatest pressure from the start to the bottom.
    invariant every i in start..min(at, bottom + 1) {
      if is_good(cast[i]) { depth(cast[i]) <= deepest }
    }

    invariant deepest == 0 or any i in start..at { is_good(cast[i]) and depth(cast[i]) == deepest }

    var verdict = judged.verdict
    if judged.if_good() is some(scan) {
      if at > bottom {
        verdict = :upcast
      } else if at < start {
        verdict = :soak
      } else if scan.pressure < deepest {
        verdict = :loop
      } else {
        deepest = scan.pressure
      }
    }

    all.push(Judged { raw: judged.raw, verdict })
  }

  all
}
