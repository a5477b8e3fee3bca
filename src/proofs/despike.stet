// The lemmas behind despike's claims.
part of despike

proof fn splits_at(scans: [RawScan], at: Int) {
  require 0 <= at < scans.size
  claim those_in_range(scans)
    == those_in_range(scans[..at])
      + those_in_range(scans[at..at + 1])
      + those_in_range(scans[at + 1..])
}

proof fn gap_is_no_neighbour(
  before: [RawScan],
  gap: RawScan,
  after: [RawScan],
  at: Int,
  n: Neighbours,
) {
  require gap.if_in_range() is none, 0 <= at < before.size + after.size
  claim neighbourhood(before + [gap] + after, if at < before.size { at } else { at + 1 }, n)
    == neighbourhood(before + after, at, n)

  spec with_gap = before + [gap] + after
  spec without = before + after
  if at < before.size {
    prove with_gap[at + 1..] == before[at + 1..] + [gap] + after
    prove without[at + 1..] == before[at + 1..] + after
  } else {
    prove with_gap[..at + 1] == before + [gap] + after[..at - before.size]
    prove without[..at] == before + after[..at - before.size]
  }
}

// This is why `jumps` needs no sort.
proof fn median_by_counting(reading: Reading, readings: [Reading], limit: Jump) {
  claim is_far_from_median(reading, readings, limit)
    == (2 * readings.count(other => other < reading - limit) > readings.size
      or 2 * readings.count(other => other > reading + limit) > readings.size)

  sorted = readings.sorted()
  if sorted.is_empty() { return }
  count_below(sorted, sorted.size / 2, reading - limit)
  count_above(sorted, (sorted.size - 1) / 2, reading + limit)
}

proof fn count_below(sorted: [Reading], at: Int, bound: Fixed) {
  require 0 <= at < sorted.size
  require every i in 0..sorted.size {
    every j in 0..i { sorted[j] <= sorted[i] }
  }

  claim (sorted[at] < bound) == (sorted.count(each => each < bound) > at)
}

proof fn count_above(sorted: [Reading], at: Int, bound: Fixed) {
  require 0 <= at < sorted.size
  require every i in 0..sorted.size {
    every j in 0..i { sorted[j] <= sorted[i] }
  }

  claim (sorted[at] > bound) == (sorted.count(each => each > bound) >= sorted.size - at)
}

proof fn wild_is_far(
  scans: [RawScan],
  at: Int,
  scan: Scan,
  n: Neighbours,
  reading: fn(Scan) -> Reading,
  limit: Jump,
) {
  require 0 <= at < scans.size, scans[at].if_in_range() == some(scan)
  require others_in_range(scans, at).size >= 2
  claim if is_wild(reading(scan), others_in_range(scans, at).map(reading), limit) {
    is_far_from_median(reading(scan), neighbourhood(scans, at, n).map(reading), limit)
  }

  own = reading(scan)
  others = others_in_range(scans, at).map(reading)
  if not is_wild(own, others, limit) { return }

  before = those_in_range(scans[..at])
  after = those_in_range(scans[at + 1..])
  left = before.last_items(n + max(n - after.size, 0)).map(reading)
  right = after.first_items(n + max(n - before.size, 0)).map(reading)
  prove others == before.map(reading) + after.map(reading)

  // Its neighbours are some of the others, so they all lie on the same side of it.
  prove neighbourhood(scans, at, n).map(reading) == left + [own] + right
  is_outvoted(own, left, right, limit)
}

proof fn is_outvoted(own: Reading, left: [Reading], right: [Reading], limit: Jump) {
  require 2 <= left.size + right.size < Size.max_items()
  require is_wild(own, left + right, limit)
  claim is_far_from_median(own, left + [own] + right, limit)

  median_by_counting(own, left + [own] + right, limit)
  if (left + right).all(other => own - other > limit) {
    prove left.all(other => other < own - limit)
    prove right.all(other => other < own - limit)
  } else {
    prove left.all(other => other > own + limit)
    prove right.all(other => other > own + limit)
  }
}

proof fn neighbourhood_is_layer(scans: [RawScan], at: Int, n: Neighbours) {
  require n <= at < scans.size - n
  require scans[at - n..at + n + 1].all(raw => raw.if_in_range() is not none)
  claim neighbourhood(scans, at, n) == those_in_range(scans[at - n..at + n + 1])
}

proof fn middle_is_median(readings: [Reading], middle: Int, limit: Jump) {
  require readings.size == 2 * middle + 1, is_steady(readings)
  claim not is_far_from_median(readings[middle], readings, limit)

  median_by_counting(readings[middle], readings, limit)
  prove readings == readings[..middle] + [readings[middle]] + readings[middle + 1..]
}
