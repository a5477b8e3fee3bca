import ./scan { RawScan }
import ./verdict { Verdict }

fn judged(pressure: Reading, temperature: Reading = 10, verdict: Verdict = :good) -> Judged {
  Judged { raw: RawScan { pressure, temperature, conductivity: 3.5 }, verdict }
}

fn tops(cast: [Judged], size: BinSize, min_scans: MinScans) -> List<Fixed> {
  bin_averages(cast, size, min_scans).map(bin => bin.top)
}

test "a bin averages its good scans, whatever order they came in" {
  cast = [judged(2.5, 9), judged(0.5), judged(2.25, 30, :spike), judged(2, 10)]
  expect bin_averages(cast, 1, 2) == [
    Bin {
      top: 2,
      bottom: 3,
      good_scans: 2,
      mean: Scan { pressure: 2.25, temperature: 9.5, conductivity: 3.5 },
    },
  ]
}

test "a scan on a bound is in the deeper bin alone" {
  expect tops([judged(0.3)], 0.1, 1) == [0.3]
  expect tops([judged(0.299999)], 0.1, 1) == [0.2]
  expect tops([judged(10_000), judged(0)], 0.1, 1) == [0, 10_000]
}

test "scans that were removed don't help a bin reach the minimum" {
  cast = [judged(1), judged(1.1, 30, :spike), judged(1.2, 99, :out_of_range), judged(1.3)]
  expect tops(cast, 1, 2) == [1]
  expect tops(cast, 1, 3).is_empty()
}

expect tops([], 1, 1).is_empty()
expect tops([judged(-0.5, 10, :out_of_range)], 1, 1).is_empty()
