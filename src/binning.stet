// Groups a cast's good scans into fixed pressure bins, and averages each.
import ./scan { Fixed, Reading, Scan }
import ./verdict { Judged }

// In dbar.
pub type BinSize = Fixed where 0.1 <= it <= 1_000
pub type MinScans = Int where 1 <= it <= scan.max_scans

// Counting from 0, the last bin that a scan in range can be in, if bins are as small as allowed.
pub const deepest_index = 100_000

// A bin has the pressures from `top` up to, but not including, `bottom`.
pub data Bin { top: Fixed, bottom: Fixed, good_scans: Int, mean: Scan }

pub spec fn counts_toward(judged: Judged, top: Fixed, bottom: Fixed) -> Bool {
  judged.verdict is :good
    and judged.raw.if_in_range() is some(scan)
    and top <= scan.pressure < bottom
}

pub spec fn scans_between(cast: [Judged], top: Fixed, bottom: Fixed) -> [Scan] {
  cast.filter_map(judged => {
    if counts_toward(judged, top, bottom) { judged.raw.if_in_range() } else { none }
  })
}

// Whether `mean` is total / count, to the nearest millionth.
pub spec fn is_nearest(mean: Reading, total: Int, count: Int) -> Bool {
  -count <= 2 * (mean.units * count - total) <= count
}

pub spec fn is_mean_of(mean: Scan, scans: [Scan]) -> Bool {
  is_nearest(mean.pressure, scans.sum(each => each.pressure.units), scans.size)
    and is_nearest(mean.temperature, scans.sum(each => each.temperature.units), scans.size)
    and is_nearest(mean.conductivity, scans.sum(each => each.conductivity.units), scans.size)
}

// Returns the bins that have enough good scans, from the surface down.
pub fn bin_averages(cast: [Judged], size: BinSize, min_scans: MinScans) -> List<Bin> {
  claim every bin in result {
    bin.top.units % size.units == 0 and bin.bottom == bin.top + size
  }

  claim every bin in result {
    bin.good_scans == scans_between(cast, bin.top, bin.bottom).size and bin.good_scans >= min_scans
  }

  claim every bin in result {
    is_mean_of(bin.mean, scans_between(cast, bin.top, bin.bottom))
  }

  claim every i in 0..result.size {
    every j in 0..i { result[j].bottom <= result[i].top }
  }

  // No bin that has enough is lost.
  claim every index in 0..=deepest_index {
    if scans_between(cast, size * index, size * index + size).size >= min_scans {
      any bin in result { bin.top == size * index }
    }
  }

  // An average is never plotted at a depth outside its bin, or made of water that can't exist.
  claim every bin in result {
    bin.top <= bin.mean.pressure < bin.bottom and bin.mean.is_in_range()
  }

  // No scan is counted twice.
  claim result.sum(bin => bin.good_scans) <= cast.count(judged => judged.verdict is :good)

  groups = group_by_bin(cast, size)
  var bins = List<Bin>()
  for index, scans in groups {
    invariant bins.sum(bin => bin.good_scans) <= groups[..index].sum(group => group.size)

    if scans.size < min_scans { continue }
    top = size * index
    proof mean_is_between(scans, top, top + size)
    bins.push(Bin { top, bottom: top + size, good_scans: scans.size, mean: mean_of(scans) })
  }

  bins
}

// Returns the good scans of every bin down to the deepest that has one.
fn group_by_bin(cast: [Judged], size: BinSize) -> List<List<Scan>> {
  claim every index, scans in result {
    scans == scans_between(cast, size * index, size * index + size)
  }

  claim every judged in cast {
    if judged.if_good() is some(scan) { scan.pressure < size * result.size }
  }

  claim result.sum(scans => scans.size) == cast.count(judged => judged.verdict is :good)

  var groups = List<List<Scan>>()
  for judged in cast {
    scan = judged.if_good() else continue
    index = scan.pressure.units / size.units
    groups.grow_to(index + 1, [])
    groups[index].push(scan)
  }

  groups
}

fn mean_of(scans: [Scan]) -> Scan {
  require not scans.is_empty()
  claim is_mean_of(result, scans)

  Scan {
    pressure: scans.sum(each => each.pressure).div(scans.size, :half_even),
    temperature: scans.sum(each => each.temperature).div(scans.size, :half_even),
    conductivity: scans.sum(each => each.conductivity).div(scans.size, :half_even),
  }
}

proof fn mean_is_between(scans: [Scan], top: Fixed, bottom: Fixed) {
  require not scans.is_empty()
  require every each in scans { top <= each.pressure < bottom and each.is_in_range() }
  claim every mean: Scan {
    if is_mean_of(mean, scans) { top <= mean.pressure < bottom and mean.is_in_range() }
  }

  sum_bounds(scans, each => each.pressure.units, top.units, bottom.units - 1)

  // Each reading is in range, here in millionths, so its mean is too.
  sum_bounds(scans, each => each.pressure.units, 0, 10_000_000_000)          // pressure
  sum_bounds(scans, each => each.temperature.units, -2_500_000, 40_000_000)  // temperature
  sum_bounds(scans, each => each.conductivity.units, 0, 9_000_000)           // conductivity
}
