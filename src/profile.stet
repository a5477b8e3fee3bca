// Turns a raw cast into its binned profile, and flags the density inversions.
import json { Json }
import sql { Row }
import ./binning { Bin, BinSize, MinScans, counts_toward, is_mean_of, scans_between }
import ./despike
import ./downcast { Trim }
import ./scan { Fixed, RawScan, Reading, Scan }
import ./seawater { Derived, Water }
import ./verdict { Judged }

// In kg/m³.
pub type Threshold = Derived where 0 <= it <= 100

pub data Settings {
  despike: despike.Limits = despike.Limits {},
  downcast: downcast.Options = downcast.Options {},
  bin_size: BinSize = 1,
  min_scans: MinScans = 3,
  inversion_threshold: Threshold = 0.03,
}

pub Settings is Json { is_saved = true }

// An emitted bin, as it's stored and shown. An inversion is flagged on the deeper of its two bins.
pub data Level {
  top_dbar: Fixed,
  bottom_dbar: Fixed,
  good_scans: Int,
  pressure_dbar: Reading,
  temperature_c: Reading,
  conductivity_s_m: Reading,
  salinity: Derived,
  potential_density_kg_m3: Derived,
  is_inversion: Bool,
}

pub Level is Json
pub Level is Row

pub data Counts {
  scans: Int,
  spikes: Int,
  out_of_range: Int,
  in_air: Int = 0,
  soak: Int = 0,
  loops: Int = 0,
  upcast: Int = 0,
  bins: Int,
  inversions: Int,
}

pub Counts is Json
pub Counts is Row

pub data Profile { levels: List<Level>, counts: Counts }

// Gives each scan its verdict. The claims include rules 11 and 12 of NOTES.md.
pub fn judge(scans: [RawScan], settings: Settings, trim: Trim) -> List<Judged> {
  spec despiked = despike.judge(scans, settings.despike)

  claim result.size == scans.size
  claim if not settings.downcast.enabled { result == despiked }
  claim every at, judged in result {
    judged.raw == scans[at]
      and (judged.verdict is :spike) == (despiked[at].verdict is :spike)
      and (judged.verdict is :out_of_range) == (despiked[at].verdict is :out_of_range)
  }

  claim if settings.downcast.enabled {
    every later in 0..result.size {
      every earlier in 0..later {
        if result[earlier].if_good() is some(above) and result[later].if_good() is some(below) {
          above.pressure <= below.pressure
        }
      }
    }
  }

  downcast.pick(despike.judge(scans, settings.despike), settings.downcast, trim)
}

pub fn process(scans: [RawScan], settings: Settings, trim: Trim = Trim {}) -> Profile {
  spec cast = judge(scans, settings, trim)

  claim result.levels == levels_of(cast, settings)

  // A scientist picks the casts to look at by these.
  claim result.counts.scans == scans.size
  claim result.counts.spikes
    == despike.judge(scans, settings.despike).count(each => each.verdict is :spike)
  claim result.counts.out_of_range == scans.count(raw => raw.if_in_range() is none)
  claim result.counts.in_air == cast.count(each => each.verdict is :in_air)
  claim result.counts.soak == cast.count(each => each.verdict is :soak)
  claim result.counts.loops == cast.count(each => each.verdict is :loop)
  claim result.counts.upcast == cast.count(each => each.verdict is :upcast)
  claim result.counts.bins == result.levels.size
  claim result.counts.inversions == result.levels.count(level => level.is_inversion)

  // The bins never hold more scans than were left after cleaning.
  claim result.levels.sum(level => level.good_scans)
    <= result.counts.scans
      - result.counts.spikes
      - result.counts.out_of_range
      - result.counts.in_air
      - result.counts.soak
      - result.counts.loops
      - result.counts.upcast

  proof each_has_one_verdict(cast)
  profile_of(judge(scans, settings, trim), settings)
}

fn profile_of(cast: [Judged], settings: Settings) -> Profile {
  levels = levels_of(cast, settings)
  counts = Counts {
    scans: cast.size,
    spikes: cast.count(each => each.verdict is :spike),
    out_of_range: cast.count(each => each.verdict is :out_of_range),
    in_air: cast.count(each => each.verdict is :in_air),
    soak: cast.count(each => each.verdict is :soak),
    loops: cast.count(each => each.verdict is :loop),
    upcast: cast.count(each => each.verdict is :upcast),
    bins: levels.size,
    inversions: levels.count(level => level.is_inversion),
  }

  Profile { levels, counts }
}

// Without this, the bound on the bins' scans takes a long search to prove.
proof fn each_has_one_verdict(cast: [Judged]) {
  claim cast.size
    == cast.count(each => each.verdict is :good)
      + cast.count(each => each.verdict is :spike)
      + cast.count(each => each.verdict is :out_of_range)
      + cast.count(each => each.verdict is :in_air)
      + cast.count(each => each.verdict is :soak)
      + cast.count(each => each.verdict is :loop)
      + cast.count(each => each.verdict is :upcast)
}

spec fn Level.mean(self) -> Scan {
  Scan { pressure: @pressure_dbar, temperature: @temperature_c, conductivity: @conductivity_s_m }
}

spec fn Level.water(self) -> Water {
  Water { salinity: @salinity, potential_density: @potential_density_kg_m3 }
}

spec fn Level.holds(self, judged: Judged) -> Bool { counts_toward(judged, @top_dbar, @bottom_dbar) }

spec fn Level.shows(self, bin: Bin) -> Bool {
  bin == Bin { top: @top_dbar, bottom: @bottom_dbar, good_scans: @good_scans, mean: @mean() }
}

// The claims include rules 1 to 5 of NOTES.md.
fn levels_of(cast: [Judged], settings: Settings) -> List<Level> {
  spec size = settings.bin_size

  // A bin is emitted exactly when it has enough good scans.
  claim every level in result {
    level.good_scans == scans_between(cast, level.top_dbar, level.bottom_dbar).size
      and level.good_scans >= settings.min_scans
  }

  claim every index in 0..=binning.deepest_index {
    if scans_between(cast, size * index, size * index + size).size >= settings.min_scans {
      any level in result { level.top_dbar == size * index }
    }
  }

  // Its averages are those of the good scans inside its bounds, so no spike is in them.
  claim every level in result {
    is_mean_of(level.mean(), scans_between(cast, level.top_dbar, level.bottom_dbar))
  }

  // Its salinity and density are those of its own averages.
  claim every level in result {
    level.mean().is_in_range() and level.water() == seawater.water_at(level.mean())
  }

  // Together they never hold more scans than are good.
  claim result.sum(level => level.good_scans) <= cast.count(judged => judged.verdict is :good)

  // Bins lie on a fixed grid, from the surface down, and no scan is in two.
  claim every level in result {
    level.top_dbar.units % size.units == 0 and level.bottom_dbar == level.top_dbar + size
  }

  claim every i in 0..result.size {
    every j in 0..i {
      result[j].bottom_dbar <= result[i].top_dbar
        and every judged in cast { not (result[i].holds(judged) and result[j].holds(judged)) }
    }
  }

  // The flags go by the densities that a scientist is shown.
  claim every i, level in result {
    level.is_inversion
      == (i > 0
        and result[i - 1].potential_density_kg_m3 - level.potential_density_kg_m3
          > settings.inversion_threshold)
  }

  // Nobody is sent to look for an inversion in a stable column of water.
  claim if result.map(level => level.potential_density_kg_m3).is_sorted() {
    every level in result { not level.is_inversion }
  }

  bins = binning.bin_averages(cast, settings.bin_size, settings.min_scans)
  var levels = List<Level>()
  for at, bin in bins {
    invariant levels.size == at and every i in 0..at { levels[i].shows(bins[i]) }

    water = seawater.water_at(bin.mean)
    is_inversion = levels.last() is some(above)
      and above.potential_density_kg_m3 - water.potential_density > settings.inversion_threshold
    levels.push(Level {
      top_dbar: bin.top,
      bottom_dbar: bin.bottom,
      good_scans: bin.good_scans,
      pressure_dbar: bin.mean.pressure,
      temperature_c: bin.mean.temperature,
      conductivity_s_m: bin.mean.conductivity,
      salinity: water.salinity,
      potential_density_kg_m3: water.potential_density,
      is_inversion,
    })
  }

  levels
}
