import ./helpers/samples { as_raw }

// Three scans in each bin, at 10 °C, so the water that conducts less is lighter.
fn cast_of(layers: [(Reading, Reading)]) -> List<RawScan> {
  layers.flat_map(((pressure, conductivity)) => {
    List.filled(3, RawScan { pressure, temperature: 10, conductivity })
  })
}

fn flags(scans: [RawScan], settings: Settings) -> List<Bool> {
  process(scans, settings).levels.map(level => level.is_inversion)
}

test "each fall in density is flagged, even across a gap" {
  scans = cast_of([(0.5, 3.5), (1.5, 3.4), (2.5, 3.3), (3.5, 3.6), (90.5, 3.5)])
  expect flags(scans, Settings {}) == [false, true, true, false, true]
  expect process(scans, Settings {}).counts.inversions == 3
}

test "a fall of just the threshold isn't flagged" {
  scans = cast_of([(0.5, 3.5), (1.5, 3.49)])
  levels = process(scans, Settings {}).levels
  fall = levels[0].potential_density_kg_m3 - levels[1].potential_density_kg_m3
  expect flags(scans, Settings { inversion_threshold: fall }) == [false, false]
  expect flags(scans, Settings { inversion_threshold: fall - 0.0001 }) == [false, true]
}

test "finer bins hide a steady inversion, until the threshold is lowered with them" {
  warming = List.filled_by(100, at => RawScan {
    pressure: Fixed(0.1) * at,
    temperature: 10 + Fixed(0.01) * at,
    conductivity: 3.5,
  })

  fine = Settings { bin_size: 0.2, min_scans: 2 }
  for (settings, bins, inversions) in [
    (Settings {}, 10, 9),
    (fine, 50, 0),
    (Settings { ..fine, inversion_threshold: 0.006 }, 50, 49),
  ] {
    counts = process(warming, settings).counts
    expect counts.bins == bins and counts.inversions == inversions
  }
}

test "a bin that isn't emitted is compared with nothing" {
  light = RawScan { pressure: 1.5, temperature: 10, conductivity: 3.46 }
  scans = cast_of([(0.5, 3.5)]) + [light] + cast_of([(2.5, 3.501)])
  expect flags(scans, Settings { inversion_threshold: 0 }) == [false, false]
  expect flags(scans, Settings { inversion_threshold: 0, min_scans: 1 }) == [false, true, false]
}

// Whether the second of two layers is flagged. Each is a temperature and a conductivity.
fn is_unstable(upper: (Reading, Reading), lower: (Reading, Reading)) -> Bool {
  scans = List.filled(3, RawScan { pressure: 2.5, temperature: upper.0, conductivity: upper.1 })
    + List.filled(3, RawScan { pressure: 40.5, temperature: lower.0, conductivity: lower.1 })
  flags(scans, Settings {})[1]
}

test is_unstable {
  (2, 1), (8, 3.3)        => false  // Cold river water lies on warm sea water.
  (8, 3.3), (2, 1)        => true
  (20, 4.4), (10, 3.5)    => false  // Cooler water conducts less, but is denser.
  (10, 3.5), (20, 4.4)    => true
  (0.5, 0.01), (4, 0.011) => false  // Fresh water is densest at 4 °C.
  (4, 0.011), (0.5, 0.01) => true
  (10, 3.5), (10, 3.495)  => true  // In place, the weight of 38 dbar would hide this.
}

test "a spike leaves the profile as if the scan had never been taken" {
  calm = cast_of([(0.5, 3.5), (1.5, 3.51), (2.5, 3.52)])
  wild = each(
    RawScan { pressure: 1.5, temperature: 25, conductivity: 3.51 },
    RawScan { pressure: 1.5, temperature: 10, conductivity: 0.2 },
    RawScan { pressure: 500, temperature: 10, conductivity: 3.51 },
  )

  var spiked = copy calm
  spiked.insert(each(0..=calm.size), wild)
  profile = process(spiked, Settings { min_scans: 1 })
  expect profile.levels == process(calm, Settings { min_scans: 1 }).levels
  expect profile.counts == Counts { scans: 10, spikes: 1, out_of_range: 0, bins: 3, inversions: 0 }
}

test "any cast can be processed with any settings" (
  whole: List<Scan>,
  others: List<RawScan>,
  settings: Settings,
) {
  scans = whole.map(as_raw) + others
  profile = process(scans, settings)
  counts = profile.counts
  outside_downcast = counts.in_air + counts.soak + counts.loops + counts.upcast
  good_scans = scans.size - counts.spikes - counts.out_of_range - outside_downcast
  expect profile.levels.sum(level => level.good_scans) <= good_scans
  for level in profile.levels {
    water = seawater.water_at(Scan {
      pressure: level.pressure_dbar,
      temperature: level.temperature_c,
      conductivity: level.conductivity_s_m,
    })

    expect water
      == Water { salinity: level.salinity, potential_density: level.potential_density_kg_m3 }
  }
}
