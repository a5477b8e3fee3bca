import ./scan { Fixed }

// The check values that are published with the formulas.
expect salinity(1.0, 15.0, 0.0).to_fixed(6) == "35.000000"
expect salinity(1.2, 20.0, 2_000.0).to_fixed(6) == "37.245628"
expect salinity(0.65, 5.0, 1_500.0).to_fixed(6) == "27.995347"
expect salinity(1.888091, 40.0, 10_000.0).to_fixed(4) == "40.0000"
expect adiabatic_gradient(40.0, 40.0, 10_000.0).to_fixed(10) == "0.0003255976"
expect potential_temperature(40.0, 40.0, 10_000.0).to_fixed(5) == "36.89073"
expect surface_density(0.0, 5.0).to_fixed(5) == "999.96675"
expect surface_density(0.0, 25.0).to_fixed(5) == "997.04796"
expect surface_density(35.0, 5.0).to_fixed(5) == "1027.67547"
expect surface_density(35.0, 25.0).to_fixed(5) == "1023.34306"

test "a scan's units are converted to the paper's" {
  // 40 °C on IPTS-68, and a conductivity ratio of 1.888091.
  water = water_at(Scan { pressure: 10_000, temperature: 39.990402, conductivity: 8.102554 })
  expect water == Water { salinity: 40, potential_density: 1022.9302 }
}

test "fresh water near freezing has no salinity, and has a density" {
  water = water_at(Scan { pressure: 1, temperature: 0, conductivity: 0 })
  expect water == Water { salinity: 0, potential_density: 999.8426 }
}

test "every corner of the range has a density" {
  water = water_at(Scan {
    pressure: each(0, 10_000),
    temperature: each(-2.5, 40),
    conductivity: each(0, 0.000001, 9),
  })

  expect water.salinity >= 0 and 990 < water.potential_density < 1_200
}

type SeaPressure = Fixed where 0 <= it <= 10_000
type SeaTemperature = Fixed where -2.5 <= it <= 40
type SeaConductivity = Fixed where 0.01 <= it <= 8.9

test "water that conducts better is saltier and denser" (
  pressure: SeaPressure,
  temperature: SeaTemperature,
  conductivity: SeaConductivity,
) {
  fresher = water_at(Scan { pressure, temperature, conductivity })
  saltier = water_at(Scan { pressure, temperature, conductivity: conductivity + 0.1 })
  expect saltier.salinity > fresher.salinity
  expect saltier.potential_density > fresher.potential_density
}
