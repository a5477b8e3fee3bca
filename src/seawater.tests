import ./scan { Fixed, Reading }

// The check values that are published with the formulas.
expect salinity(1.0, 15.0, 0.0).to_fixed(6) == "35.000000"
expect salinity(1.2, 20.0, 2_000.0).to_fixed(6) == "37.245628"
expect salinity(0.65, 5.0, 1_500.0).to_fixed(6) == "27.995347"
expect salinity(1.888091, 40.0, 10_000.0).to_fixed(4) == "40.0000"
expect adiabatic_gradient(40.0, 40.0, 10_000.0).to_fixed(10) == "0.0003255976"
expect potential_temperature(40.0, 40.0, 10_000.0).to_fixed(5) == "36.89073"
expect surface_density(0.0, 5.0).to_fixed(5) == "999.96675"
expect surface_density(0.0, 25.0).to_fixed(5) == "997.04796"
expect surface_density(35.0, 5.0).to_fixed(5) == "1027.67547"
expect surface_density(35.0, 25.0).to_fixed(5) == "1023.34306"

test "a scan's units are converted to the paper's" {
  // 40 °C on IPTS-68, and a conductivity ratio of 1.888091.
  water = water_at(Scan { pressure: 10_000, temperature: 39.990402, conductivity: 8.102554 })
  expect water == Water { salinity: 40, potential_density: 1022.9302 }
}

// ## Water like a coastal cast's
// These values were written from memory of their sources, before the code was run on them.

fn salinity_at(pressure: Reading, temperature: Reading, conductivity: Reading) -> Derived {
  water_at(Scan { pressure, temperature, conductivity }).salinity
}

// The example in the GSW toolbox's help for gsw_SP_from_C, which takes ITS-90 as a scan does.
test salinity_at {
  10, 28.7856, 3.45487  => 20.0099
  50, 28.4329, 3.47275  => 20.2655
  125, 22.8103, 3.48605 => 22.9815
  250, 10.26, 3.4681    => 31.2045
  600, 6.8863, 3.4568   => 34.0323
  1_000, 4.4036, 3.456  => 36.4003
}

// EOS-80's table of density at the surface, between pure water and the open sea.
expect surface_density(5.0, 10.0).to_fixed(3) == "1003.612"
expect surface_density(10.0, 10.0).to_fixed(3) == "1007.501"
expect surface_density(10.0, 20.0).to_fixed(3) == "1005.793"
expect surface_density(20.0, 10.0).to_fixed(3) == "1015.269"
expect surface_density(20.0, 20.0).to_fixed(3) == "1013.362"

// The cast in that toolbox's help for gsw_C_from_SP and gsw_sigma0. TEOS-10 shares no coefficient
// with EOS-80, and they differ by under 0.01 kg/m³ in such water.
test "a shelf cast's densities agree with TEOS-10's" {
  for (scan, expected) in [
    (Scan { pressure: 10, temperature: 28.7856, conductivity: 5.64126 }, 1021.7979),
    (Scan { pressure: 50, temperature: 28.4329, conductivity: 5.631619 }, 1022.0522),
    (Scan { pressure: 125, temperature: 22.8103, conductivity: 5.067037 }, 1023.8930),
    (Scan { pressure: 250, temperature: 10.26, conductivity: 3.813452 }, 1026.6676),
    (Scan { pressure: 600, temperature: 6.8863, conductivity: 3.505658 }, 1027.1074),
  ] {
    expect (F64(water_at(scan).potential_density) - expected).abs() < 0.01
  }
}

// A plain version, in the form of the paper's routines SAL78, ATG and SVAN. It shares no code with
// seawater.stet, and raises the water to the surface in many small steps.
fn plain_salinity(conductivity: F64, t: F64, p: F64) -> F64 {
  r = conductivity / 4.2914
  rt35 = (((1.0031e-9 * t - 6.9698e-7) * t + 1.104259e-4) * t + 2.00564e-2) * t + 0.6766097
  c = ((3.989e-15 * p - 6.370e-10) * p + 2.070e-5) * p
  b = (4.464e-4 * t + 3.426e-2) * t + 1.0
  a = -3.107e-3 * t + 0.4215
  x = (r / (rt35 * (1.0 + c / (b + a * r)))).sqrt()
  dt = t - 15.0
  ((((2.7081 * x - 7.0261) * x + 14.0941) * x + 25.3851) * x - 0.1692) * x
    + 0.0080
    + dt / (1.0 + 0.0162 * dt) * (
      ((((-0.0144 * x + 0.0636) * x - 0.0375) * x - 0.0066) * x - 0.0056) * x + 0.0005
    )
}

fn plain_gradient(s: F64, t: F64, p: F64) -> F64 {
  ds = s - 35.0
  by_p2 = (-2.1687e-16 * t + 1.8676e-14) * t - 4.6206e-13
  by_p = (2.7759e-12 * t - 1.1351e-10) * ds
    + ((-5.4481e-14 * t + 8.733e-12) * t - 6.7795e-10) * t
    + 1.8741e-8
  at_surface = (-4.2393e-8 * t + 1.8932e-6) * ds
    + ((6.6228e-10 * t - 6.836e-8) * t + 8.5258e-6) * t
    + 3.5803e-5
  (by_p2 * p + by_p) * p + at_surface
}

fn plain_potential_density(s: F64, in_place: F64, p: F64) -> F64 {
  var t = in_place
  step = p / 100.0
  for left in reverse 0..100 {
    halfway = t - plain_gradient(s, t, step * F64(left + 1)) * step / 2.0
    t -= plain_gradient(s, halfway, step * (F64(left) + 0.5)) * step
  }

  r1 = ((((6.536332e-9 * t - 1.120083e-6) * t + 1.001685e-4) * t - 9.095290e-3) * t + 6.793952e-2)
      * t
    - 28.263737
  r2 = (((5.3875e-9 * t - 8.2467e-7) * t + 7.6438e-5) * t - 4.0899e-3) * t + 8.24493e-1
  r3 = (-1.6546e-6 * t + 1.0227e-4) * t - 5.72466e-3
  (4.8314e-4 * s + r3 * s.sqrt() + r2) * s + r1 + 1028.106331
}

test "from a river's mouth to the slope, a scan's water is the plain version's" {
  for pressure in [0, 3, 20, 75, 200, 1_000] {
    for temperature in -2..=32 {
      for step in 0..=65 {
        scan = Scan {
          pressure: Fixed(pressure),
          temperature: Fixed(temperature),
          conductivity: Fixed(0.1) * step,
        }

        (t, p) = (F64(temperature) * 1.00024, F64(pressure))
        s = max(plain_salinity(F64(scan.conductivity), t, p), 0.0)

        // Rounding to 4 places accounts for 0.00005.
        water = water_at(scan)
        expect (F64(water.salinity) - s).abs() < 0.000051
        expect (F64(water.potential_density) - plain_potential_density(s, t, p)).abs() < 0.000051
      }
    }
  }
}

// ## The ends of the range

test "fresh water near freezing has no salinity, and has a density" {
  water = water_at(Scan { pressure: 1, temperature: 0, conductivity: 0 })
  expect water == Water { salinity: 0, potential_density: 999.8426 }
}

test "every corner of the range has a density" {
  water = water_at(Scan {
    pressure: each(0, 10_000),
    temperature: each(-2.5, 40),
    conductivity: each(0, 0.000001, 9),
  })

  expect water.salinity >= 0 and 990 < water.potential_density < 1_200
}

type SeaPressure = Fixed where 0 <= it <= 10_000
type SeaTemperature = Fixed where -2.5 <= it <= 40
type SeaConductivity = Fixed where 0.01 <= it <= 8.9

test "water that conducts better is saltier and denser" (
  pressure: SeaPressure,
  temperature: SeaTemperature,
  conductivity: SeaConductivity,
) {
  fresher = water_at(Scan { pressure, temperature, conductivity })
  saltier = water_at(Scan { pressure, temperature, conductivity: conductivity + 0.1 })
  expect saltier.salinity > fresher.salinity
  expect saltier.potential_density > fresher.potential_density
}
