// Salinity (PSS-78) and density (EOS-80), from Fofonoff and Millard, "Algorithms for computation of
// fundamental properties of seawater", UNESCO Technical Papers in Marine Science 44, 1983.
// The private functions keep that paper's symbols and its temperature scale, which is IPTS-68.
import ./scan { Scan }

pub type Derived = Decimal(4)

// Practical salinity has no unit. Potential density is in kg/m³, and is the density that the water
// would have if it were raised to the surface.
pub data Water { salinity: Derived, potential_density: Derived }

// In S/m, at a salinity of 35, at 15 °C and at the surface.
const standard_conductivity = 4.2914
const ipts68_per_its90 = 1.00024

pub fn water_at(scan: Scan) -> Water {
  require scan.is_in_range()

  (t, p) = (F64(scan.temperature) * ipts68_per_its90, F64(scan.pressure))

  // In cold, fresh water the formula can dip just below zero, where density isn't defined.
  s = max(salinity(F64(scan.conductivity) / standard_conductivity, t, p), 0.0)
  Water {
    salinity: rounded(s),
    potential_density: rounded(surface_density(s, potential_temperature(s, t, p))),
  }
}

fn rounded(value: F64) -> Derived {
  Derived.from_float(value, :half_even) else panic("the formulas are finite for a scan in range")
}

// The coefficients begin with the constant term.
fn polynomial(x: F64, coefficients: [F64]) -> F64 {
  var value = 0.0
  for coefficient in reverse coefficients { value = value * x + coefficient }
  value
}

// r is the conductivity as a ratio of the standard one.
fn salinity(r: F64, t: F64, p: F64) -> F64 {
  temperature_ratio = polynomial(t, [0.6766097, 2.00564e-2, 1.104259e-4, -6.9698e-7, 1.0031e-9])
  pressure_ratio = 1.0 + polynomial(p, [0.0, 2.070e-5, -6.370e-10, 3.989e-15]) / (
    polynomial(t, [1.0, 3.426e-2, 4.464e-4]) + r * (4.215e-1 - 3.107e-3 * t)
  )
  root = (r / (pressure_ratio * temperature_ratio)).sqrt()
  at_15_degrees = polynomial(root, [0.0080, -0.1692, 25.3851, 14.0941, -7.0261, 2.7081])
  correction = polynomial(root, [0.0005, -0.0056, -0.0066, -0.0375, 0.0636, -0.0144])
  at_15_degrees + correction * (t - 15.0) / (1.0 + 0.0162 * (t - 15.0))
}

// How much water warms as it's compressed, in °C for each dbar.
fn adiabatic_gradient(s: F64, t: F64, p: F64) -> F64 {
  polynomial(p, [
    polynomial(t, [3.5803e-5, 8.5258e-6, -6.836e-8, 6.6228e-10])
      + (s - 35.0) * polynomial(t, [1.8932e-6, -4.2393e-8]),
    polynomial(t, [1.8741e-8, -6.7795e-10, 8.733e-12, -5.4481e-14])
      + (s - 35.0) * polynomial(t, [-1.1351e-10, 2.7759e-12]),
    polynomial(t, [-4.6206e-13, 1.8676e-14, -2.1687e-16]),
  ])
}

// Integrates that gradient from p up to the surface, in one Runge-Kutta step.
fn potential_temperature(s: F64, t: F64, p: F64) -> F64 {
  k1 = -p * adiabatic_gradient(s, t, p)
  k2 = -p * adiabatic_gradient(s, t + k1 / 2.0, p / 2.0)
  k3 = -p * adiabatic_gradient(s, t + k2 / 2.0, p / 2.0)
  k4 = -p * adiabatic_gradient(s, t + k3, 0.0)
  t + (k1 + 2.0 * k2 + 2.0 * k3 + k4) / 6.0
}

fn surface_density(s: F64, t: F64) -> F64 {
  polynomial(t, [999.842594, 6.793952e-2, -9.095290e-3, 1.001685e-4, -1.120083e-6, 6.536332e-9])
    + s * polynomial(t, [8.24493e-1, -4.0899e-3, 7.6438e-5, -8.2467e-7, 5.3875e-9])
    + s * s.sqrt() * polynomial(t, [-5.72466e-3, 1.0227e-4, -1.6546e-6])
    + s * s * 4.8314e-4
}
