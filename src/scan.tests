fn in_range(pressure: Reading, temperature: Reading, conductivity: Reading) -> Bool {
  Scan { pressure, temperature, conductivity }.is_in_range()
}

test in_range {
  0, -2.5, 0           => true
  10_000, 40, 9        => true
  -0.000001, 10, 3     => false
  10_000.000001, 10, 3 => false
  5, -2.500001, 3      => false
  5, 40.000001, 3      => false
  5, 10, -0.000001     => false
  5, 10, 9.000001      => false
}
