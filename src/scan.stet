// A raw cast's scans, and the range outside which one is set aside. The proofs rest on these.

// Readings are exact, so a pressure on a bin's bound, or a jump of just the limit, always falls on
// the same side. The range is far wider than any sea's, so that a wild scan doesn't cost a ship its
// whole upload.
pub type Fixed = Decimal(6)
pub type Reading = Fixed where -1_000_000 <= it <= 1_000_000

// Pressure is in dbar, temperature in °C (ITS-90), and conductivity in S/m.
pub data Scan { pressure: Reading, temperature: Reading, conductivity: Reading }

// A scan as the ship sent it, with none for a reading that's missing.
pub data RawScan { pressure: Reading?, temperature: Reading?, conductivity: Reading? }

// More than two hours at 24 scans a second.
pub const max_scans = 200_000

// Whether an instrument in the water could have measured this.
pub fn Scan.is_in_range(self) -> Bool {
  0 <= @pressure <= 10_000 and -2.5 <= @temperature <= 40 and 0 <= @conductivity <= 9
}

// Returns the scan, unless a reading is missing or out of range. Only these are compared and
// averaged.
pub fn RawScan.if_in_range(self) -> Scan? {
  // No number ever stands in for a missing reading.
  claim every scan: Scan {
    (result == some(scan))
      == (scan.is_in_range()
        and @pressure == some(scan.pressure)
        and @temperature == some(scan.temperature)
        and @conductivity == some(scan.conductivity))
  }

  scan = Scan {
    pressure: try @pressure,
    temperature: try @temperature,
    conductivity: try @conductivity,
  }

  if scan.is_in_range() { scan } else { none }
}
