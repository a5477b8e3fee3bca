// Helpers for tests that build casts in which no reading is missing.
import ./scan { RawScan, Scan }

pub fn as_raw(scan: Scan) -> RawScan {
  RawScan {
    pressure: scan.pressure,
    temperature: scan.temperature,
    conductivity: scan.conductivity,
  }
}
