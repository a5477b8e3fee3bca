// What becomes of each scan. Only the good ones are averaged.
import ./scan { RawScan, Scan }

// src/despike.stet gives each scan one of the first three. src/downcast.stet may then give one of
// the last four to a scan that was good.
pub type Verdict = good | spike | out_of_range | in_air | soak | loop | upcast

pub data Judged { raw: RawScan, verdict: Verdict }
  where (verdict is :out_of_range) == (raw.if_in_range() is none)

pub fn Judged.if_good(self) -> Scan? {
  if @verdict is :good { @raw.if_in_range() } else { none }
}
