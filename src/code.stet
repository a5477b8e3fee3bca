// The short names that people give to vessels, cruises and stations.

const allowed = ascii_set_where(c => c.is_letter() or c.is_digit() or c is '.' | '_' | '-')

pub type VesselCode = distinct Text where is_code(Str(it)), "must be a code, such as AT-42"
pub type CruiseCode = distinct Text where is_code(Str(it)), "must be a code, such as AT-42"
pub type StationCode = distinct Text where is_code(Str(it)), "must be a code, such as AT-42"

// A code is safe in a path and in a file's name, and no spreadsheet takes one for a formula.
fn is_code(text: Str) -> Bool {
  first = text.get(0) else return false
  (first.is_letter() or first.is_digit())
    and text.size <= 64
    and text.bytes.all(byte => allowed.has(byte))
}

test is_code {
  "AT-42_b.1"    => true
  "7"            => true
  ""             => false
  ".."           => false
  "-1"           => false
  "=A1"          => false
  "a/b"          => false
  "a b"          => false
  "é"            => false
  "a".repeat(64) => true
  "a".repeat(65) => false
}
