// Reads and checks what the server replied.
import csv
import json
import server/scenarios { Reply }
import ../casts { Cast }
import ../profile { Counts, Level }
import ../scan { Fixed, RawScan }

// Returns the cells in one column of a downloaded sheet.
pub fn column(sheet: Str, name: Str) -> List<Text> {
  var reader = csv.named_reader(sheet, ','), cells = List<Text>()
  while reader.next() { cells.push(reader.get(name) else panic("no such column")) }
  cells
}

pub fn is_refused(reply: Reply, status: Int, code: Str) -> Bool {
  reply.status() == status and reply.text_at("code") == code
}

pub fn is_refused_as_queued(reply: Reply) -> Bool {
  is_refused(reply, 409, "reprocessing") and reply.contains("again shortly")
}

pub fn counts(shown: Reply) -> Counts { json.decode<Counts>(shown.json_at("cast.counts")) }

// Each bin's top, its good scans and their mean pressure.
pub fn bins(shown: Reply) -> List<(Fixed, Int, Fixed)> {
  json.decode<List<Level>>(shown.json_at("profile"))
    .map(level => (level.top_dbar, level.good_scans, Fixed(level.pressure_dbar)))
}

// Returns the cast that's shown, having checked that its counts and profile are what these scans
// give under the settings and the trim that are shown with it.
pub fn checked_cast(shown: Reply, scans: [RawScan]) -> Cast {
  cast = json.decode<Cast>(shown.json_at("cast"))
  made = profile.process(scans, cast.settings.value, cast.trim)
  expect cast.counts == made.counts
  expect json.decode<List<Level>>(shown.json_at("profile")) == made.levels
  cast
}
