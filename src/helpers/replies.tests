// Reads and checks what the server replied.
import csv
import json
import server/scenarios { Reply }
import ../profile { Counts, Level }
import ../scan { Fixed }

// Returns the cells in one column of a downloaded sheet.
pub fn column(sheet: Str, name: Str) -> List<Text> {
  var reader = csv.named_reader(sheet, ','), cells = List<Text>()
  while reader.next() { cells.push(reader.get(name) else panic("no such column")) }
  cells
}

pub fn is_refused_as(reply: Reply, code: Str) -> Bool {
  reply.status() == 400 and reply.contains("\"{code}\"")
}

pub fn is_refused_as_queued(reply: Reply) -> Bool {
  reply.status() == 409 and reply.contains(`"reprocessing"`) and reply.contains("again shortly")
}

pub fn counts(shown: Reply) -> Counts { json.decode<Counts>(shown.json_at("cast.counts")) }

// Each bin's top, its good scans and their mean pressure.
pub fn bins(shown: Reply) -> List<(Fixed, Int, Fixed)> {
  json.decode<List<Level>>(shown.json_at("profile"))
    .map(level => (level.top_dbar, level.good_scans, Fixed(level.pressure_dbar)))
}
