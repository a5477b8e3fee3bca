// A stored cast, and its profile.
import json { AsText, Json }
import sql { Row }
import uuid { Uuid }
import ./code { CruiseCode, StationCode, VesselCode }
import ./profile { Counts, Settings }

// `settings` are those that its profile was made with.
pub data Cast {
  id: Uuid,
  cruise: CruiseCode,
  station: StationCode,
  number: Int,
  vessel: VesselCode,
  uploaded_at: Moment,
  settings: AsText<Settings>,
  counts: Counts,
}

pub Cast is Json
pub Cast is Row

// Every column but the raw scans, which are large.
pub const cast_columns: Sql = """
  id, cruise, station, number, vessel, uploaded_at, settings,
  scans, spikes, out_of_range, bins, inversions
  """
