// A scientist says where one cast's downcast lies, when the rule has guessed wrong.
import error
import uuid { Uuid }
import server/db { Tx }
import server/http
import server/verbs { Verbs }
import ./access { Scientist }
import ./casts { CastWithProfile }
import ./downcast { Trim }

pub fn add_routes(edit router: http.Router<Text>) {
  router.with(
    http.Options { cpu: casts.cpu_limit },
    group => group.change("PUT /casts/:id/trim", set_trim),
  )
}

// A queued cast stays queued, and its job then uses this trim.
fn set_trim(scientist: Scientist, edit tx: Tx, id: Uuid, trim: Trim) -> CastWithProfile {
  cast = casts.find(scientist, edit tx, id)
  check_fits(trim, cast.counts.scans)
  casts.remake_profile(edit tx, scientist.trimmable_casts(), id, cast.settings.value, trim)
  casts.show_cast(scientist, edit tx, id)
}

fn check_fits(trim: Trim, scans: Int) {
  (first, last) = (trim.first_scan else 1, trim.last_scan else scans)
  if max(first, last) > scans {
    fail error.bad_request("The cast's scans are numbered from 1 to {scans}.", code: "bad_trim")
  }

  if first > last {
    fail error.bad_request("The first scan is after the last.", code: "bad_trim")
  }
}
