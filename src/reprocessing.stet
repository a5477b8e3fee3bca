// Makes a cruise's profiles again from its raw casts. A cruise may have hundreds, so each is a job.
import json { Json }
import sql { Row }
import uuid { Uuid }
import server/db { Tx }
import server/http { Accepted }
import server/jobs
import server/jobs_sql { Queue }
import server/owned { Tenant }
import server/verbs { Verbs }
import ./access { Scientist }
import ./casts
import ./code { CruiseCode }
import ./cruises
import ./downcast { Trim }
import ./readings

pub fn add_routes(edit router: http.Router<Text>) {
  router.change("POST /cruises/:cruise/reprocess", queue_cruise)
  router.background(run_jobs)
}

data QueuedCast { id: Uuid }
QueuedCast is Json { is_saved = true }

data Reprocessing {}

Reprocessing is Queue<Tenant> {
  name = "reprocessing"
  Value = QueuedCast
}

data Queued is Json { queued: Int }

fn queue_cruise(scientist: Scientist, edit tx: Tx, cruise: CruiseCode) -> Accepted<Queued> {
  _ = cruises.settings_of(edit tx, scientist.cruises(), cruise)
  ids = tx.execute_all<Uuid>("""
    update {scientist.queueable_casts()} set is_queued = true
    where cruise = {cruise} and not is_queued returning id
    """)
  for id in ids {
    Reprocessing {}.add(edit tx, scientist.lab, QueuedCast { id })
  }

  Accepted(Queued { queued: ids.size })
}

fn run_jobs() {
  // A lab's jobs take turns for its lock, so a second at once would only hold up its uploads. One
  // that was given up would leave its cast queued for good.
  options = jobs.Options { max_concurrent: 2, max_concurrent_per_owner: 1, give_up: :not_ever }
  Reprocessing {}.run_calls(:exact, (lab: Tenant, job: jobs.Job<QueuedCast>) => {
    db.transaction(tx => reprocess(lab, edit tx, job.value.id))
  }, options)
}

data Waiting is Row { cruise: CruiseCode, trim: Trim }

fn reprocess(lab: Tenant, edit tx: Tx, id: Uuid) {
  job = access.admit_job(lab, edit tx)

  // The cast may have been deleted, or done by a try that ended in a crash.
  cast = tx.execute_one<Waiting>("""
    update {job.casts()} set is_queued = false, bad_flags = {readings.current_flags}
    where id = {id} and is_queued returning cruise, first_scan, last_scan
    """)
    else return
  settings = cruises.settings_of(edit tx, job.cruises(), cast.cruise)
  casts.remake_profile(edit tx, job.casts(), id, settings, cast.trim)
}
