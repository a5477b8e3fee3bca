// Makes a cruise's profiles again from its raw casts. A cruise may have hundreds, so each is a job.
import json { AsText, Json }
import sql { Row }
import uuid { Uuid }
import server/db { Tx }
import server/http { Accepted }
import server/jobs
import server/jobs_sql { Queue }
import server/owned { Tenant }
import server/verbs { Verbs }
import ./access { Scientist }
import ./code { CruiseCode }
import ./cruises
import ./profile
import ./scan

pub fn add_routes(edit router: http.Router<Text>) {
  router.change("POST /cruises/:cruise/reprocess", queue_cruise)
  router.background(run_jobs)
}

data QueuedCast { id: Uuid }
QueuedCast is Json { is_saved = true }

data Reprocessing {}

Reprocessing is Queue<Tenant> {
  name = "reprocessing"
  Value = QueuedCast
}

data Queued is Json { queued: Int }

fn queue_cruise(scientist: Scientist, edit tx: Tx, cruise: CruiseCode) -> Accepted<Queued> {
  _ = cruises.settings_of(edit tx, scientist.cruises(), cruise)
  ids = scientist.mark_queued(edit tx, cruise)
  for id in ids {
    Reprocessing {}.add(edit tx, scientist.lab, QueuedCast { id })
  }

  Accepted(Queued { queued: ids.size })
}

fn run_jobs() {
  // A lab's jobs take turns for its lock, so a second at once would only hold up its uploads. One
  // that was given up would leave its cast queued for good.
  options = jobs.Options { max_concurrent: 2, max_concurrent_per_owner: 1, give_up: :not_ever }
  Reprocessing {}.run_calls(:exact, (lab: Tenant, job: jobs.Job<QueuedCast>) => {
    db.transaction(tx => reprocess(lab, edit tx, job.value.id))
  }, options)
}

data RawCast is Row { cruise: CruiseCode, raw_csv: Text }

// The bins, the counts and the settings change together, so a reader sees the old profile or the
// new one.
fn reprocess(lab: Tenant, edit tx: Tx, id: Uuid) {
  job = access.admit_job(lab, edit tx)

  // The cast may have been deleted, or done by a try that ended in a crash.
  raw = tx.one<RawCast>("select cruise, raw_csv from {job.casts()} where id = {id} and is_queued")
    else return
  settings = cruises.settings_of(edit tx, job.cruises(), raw.cruise)
  made = profile.process(scan.read_csv(raw.raw_csv), settings)

  tx.must_change("""
    update {job.casts()} set
      is_queued = false, settings = {AsText(settings)},
      spikes = {made.counts.spikes}, out_of_range = {made.counts.out_of_range},
      in_air = {made.counts.in_air}, soak = {made.counts.soak},
      loops = {made.counts.loops}, upcast = {made.counts.upcast},
      bins = {made.counts.bins}, inversions = {made.counts.inversions}
    where id = {id}
    """)
  bins = access.bins_of(job.casts()).under_parent(id)
  tx.execute("delete from {bins} where cast_id = {id}")
  _ = tx.insert_all(bins, made.levels)
}
