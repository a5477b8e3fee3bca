// Reaches a scene's database directly, behind the server's back.
import tasks
import server/db
import server/scenarios { wait }
import server/test_db

// For `time`, a job for a cast at `station` waits once it has read its settings, since it has to
// delete the old bins. The lab's later jobs and writes wait behind it.
pub fn while_bins_are_held(station: Str, time: Duration, scene: concurrent fn()) {
  _ = tasks.map_index(2, i => {
    if i == 0 {
      hold_bins(station, time)
    } else {
      wait(200ms)
      scene()
    }

    i
  })
}

fn hold_bins(station: Str, time: Duration) {
  with db.Pool = db.new_pool(), db.Db = test_db.of_scene() {
    db.transaction_no_retry(tx => {
      _ = tx.execute_all<Int>(db.unchecked("""
        select good_scans from bin
        where cast_id in (select id from ctd_cast where station = {station}) for update
        """))
      wait(time)
    })
  }
}
