// Reaches a scene's database directly, behind the server's back.
import tasks
import server/db
import server/scenarios { wait }
import server/test_db

// One row, with the number of casts and the number of bins in all labs.
pub fn row_counts() -> List<List<Text?>> {
  test_db.rows("select (select count(*) from ctd_cast), (select count(*) from bin)")
}

// Every cast and bin in full, to show that nothing has changed.
pub fn all_rows() -> List<List<Text?>> {
  test_db.rows("select c::text from ctd_cast c union all select b::text from bin b order by 1")
}

// The cast gets no job, so it stays queued.
pub fn leave_queued(id: Str) {
  with db.Pool = db.new_pool(), db.Db = test_db.of_scene() {
    db.transaction(tx => {
      tx.must_change(db.unchecked("update ctd_cast set is_queued = true where id::text = {id}"))
    })
  }
}

// For `time`, a job for a cast at `station` waits once it has read its settings, since it has to
// delete the old bins. The lab's later jobs and writes wait behind it.
pub fn while_bins_are_held(station: Str, time: Duration, scene: concurrent fn()) {
  _ = tasks.map_index(2, i => {
    if i == 0 {
      hold_bins(station, time)
    } else {
      wait(200ms)
      scene()
    }

    i
  })
}

fn hold_bins(station: Str, time: Duration) {
  with db.Pool = db.new_pool(), db.Db = test_db.of_scene() {
    db.transaction_no_retry(tx => {
      _ = tx.execute_all<Int>(db.unchecked("""
        select good_scans from bin
        where cast_id in (select id from ctd_cast where station = {station}) for update
        """))
      wait(time)
    })
  }
}
