// Makes the server wait, by holding its database's locks from outside.
import sql
import server/db
import server/scenarios { wait }
import server/test_db

// A statement takes none of a test's time, so this is how to make some of the server's slow.
pub fn hold_lock(lock: sql.Statement, time: Duration) {
  var outsider = test_db.of_scene()
  outsider.idle_transaction_timeout = 2 * time
  with db.Pool = db.new_pool(), db.Db = outsider {
    db.transaction_no_retry(tx => {
      _ = tx.execute_and_count(lock)
      wait(time)
    })
  }
}
