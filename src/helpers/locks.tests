// Makes the server wait, by holding its database's locks from outside.
import sql
import tasks
import server/db
import server/scenarios { wait }
import server/test_db

// Holds up that request's uploads, as one that's slow to save does.
pub fn request_lock(id: Str) -> sql.Statement {
  "select id from request where id = {id} for update"
}

// Holds up renames, as a slow one on another server does.
pub fn names_lock() -> sql.Statement { "select pg_advisory_xact_lock(1, 1)" }

// A statement takes none of a test's time, so this is how to make some of the server's slow.
pub fn hold_lock(lock: sql.Statement, time: Duration) {
  var outsider = test_db.of_scene()
  outsider.idle_transaction_timeout = 2 * time
  with db.Pool = db.new_pool(), db.Db = outsider {
    db.transaction_no_retry(tx => {
      _ = tx.execute_and_count(lock)
      wait(time)
    })
  }
}

// Holds the lock for `time`. At 1 s, a crowd of `count` each do `member`, and at 2 s, `meanwhile`
// begins. Returns what they all returned.
pub fn while_crowded<A, B>(
  lock: sql.Statement,
  time: Duration,
  count: Size,
  member: concurrent fn(Int) -> A,
  meanwhile: concurrent fn() -> B,
) -> (List<A>, B) {
  (_, of_crowd, of_meanwhile) = tasks.all(
    () => hold_lock(lock, time),
    () => tasks.map_index(count, i => {
      wait(1s)
      member(i)
    }),
    () => {
      wait(2s)
      meanwhile()
    },
  )

  (of_crowd, of_meanwhile)
}
