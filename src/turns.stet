// Work that may keep a database connection for long takes turns. It queues in this server before
// it takes one, since a crowd that waited in the database would leave none for other callers.
import error
import server/db { Tx }
import server/http
import server/slots

// ## Queues

// Each route that queues has these. The limit covers both the wait and the work. A route that sets
// its own limit doesn't use up the other routes' slots while it waits.
pub const options = http.Options { time_limit: 30s }

pub type Queue = uploads(request_id: Text) | renames | replacements(account_id: Int) | reports

// `overdue` is logged for a call whose turn didn't come.
data Terms { key: Text, at_once: Int, per_account: Int? = none, overdue: Literal }

fn Queue.terms(self) -> Terms {
  match self {
    // Each of these three goes on to take a lock, so a second at once could only wait for that.
    :uploads(id) => Terms {
      key: "request {id}",
      at_once: 1,
      overdue: "Other uploads to this request took too long.",
    }
    :renames => Terms { key: "renames", at_once: 1, overdue: "Other renames took too long." }
    :replacements(id) => Terms {
      key: "token {id}",
      at_once: 1,
      overdue: "Other replacements of this token took too long.",
    }

    // This leaves most of the default pool of 16 connections, and no account gets all of the turns.
    :reports => Terms {
      key: "reports",
      at_once: 6,
      per_account: 3,
      overdue: "Other reports took too long.",
    }
  }
}

// Does the work when its turn comes, or fails with 503.
pub fn run<R>(queue: Queue, work: fn() -> R fails error.Error) -> R {
  terms = queue.terms()

  // The wait needs no timeout of its own, since the limit in `options` ends it.
  slots.run_when_free(terms.key, () => terms.at_once, forever, terms.per_account, work)
    else fail error.unavailable("{terms.overdue}")
}

// ## Locks
// Servers don't share their queues, so they take turns by locks, which last until the transaction
// ends. An upload locks its request's row, and every advisory lock is here. Their keys must never
// collide, or change while an older build may be running. Postgres keeps keys of one number apart
// from keys of two, and the accounts' ids have all of the first kind.

// Returns false at once if `lock_token` has the lock, or is waiting for it.
pub fn try_share_token(edit tx: Tx, account_id: Int) -> Bool {
  tx.one<Bool>("select pg_try_advisory_xact_lock_shared({account_id})") == some(true)
}

// It's a read, since a write would be sent along with the commit, and be saved even after time ran
// out.
pub fn lock_token(edit tx: Tx, account_id: Int) {
  _ = tx.one<Int>("select 1 from pg_advisory_xact_lock({account_id})")
}

pub fn lock_names(edit tx: Tx) { tx.execute("select pg_advisory_xact_lock(1, 1)") }
