// Writes take turns, across all copies of the server. Every finished job changes the root's total,
// so most of them would have to anyway.
import sql { Row }
import server/db { Tx }
import server/row
import ./midnight
import ./usage { Week }

// A point in the service's history. Each turn has the next revision, and time never goes back.
pub data Instant is Row { revision: Int, at: Moment }
pub Instant is Ordered

pub fn Instant.week(self) -> Week { usage.week_of(@at) }

pub fn now(edit tx: Tx) -> Instant {
  row.required(tx.one<Instant>("select revision, greatest(at, now()) as at from timeline"))
}

pub fn last_turn(edit tx: Tx) -> Instant {
  row.required(tx.one<Instant>("select revision, at from timeline"))
}

// Shows that this transaction has its turn, so that what it reads from here on is still true when
// it commits. Writing to an account, a group or a job needs one.
pub check Turn { pub revision: Int, pub at: Moment }

// A route calls this through `access.begin_write`.
pub fn take_turn(edit tx: Tx, arrived: MonotonicTime) -> Turn {
  at = midnight.time_of_write(edit tx, arrived)
  next = row.required(tx.execute_one<Instant>("""
    update timeline set revision = revision + 1, at = greatest(at, {at}) returning revision, at
    """))
  Turn { revision: next.revision, at: next.at }
}
