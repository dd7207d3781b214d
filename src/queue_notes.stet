// Which week's figures a queue was given with, where the turns' times don't show it.
//
// A turn is dated when its write begins, but nobody sees it until it commits. So a job can
// leave in a turn of Sunday's, and still be in a queue that's given on Monday. That queue leaves a
// note for the job's comparisons. It takes no turn, so it neither waits for writes nor holds them
// up.
import server/db { Tx }
import ./access
import ./timeline { Instant }

// True if a queue as of `now` has to be noted before it's given. That's seldom, since any turn in
// its week shows as much.
pub fn is_needed(edit tx: Tx, now: Instant) -> Bool {
  if last_between(edit tx, 0, now.revision) is some(noted) {
    if noted.week() > now.week() { return true }  // The clock has been set back.
    if noted.week() == now.week() and noted.revision == now.revision { return false }
  }

  timeline.last_turn(edit tx).week() < now.week()
}

pub fn save(now: Instant) {
  _ = db.beside_the_request(() => db.execute("""
    insert into {access.queue_notes_to_save()} (revision, at) values ({now.revision}, {now.at})
    on conflict (revision) do update set at = excluded.at
    """))
}

// Returns the last queue that was noted at one of these revisions, or between them.
pub fn last_between(edit tx: Tx, first: Int, last: Int) -> Instant? {
  tx.one<Instant>("""
    select revision, at from {access.queue_notes()}
    where revision between {first} and {last} order by revision desc limit 1
    """)
}
