// Which week's figures explain a job that left the queue around Monday midnight, when use halves.
//
// It's the week of the turn in which the job left, unless a queue still gave the job in a later
// one. That can happen because a turn is dated when its write begins, but nobody sees it until it
// commits. Each of the three requests has its part:
// 1. The write is dated in the week that it arrived in (`time_of_write`). Its turn has that time,
//    or the last turn's if that's later.
// 2. A queue that's given in a later week than the last turn's saves a note (`needs_note`). It
//    takes no turn, so it neither waits for writes nor holds them up.
// 3. The comparison goes by the last note that had both jobs, if that's from a later week than the
//    turn (`as_of`).
import server/db { Tx }
import server/row
import ./access
import ./timeline { Instant }
import ./usage

// ## The write

// A request may wait for a connection before its transaction begins. If midnight passes meanwhile,
// it stays in the week that it arrived in, since nobody may have been given a queue in the next.
pub fn time_of_write(edit tx: Tx, arrived: MonotonicTime) -> Moment {
  began_at = row.required(tx.one<Moment>("select now()"))
  arrived_at = began_at - (Clock.monotonic() - arrived)
  if usage.week_of(arrived_at) < usage.week_of(began_at) { arrived_at } else { began_at }
}

// ## The queue

// True if a queue as of `now` has to be noted before it's given. That's seldom, since any turn in
// its week shows as much.
pub fn needs_note(edit tx: Tx, now: Instant) -> Bool {
  if last_note(edit tx, 0, now.revision) is some(noted) {
    // The clock has been set back, so that note would outweigh this queue unless it has one too.
    if noted.week() > now.week() { return true }
    if noted.week() == now.week() and noted.revision == now.revision { return false }
  }

  timeline.last_turn(edit tx).week() < now.week()
}

// One revision can be given in several weeks, if nobody writes or the clock is set back. Only the
// last of those queues is ever explained, so its note replaces theirs, even with an earlier time.
pub fn save_note(now: Instant) {
  _ = db.beside_the_request(() => db.execute("""
    insert into {access.queue_notes_to_save()} (revision, at) values ({now.revision}, {now.at})
    on conflict (revision) do update set at = excluded.at
    """))
}

// Returns the last queue that was noted at one of these revisions, or between them.
fn last_note(edit tx: Tx, first: Int, last: Int) -> Instant? {
  tx.one<Instant>("""
    select revision, at from {access.queue_notes()}
    where revision between {first} and {last} order by revision desc limit 1
    """)
}

// ## The comparison

// Returns the time whose figures explain two jobs at `when`, their occasion. `both_arrived` is the
// revision in which the newer one arrived.
pub fn as_of(edit tx: Tx, when: Instant, both_arrived: Int, now: Instant) -> Moment {
  // It's the occasion's own time, or that of a queue which was noted in a later week.
  claim if succeeds and result != when.at {
    usage.week_of(result) > when.week()
      and any last_note(_, _, _) returned noted { noted?.at == result }
  }

  // If both are still waiting, they're explained by the queue that would be given now. A note from
  // a later week could only be left from before the clock was set back.
  if when.revision >= now.revision { return when.at }

  // A note from the same week has the same figures, so the turn's own time stands.
  noted = last_note(edit tx, both_arrived, when.revision) else return when.at
  if noted.week() > when.week() { noted.at } else { when.at }
}
