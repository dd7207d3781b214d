// One stretch that a job spent in the queue. A job waits once in each of its runs.
import sql { Row }
import ./timeline { Instant, Turn }

// The turn in which a job left the queue. Both fields are none while it's still there.
pub data Exit { revision: Int?, at: Moment? } where (revision is none) == (at is none)

pub Exit is Row {
  revision as "left_revision"
  at as "left_at"
}

pub const no_exit = Exit { revision: none, at: none }

pub fn Exit.new(turn: Turn) -> Exit { Exit { revision: turn.revision, at: turn.at } }

// A job that was first heard of by its finish joins the queue and leaves it in the same turn.
pub data Wait is Row { joined_revision: Int, exit: Exit, ended_in_start: Bool }
  where not (exit.revision is some(left) and left < joined_revision)

// True if the job was in the queue as that revision left it.
pub spec fn Wait.covers(self, revision: Int) -> Bool {
  @joined_revision <= revision and not (@exit.revision is some(left) and left <= revision)
}

pub spec fn Wait.overlaps(self, other: Wait, now: Instant) -> Bool {
  later = max(@joined_revision, other.joined_revision)
  later <= now.revision and @covers(later) and other.covers(later)
}

pub spec fn Wait.ends_just_after(self, instant: Instant) -> Bool {
  @exit.revision is some(left) and left == instant.revision + 1 and @exit.at == instant.at
}

// This is just before the turn in which it left, which may have changed its groups' figures.
pub fn Wait.departure(self) -> Instant? {
  Instant { revision: (try @exit.revision) - 1, at: try @exit.at }
}
