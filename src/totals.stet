// Keeps the held and used minutes of a job's group, and of each one above it, in step with the job.
// A group is saved once in a turn at most, so a report calls just one of the two `pub` functions.
import server/db { Tx }
import ./group { Group, TooMuchHeld }
import ./job { Job }
import ./timeline { Turn }
import ./usage { Charge }

// Begins or ends the job's hold. Only beginning one can fail with TooMuchHeld.
pub fn move_hold(edit tx: Tx, turn: Turn, known: Job, changed: Job) {
  spec gained = changed.held_minutes() - known.held_minutes()
  claim before group.holding(_, change) { change == gained }
  claim if succeeds and gained != 0 { holds_were_saved(known.group_id, gained) }

  hold_change = changed.held_minutes() - known.held_minutes()
  if hold_change == 0 { return }

  lineage = group.lineage(edit tx, known.group_id)
  save_line(edit tx, turn, lineage, group.holding(lineage, hold_change))
}

// Ends any hold that the job had, and adds what it used.
pub fn charge(edit tx: Tx, turn: Turn, known: Job, finished: Job, used: Charge) {
  proved require finished.state == :finished
  spec gained = finished.held_minutes() - known.held_minutes()
  claim before group.holding(_, change) { change == gained }
  claim if succeeds { holds_were_saved(known.group_id, gained) }

  lineage = group.lineage(edit tx, known.group_id)
  released = group.holding(lineage, -known.held_minutes()) catch TooMuchHeld(_) {
    panic("a hold can always end")
  }

  save_line(edit tx, turn, lineage, group.charged(released, used))
}

fn save_line(edit tx: Tx, turn: Turn, line: [Group], updated: [Group]) {
  for at, was in line {
    invariant every done in 0..at {
      any group.save(_, _, old_row, saved) returned _ {
        line[done] == old_row and updated.get(done) == saved
      }
    }

    group.save(edit tx, turn, was, updated[at])
  }
}

// True if that group and each one above it was saved with just this change to its holds.
spec fn holds_were_saved(group_id: Int, gained: Int) -> Bool {
  any group.lineage(_, id) returned line {
    id == group_id and every at in 0..line.size { hold_was_saved(line, at, gained) }
  }
}

spec fn hold_was_saved(line: [Group], at: Int, gained: Int) -> Bool {
  own_gained = if at == line.size - 1 { gained } else { 0 }
  any group.save(_, _, was, saved) returned _ {
    line.get(at) == was
      and saved.holds() == (was.held_minutes + gained, was.own_held_minutes + own_gained)
  }
}
