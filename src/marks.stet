// The route by which a head marks a job urgent.
import json { Json }
import server/db { Tx }
import server/http { SignedIn }
import server/verbs { Verbs }
import ./access { Caller }
import ./group
import ./job { Job, JobId }
import ./timeline { Turn }

pub fn add_routes(edit router: http.Router<Caller>) { router.change("PATCH /jobs/:id", mark_job) }

data Mark is Json { urgent: Bool }

fn mark_job(caller: SignedIn<Caller>, edit tx: Tx, id: JobId, sent: http.Later<Mark>) {
  turn = access.begin_write(edit tx, caller)
  known = job.find(edit tx, id)
  access.check_manages(caller, group.lineage(edit tx, known.group_id))

  marked = known.marked(sent.read().urgent)
  if marked != known { save(edit tx, turn, known, marked) }
}

fn save(edit tx: Tx, turn: Turn, known: Job, marked: Job) {
  tx.save(access.jobs_to_mark(turn), known, marked)
}
