// The route by which a head marks a job urgent, and the marks that a job has had.
import json { Json }
import sql { Row }
import server/db { Tx }
import server/http { SignedIn }
import server/verbs { Verbs }
import ./access { Caller }
import ./group
import ./job { Job, JobId }
import ./timeline { Turn }

pub fn add_routes(edit router: http.Router<Caller>) { router.change("PATCH /jobs/:id", mark_job) }

data Mark is Json { urgent: Bool }

fn mark_job(caller: SignedIn<Caller>, edit tx: Tx, id: JobId, sent: http.Later<Mark>) {
  // A mark changes no group's figures.
  claim never uses access.groups_to_change

  turn = access.begin_write(edit tx, caller)
  known = job.find(edit tx, id)
  access.check_manages(caller, group.lineage(edit tx, known.group_id))

  marked = known.marked(sent.read().urgent)
  if marked != known { save(edit tx, turn, known, marked) }
}

// A job's mark as it was until a turn changed it.
data EarlierMark is Row { job_id: Text, urgent: Bool, replaced_revision: Int }

// Every change to a mark goes through here, so that an earlier queue can still be explained.
fn save(edit tx: Tx, turn: Turn, known: Job, marked: Job) {
  kept = EarlierMark { job_id: known.id, urgent: known.urgent, replaced_revision: turn.revision }
  tx.insert(access.earlier_marks_to_add(turn), kept)
  tx.save(access.jobs_to_mark(turn), known, marked)
}

// True if the job was urgent as that revision left it.
pub fn was_urgent(edit tx: Tx, known: Job, revision: Int) -> Bool {
  replaced = tx.one<Bool>("""
    select urgent from {access.earlier_marks()}
    where job_id = {known.id} and replaced_revision > {revision}
    order by replaced_revision limit 1
    """)
  replaced else known.urgent
}
