// The route that gives the waiting jobs in order.
import json { Json }
import server/db
import server/http { SignedIn }
import server/verbs { Verbs }
import ./access { Caller }
import ./group { Group }
import ./midnight
import ./ranking { Ranking, Waiting }
import ./timeline

pub fn add_routes(edit router: http.Router<Caller>) {
  // The scheduler can't do without its queue, so a long one is finished even on a busy server.
  // Reading the rows counts toward `cpu`, so that's set to the request's whole time limit.
  roomy = http.Options { cpu: 30s, memory: 1 << 30, slow: :finish }
  router.with(roomy, routes => routes.read("GET /queue", show_queue))
}

type Limit = Int where it >= 1
data Wanted is http.Query { limit: Limit? = none }
data Queue is Json { as_of: Moment, waiting: Int, jobs: List<Waiting> }

// There are no pages, since the order could change between two of them.
fn show_queue(_: SignedIn<Caller>, request: http.Request, wanted: Wanted) -> Queue {
  (now, needs_note, groups, jobs) = db.snapshot(tx => {
    present = timeline.now(edit tx)
    (
      present,
      midnight.needs_note(edit tx, present),
      tx.all<Group>("select * from {access.groups()} order by id"),
      tx.all<Waiting>("""
        select id, group_id, arrived_revision, urgent from {access.jobs()}
        where state = 'waiting' order by arrived_revision
        """),
    )
  })

  if needs_note { midnight.save_note(now) }

  request.compute(() => {
    var ranked = Ranking(groups, jobs, now.week()).queue()
    if wanted.limit is some(limit) { ranked.truncate(limit) }
    Queue { as_of: now.at, waiting: jobs.size, jobs: ranked }
  })
}
