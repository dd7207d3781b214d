# Notes

## Rules that must always hold
1. If my group outranks its sibling, all of our waiting jobs are ahead of all of theirs.
2. Of two siblings, the one with fewer faded plus held minutes for its share goes first.
3. A group's processor minutes are exactly those of the finished jobs beneath it. No job is lost or charged twice.
4. Creating subgroups never improves a group's standing against its siblings.
5. Every waiting job is in the queue, once.
6. The explanation that I'm given for two jobs agrees with the last queue that had both, however often either has gone back, and even at Monday midnight. A queue that nobody read counts as the last one. So if a job leads on Sunday, and its start reaches the service after midnight or is overtaken by a write that did, it's explained by Monday's figures, even if the last queue that anyone was given was Sunday's.
7. Nobody changes a group's shares but an administrator or the head of a group above it.
8. Once an account has been given a new token, nothing more is saved with its last one.
9. A group's held minutes are exactly those of the running jobs in and beneath it, however reports are repeated, delayed or raced.
10. Of one group's waiting jobs, the urgent ones come first, and each kind goes oldest first.
11. Nobody changes a job's mark but an administrator, or the head of its group or of one above it.
12. A submission that gets 201 leaves its job waiting or running.
13. A run's start and requeue leave the job waiting in its next run, in whichever order and however often they arrive.

## Other rules
These are the ones that neither SPEC.md nor README.md gives.

### Ranking
- Faded use is rounded down to 1/65,536 of a minute. Recorded and held minutes are never rounded.
- A hold never fades or lapses. It only ends when its job finishes or goes back.
- In a tie, a group's own jobs count as older than its subgroups. What's inside the siblings is never looked at.
- A job's age is that of its submission, whenever it was marked.
- An idle group costs its siblings nothing. A new subgroup has no use, so it goes ahead of its busier siblings, which lets a head reorder the jobs inside their own group.

### Jobs
- A job's id is 1 to 100 letters, digits or `_-.:`, and doesn't begin with a dot.
- A submission is refused first for a body that no job could have (400), and then for an id that has ended (409 `job_ended`), even if it names an unknown group.
- A job's figures never change, so submitting it again with others gets 409. A null figure is the same as leaving it out, and a job that's first heard of by its finish has none.
- Only a waiting job can be canceled. Any job can be finished, even one that was canceled or never queued. Both are for the whole job, whichever run it's in, and only a finish is charged.
- A start or a requeue for a later run gets 409, and a requeue for an ended job's present run gets 409 `not_running`. An empty `run` gets 400, and one in the body isn't read.
- A job begins as not urgent, and keeps its mark once it has ended. There's no limit on marks.
- A mark is refused first for an unknown job (404), then for its caller (403), its body (400, even for `{}`) and a job that has ended (409, even with the mark that it has).
- A job has 0 to 10^10 processor minutes, and the whole cluster's total stops at 10^14.
- `finished_at` may be up to five minutes ahead of the database's clock. One that's later, or before 1970, is refused.

### Explanations
- An explanation gives faded minutes to two places, or exactly if the rounded figures wouldn't bear it out. It only mentions a side's held minutes if it had some.
- The reason goes by the marks that the two jobs had then, so the `urgent` that's shown for a side's `job` may differ from the mark that decided.
- A start is explained by the standings just before it was reported, so the scheduler should report it promptly.
- A job didn't start out of turn if its requeue overtook its start, since it never left the queue. Nor did one that finished with no start reported, as the other job may have started unreported too.

### Groups and accounts
- A group can't be moved or deleted.
- There's no limit on the tree's depth, or on an account's requests.
- Names have 1 to 100 characters. Accounts have different names, and so do siblings. A stored name that a new one couldn't have stays as it is, and a `PATCH` may repeat it.
- To shut someone out, give their account a new token. A write that was on its way gets 401, but a read may finish. Account 1 has only `ADMIN_TOKEN`.

### The clock
- A jump in the database's clock refuses no write. If the clock is set back, the service's time stands still at that of its last write until the clock catches up. A read never moves it.
- A write is dated in the week that it reached the service, to within a round trip or two to the database, or that of the write before it if that's later. A queue is dated when it's read. So if a job's start is dated Sunday, but a queue gave it on Monday before that was saved, a comparison's `as_of` is after its `started_at`.
