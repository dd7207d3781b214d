# Notes

## Open questions
Each has the answer that the service gives today.

- **Should a queue that nobody read count as the last one?** It does, as in case 5 of the second review. Say a job leads on Sunday, and its start reaches the service after midnight, or is overtaken by a write that did. It's explained by Monday's figures, even if the last queue that anyone was given was Sunday's.

## Rules that must always hold
1. If my group outranks its sibling, all of our waiting jobs are ahead of all of theirs.
2. Of two siblings, the one with fewer faded plus held minutes for its share goes first.
3. A group's processor minutes are exactly those of the finished jobs beneath it. No job is lost or charged twice.
4. Creating subgroups never improves a group's standing against its siblings.
5. Every waiting job is in the queue, once.
6. The explanation that I'm given for two jobs agrees with the last queue that had both, however often either has gone back, and even at Monday midnight.
7. Nobody changes a group's shares but an administrator or the head of a group above it.
8. Once an account has been given a new token, nothing more is saved with its last one.
9. A group's held minutes are exactly those of the running jobs in and beneath it, however reports are repeated, delayed or raced.
10. Of one group's waiting jobs, the urgent ones come first, and each kind goes oldest first.
11. Nobody changes a job's mark but an administrator, or the head of its group or of one above it.
12. A submission that gets 201 leaves its job waiting or running.
13. A run's start and requeue leave the job waiting in its next run, in whichever order and however often they arrive.

## Other rules

### Ranking
- A finished job counts in full in the week that it finished, and its weight halves each Monday at 00:00 UTC.
- Faded use is rounded down to 1/65,536 of a minute. Recorded and held minutes are never rounded.
- A running job holds its processors times its time limit, or 0 if it has no figures. A hold never fades or lapses. It ends when the job finishes or goes back.
- A group that has subgroups may also have jobs of its own. Together they compete with its subgroups as one more sibling, which has their use, their holds and the group's `own_shares`.
- A tie goes to the sibling with more shares, and then to the older one. A group's own jobs count as older than its subgroups. What's inside the siblings is never looked at.
- A mark only orders a group's own jobs, and changes no group's figures. An urgent job's age is that of its submission, whenever it was marked.
- A new subgroup starts with no use, so it goes ahead of its busier siblings. That lets a head reorder jobs inside their own group, but never outside it.

### Jobs
- A job's id is 1 to 100 letters, digits or `_-.:`, and doesn't begin with a dot. Submitting the id of a canceled or finished job gets 409 `job_ended`, even for an unknown group. A body that no job could have gets 400 first.
- A job has both `processors` and `time_limit_minutes`, or neither, and they never change. A null figure is the same as leaving it out. Submitting it again with other figures gets 409. A job that's first heard of by its finish has none.
- Only a waiting job can be started or canceled. A waiting or running one can go back, and a requeue for an ended job's present run gets 409 `not_running`. Any job can be finished, even one that was canceled or never queued.
- A job that goes back is charged nothing, begins its next run, and keeps its age and its mark. It may be canceled like any waiting job, and its earlier runs are then only charged if the scheduler also reports its finish.
- A job begins as not urgent, and only marking changes that. There's no limit on marks. A canceled or finished job keeps its mark, and marking it gets 409, even with the mark that it has.
- A mark is refused for an unknown job first (404), then for its caller (403), its body (400) and the job's state (409). A body without `urgent` gets 400.
- A start or a requeue for an earlier run changes nothing, and one for a later run gets 409. An empty `run` gets 400, and one in the body isn't read. A cancel or a finish is for the whole job, whichever run it's in.
- A job has 0 to 10^10 processor minutes, and the whole cluster's total stops at 10^14. A job holds up to 10^10, and the whole cluster up to 10^13.
- `finished_at` may be up to five minutes ahead of the database's clock, and then counts in the present week. One that's later, or before 1970, is refused.

### Explanations
- An explanation gives faded minutes to two places, or exactly if the rounded figures wouldn't bear it out. It only mentions a side's held minutes if it had some.
- A later mark doesn't change the explanation of a queue that's past. The reason goes by the marks that the two jobs had in the last queue that had both, so two that never waited together still compare as `never_waited_together`. Each side's `job` is shown as it is now, so its `urgent` may differ from the mark that decided.
- A start is explained by the standings just before it was reported, so the scheduler should report it promptly.
- A job whose requeue overtakes its start never left the queue in that run, so it didn't start out of turn, and no explanation changes.
- A job that finishes with no start reported didn't start out of turn, as the other job may have started unreported too.

### Groups and accounts
- Everyone who's signed in sees every group and job.
- A group can't be moved or deleted, and a finished job can't be changed. An idle group costs its siblings nothing.
- There's no limit on the tree's depth, or on an account's requests.
- Names have 1 to 100 characters. Accounts have different names, and so do siblings. A stored name that a new one couldn't have stays as it is, and a `PATCH` may repeat it.
- A new token ends an account's last one, which is also how to shut someone out. A write that was on its way gets 401, but a read may finish. Account 1 has only `ADMIN_TOKEN`.

### The clock
- A jump in the database's clock refuses no write. If the clock is set back, the service's time stands still at that of its last write until the clock catches up.
- A write is dated in the week that it reached the service, to within a round trip or two to the database, or that of the write before it if that's later. A queue is dated when it's read. If a job's departure is dated Sunday, but a queue gave it with Monday's figures before that was saved, its comparisons have Monday's too. Their `as_of` can then be after its `started_at`.
- Reading the queue takes no turn, even at midnight, and never moves the service's time.
