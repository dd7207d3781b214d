# Notes

## Open questions
SPEC.md leaves these open. Each has the answer that the service gives today.

- **How fast does use fade?** A job counts in full in the week that it finished, and its weight halves each Monday at 00:00 UTC.
- **May a group that has subgroups also have jobs of its own?** Yes. Together they compete with its subgroups as one more sibling, which has the group's `own_shares`.
- **Who wins a tie?** The sibling with more shares, and then the older one. What's inside them is never looked at, since a new subgroup could then win the tie for its parent.
- **Should running jobs count as use?** They don't, as the spec only speaks of finished ones. So a group stays ahead, however many jobs it starts, until some of them finish.
- **Should a new subgroup start with no use?** It does, so it goes ahead of its busier siblings. That lets a head reorder jobs inside their own group, as changing shares does, but never outside it.
- **Who may see what?** Everyone who's signed in sees every group and job, since an explanation is about somebody else's job.
- **Does "any depth" allow a limit, such as 50 levels?** There's none. Every write waits while a job is charged, at about 0.3 ms a level. So a head who nests their 1,000 groups and runs many short jobs at the bottom can slow the whole cluster to three finished jobs a second. Past about 100,000 levels, a charge would run out of time.
- **Should an account's requests be limited?** They aren't. Each change to a group keeps a row for good, so a head could add about 1 GB an hour. Each `GET /queue` ranks every job, so many researchers who ask at once delay the scheduler.
- **What if the database's clock was far ahead during a write?** The service's time stays there until the clock catches up, and jobs count as posted that late. If it's a year, they weigh nothing, so the queue goes by shares alone. Refusing writes after a long jump would prevent that, but would also stop a service that had only been idle.
- **Did a job start out of turn if it finishes with no start reported?** `started_out_of_turn` is false, as the other job may have started unreported too. If the scheduler nearly always reports starts, true would be the better guess.
- **Should names that look alike count as the same?** They're compared exactly, so "Physics" and "physics " can be siblings, and a name may have a line break. An account's may even be blank.

## Rules that must always hold
1. If my group outranks its sibling, all of our waiting jobs are ahead of all of theirs.
2. Of two siblings, the one that has used less for its share goes first.
3. A group's processor minutes are exactly those of the finished jobs beneath it. No job is lost or charged twice.
4. Creating subgroups never improves a group's standing against its siblings.
5. Every waiting job is in the queue, once.
6. The explanation that I'm given for two jobs agrees with the queue that they were in.
7. Nobody changes a group's shares but an administrator or the head of a group above it.
8. Once an account has been given a new token, nothing more is saved with its last one.

## Other rules
- A group can't be moved or deleted, and a finished job can't be changed. An idle group costs its siblings nothing.
- Names have 1 to 100 characters. Accounts have different names, and so do siblings.
- In a tie between equal shares, a group's own jobs count as older than its subgroups.
- A job's id is 1 to 100 letters, digits or `_-.:`, and doesn't begin with a dot. It's never reused, so a job that goes back in the queue needs a new one.
- Only a waiting job can be started or canceled. Any job can be finished, even one that was canceled or never queued.
- A job has 0 to 10^10 processor minutes, and the whole cluster's total stops at 10^14.
- `finished_at` may be up to five minutes ahead of the database's clock, and then counts in the present week. One that's later, or before 1970, is refused.
- Faded use is rounded down to 1/65,536 of a minute. Recorded minutes are never rounded.
- An explanation gives faded minutes to two places, or exactly if the rounded figures wouldn't bear it out.
- If the database's clock is set back, the service's time stands still at that of its last write until the clock catches up.
- A start is explained by the standings when it was reported, so the scheduler should report it promptly.
- A new token ends an account's last one, which is also how to shut someone out. A write that was on its way gets 401, but a read may finish. Account 1 has only `ADMIN_TOKEN`.
