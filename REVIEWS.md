# Reviews

## 2027-01-08, at fa35d92

**No bug found.** All of this was tried on the built program, on Postgres 15.

- **Against a separate model** with exact fractions: 25 random histories of 350 steps on two copies, with marks, requeues, changes of head and weeks passing. Every queue, total and refusal agreed, and so did 33,752 comparisons.
- **Repeats, races and restarts:** 12,000 jobs from 64 callers, with every mark and report sent twice, while the two copies were killed 43 times. Totals, holds, marks and the queue came out exact.
- **Odd input:** bodies, ids, names, finish times and idempotency keys, callers with no rights, and a token that's replaced while its mark is half sent.
- **Limits:** a cluster with 10^14 minutes used and 10^13 held, 1,000 nested groups, and 200,000 waiting jobs with 150 readers at once.
- **An upgrade** from the build before marks, with both builds running.

### For the owner to decide

README.md or NOTES.md allows each of these, but each could hurt a user. The worst are first.

1. **Should an administrator be able to correct a finish?** One that was posted with 10^10 minutes in place of 100 stayed, and the correction got 409. That much takes about six months to fade to 100, and counts against every group above it.
2. **Should a requeue that overtakes its start be accepted?** It got 409, and the late start then left the job running, out of the queue and holding 1,000 minutes. The start of run 2 got 409 too. A hold never lapses, so that lasts until the scheduler repeats the requeue or finishes the job.
3. **Should a start without `?run=` be refused once a job has gone back?** It got 200, but the job stayed in the queue and held nothing, so a scheduler that forgets `run` could start it twice.
4. **Should a job that has run be charged if it's canceled?** A job was started, requeued and canceled, and its group was charged nothing. Unless the scheduler also reports a finish, a researcher gets those minutes free.
5. **Should an administrator be able to set the service's time back?** With its stored time put a year ahead, as one write under a wrong clock would leave it, a group's 10^10 minutes faded to 0. A further million that it finished that day also weighed 0, and its job led the queue.
6. **Should depth or requests be limited?** A head nested their 1,000 groups. While eight finishes at a time were posted at the bottom, another faculty's submissions took up to 8 s, where 12 ms is usual. With 200,000 jobs waiting, 40 readers slowed the scheduler's queue from 0.3 s to as much as 3 s. No request failed.
7. **Should the build before marks be kept from starting?** Beside the new one, it gave a queue with c ahead of the urgent h. Once c had started, the new build said that h had ranked ahead, and that the scheduler had started c "first anyway".
8. **Should a start that arrives after its finish count?** It got 409, and the comparison had `started_out_of_turn` false for a short job that had jumped the queue.
9. **Should names that look alike be refused?** A head renamed their group "B " beside its sibling "B", and the explanation then seemed to compare B with itself.
10. **Should a comparison show the mark that decided?** After a started job was unmarked, its comparison said "it was marked urgent", with `urgent` false on both sides. This is the open question in NOTES.md.

### What's called proved

Two slips about marks, made in a scratch copy, left every claim proved. The tests caught both.

- `comparison.as_waiting`, which the claims share with the code, used a job's present mark in place of its past one.
- `jobs.find_or_add` cleared a job's mark on a repeated submission. Having it save new jobs as urgent left every claim proved too.

## 2027-01-08, second review, at 6247f9e

**One small bug found.** This review looked where the first didn't, on the built program and Postgres 15.

### Bug: at Monday midnight, an explanation can contradict the last queue that had both jobs

**Input.** A, B and C are under the cluster, with 1 share each. On Sunday, A finishes 1,000 minutes, and B starts a job that holds 700. A submits a and B submits b, so the queue is b, a. At 23:59:59.965 UTC, send 12 finishes for C at once, and `POST /jobs/b/cancel` right behind them. Keep reading `GET /queue` until the cancel is answered, and then ask for `GET /comparison?a=a&b=b`.

**Right answer.** The last queue that had both jobs was as of Monday 00:00:00.054, and it was a, b, since A had faded to 500. By rule 6 in NOTES.md, the comparison must agree with it and put a ahead.

**What it did.** It put b ahead, as of Sunday 23:59:59.978.

**How often.** It happened in 4 of 6 tries. With four finishes 1,000 groups down, sent at 23:59:59.4 and the cancel 0.1 s later, it happened in 3 of 3. A start in place of the cancel did the same in 3 of 3, and wasn't called out of turn. It was only seen for a report that was sent before midnight and answered after it.

To reach midnight, the database's clock was shifted and left running. That took a `now()` of `pg_catalog.now()` plus an offset, in a schema ahead of `pg_catalog` on the role's search path.

### What else was tried

- **A failing database link:** 2,000 jobs from 12 callers, with about 10,000 connections cut partway through. Every failure was a 503, and after retries the groups, totals, holds and queue were exact. A copy that was frozen or cut off during a write held the other up for 3 s.
- **Backup and restore:** the queue, the groups and 1,770 comparisons were the same afterwards, and Postgres still refused a wrong total.
- **Races outside jobs:** the last places in a head's quota, one name for 32 siblings, 32 new tokens for one account, two administrators shutting each other out, and four copies starting on an empty database.
- **Growth through the API alone:** 20,000 siblings, 1,000 levels with the longest names, and then 4,000 jobs.
- **Edges:** finish times either side of Monday, with offsets and nanoseconds, paging during writes, damaged page cursors, odd queries and group patches, a head of the whole cluster, and callers that hang up during a finish.

### For the owner to decide

None of these is in the first review's list. The documents allow them or don't say, but each could hurt a user. The worst are first.

1. **Should submitting the id of a job that has ended be refused?** A canceled job that was submitted again got 201, but never joined the queue. So did a new job with a finished one's id and other figures. Its start got 200 and held nothing, and its finish got 409, so its 9,000 minutes were never charged. A scheduler whose ids wrap round or are reset would meet this.
2. **Should README.md say what to do after a restore?** A head who had been shut out since the backup could change their group again with the old token. A new group also took the id of one that was lost, and was charged the 5,000 minutes of the lost group's job.
3. **Should replacing someone end the rights that they gave out?** A faculty's head made themselves head of one of its labs, was removed from the faculty, and could still mark that lab's jobs. An administrator who was shut out could still change shares through a second account that they had made.
4. **Should a finish that's dated just ahead count in its own week?** A million minutes that finished at 00:00:01 on Monday, by a scheduler whose clock was 3 s fast, were halved at once. That group then ranked ahead of a sibling with 600,000 minutes and the same `finished_at`, posted after midnight.
5. **Should a scheduler that followed its queue be said to have jumped it?** It read u1, u2, v1, and started the first two in that order. The comparison said that v1 had ranked ahead, and that u2 was started "first anyway". The same was said of a job that led on Sunday at 23:59:59 and was started just after midnight.
6. **Should a `run` in the wrong place be refused?** A start with `{"run": 2}` as its body, or with `?Run=2`, got 200 and left the job waiting. A cancel with `?run=1` canceled a job in run 2.
7. **Should a trace of old use outweigh any number of shares?** A group with a million shares, which had used one minute 13 weeks earlier, ranked behind an idle one with 1 share. Two groups with the same jobs, some posted 17 weeks late and in a different order, differed by 1/65,536 of a minute, and that put the younger first.
8. **Should Postgres refuse to delete a running job?** One that was moved to another group and deleted by hand in SQL left its 10 minutes held, with no job to end them. No route can do this.
