# Reviews

## 2027-01-08, at fa35d92

**No bug found.** All of this was tried on the built program, on Postgres 15.

- **Against a separate model** with exact fractions: 25 random histories of 350 steps on two copies, with marks, requeues, changes of head and weeks passing. Every queue, total and refusal agreed, and so did 33,752 comparisons.
- **Repeats, races and restarts:** 12,000 jobs from 64 callers, with every mark and report sent twice, while the two copies were killed 43 times. Totals, holds, marks and the queue came out exact.
- **Odd input:** bodies, ids, names, finish times and idempotency keys, callers with no rights, and a token that's replaced while its mark is half sent.
- **Limits:** a cluster with 10^14 minutes used and 10^13 held, 1,000 nested groups, and 200,000 waiting jobs with 150 readers at once.
- **An upgrade** from the build before marks, with both builds running.

### For the owner to decide

README.md or NOTES.md allows each of these, but each could hurt a user. The worst are first.

1. **Should an administrator be able to correct a finish?** One that was posted with 10^10 minutes in place of 100 stayed, and the correction got 409. That much takes about six months to fade to 100, and counts against every group above it.
2. **Should a requeue that overtakes its start be accepted?** It got 409, and the late start then left the job running, out of the queue and holding 1,000 minutes. The start of run 2 got 409 too. A hold never lapses, so that lasts until the scheduler repeats the requeue or finishes the job.
3. **Should a start without `?run=` be refused once a job has gone back?** It got 200, but the job stayed in the queue and held nothing, so a scheduler that forgets `run` could start it twice.
4. **Should a job that has run be charged if it's canceled?** A job was started, requeued and canceled, and its group was charged nothing. Unless the scheduler also reports a finish, a researcher gets those minutes free.
5. **Should an administrator be able to set the service's time back?** With its stored time put a year ahead, as one write under a wrong clock would leave it, a group's 10^10 minutes faded to 0. A further million that it finished that day also weighed 0, and its job led the queue.
6. **Should depth or requests be limited?** A head nested their 1,000 groups. While eight finishes at a time were posted at the bottom, another faculty's submissions took up to 8 s, where 12 ms is usual. With 200,000 jobs waiting, 40 readers slowed the scheduler's queue from 0.3 s to as much as 3 s. No request failed.
7. **Should the build before marks be kept from starting?** Beside the new one, it gave a queue with c ahead of the urgent h. Once c had started, the new build said that h had ranked ahead, and that the scheduler had started c "first anyway".
8. **Should a start that arrives after its finish count?** It got 409, and the comparison had `started_out_of_turn` false for a short job that had jumped the queue.
9. **Should names that look alike be refused?** A head renamed their group "B " beside its sibling "B", and the explanation then seemed to compare B with itself.
10. **Should a comparison show the mark that decided?** After a started job was unmarked, its comparison said "it was marked urgent", with `urgent` false on both sides. This is the open question in NOTES.md.

### What's called proved

Two slips about marks, made in a scratch copy, left every claim proved. The tests caught both.

- `comparison.as_waiting`, which the claims share with the code, used a job's present mark in place of its past one.
- `jobs.find_or_add` cleared a job's mark on a repeated submission. Having it save new jobs as urgent left every claim proved too.
