# Notes

## Open questions
SPEC.md leaves these open. Each has the answer that the service gives today.

- **How fast does use fade?** A job counts in full in the week that it finished, and its weight halves each Monday at 00:00 UTC.
- **May a group that has subgroups also have jobs of its own?** Yes. Together they compete with its subgroups as one more sibling, which has the group's `own_shares`.
- **Who wins a tie?** The sibling with more shares, and then the older one. What's inside them is never looked at, since a new subgroup could then win the tie for its parent.
- **Should running jobs count as use?** They don't, as the spec only speaks of finished ones. So a group stays ahead, however many jobs it starts, until some of them finish.
- **Should a new subgroup start with no use?** It does, so it goes ahead of its busier siblings. That lets a head reorder jobs inside their own group, as changing shares does, but never outside it.
- **Who may see what?** Everyone who's signed in sees every group and job, since an explanation is about somebody else's job.

## Rules that must always hold
1. If my group outranks its sibling, all of our waiting jobs are ahead of all of theirs.
2. Of two siblings, the one that has used less for its share goes first.
3. A group's processor minutes are exactly those of the finished jobs beneath it. No job is lost or charged twice.
4. Creating subgroups never improves a group's standing against its siblings.
5. Every waiting job is in the queue, once.
6. The explanation that I'm given for two jobs agrees with the queue that they were in.
7. Nobody changes a group's shares but an administrator or the head of a group above it.
