# Notes

## Open questions about the spec
1. **Does a sanitized pile stay sanitized once it cools?** Here it does, since compost cures before
   it leaves. A cool or unread day only breaks a run that isn't finished.
2. **Do parts of days count?** Not here. The day that material arrives doesn't count, and nor does
   today, since a cool reading may still come. So three days means three whole calendar days.
3. **Which requirements apply after they change?** The current ones, to every pile and all of its
   readings. So raising them can take sanitation away, and lowering them can grant it: a typo of 5.5
   for 55 makes cold piles releasable at once. The alternative is to judge each day by the stricter
   of the current policy and the one that was in force that day.
4. **May a mistaken batch or merge be struck out?** Here a supervisor may, and the piles get back
   what they had earned. Unless the mass has gone since, the service can't tell that from striking
   out a real one. It keeps who did it and why, for an auditor to judge. The alternative is to start
   the count over anyway.
5. **May supervisors do yard work, and may workers read the history?** Here both may. So one
   supervisor can record the readings that they then approve a release on, even for past days. The
   alternative is to require a second supervisor for such a release.
6. **Is a weight that's corrected upward fresh material?** Not here. So a supervisor can correct a
   sanitized batch of 1 kg to 1,000,000 kg, even after it has left, and release the rest at once. The
   alternative is to start the count over, or to require a second supervisor.
7. **May a correction leave an earlier release short?** Here it may, if later batches cover the total.
   Release a batch of 100 kg, add another, and the first can be struck out. That only ever lowers
   what can be released. The alternative is to refuse it, which would keep a wrong weight on record.
8. **Do several turns on one day each count?** Here they do, and so does one that's sent twice without
   an `Idempotency-Key`. The alternative is to count one a day.
9. **Should a pile's history show corrections to the piles that were merged into it?** Here it doesn't,
   though they change its mass. An auditor has to follow each merge to its source's history.
10. **What if the machine's clock is wrong?** Nothing notices. Readings that are logged while it's
    ahead count for those days when they come, and a batch holds its pile back until its day, unless
    it's struck out. The alternative is to refuse changes while the latest entry is in the future.

## What must always hold
1. No compost leaves without an unbroken run of hot days that has the required turns. A cool day or
   a day without readings breaks the run.
2. Fresh material or a merge starts the count over, whatever the parts had earned.
3. No more is released than was weighed in, less what was lost, even across merges, corrections and
   simultaneous approvals.
4. Only a supervisor approves a release, sets the requirements or corrects a record. An auditor
   changes nothing, and someone without a token sees nothing.
5. Every change is in the history with who made it, and nothing there is ever altered or lost.
   What the history says was done, was done.
6. Nothing is for a later day. A release, a merge and a worker's record are always for today.
7. A release is final, and keeps the policy and the run that it was approved on, even if a later
   correction undoes that run.
8. A correction changes a batch's or a loss's weight or a reading's temperature, or strikes out any
   record but a release.
9. A windrow that was merged away takes no new records, unless that merge is struck out.
10. A merge is struck out only if every pile that the source has been part of has had at least the
    source's mass ever since. Material that came later can't pass for the source's.

## Other rules
- No release is approved until a supervisor has set a policy. There's no default.
- A run that's long enough but short of turns goes on until it has them. A turn on a day that doesn't
  qualify doesn't count.
- A batch that's entered late still discards the hot readings and turns that were logged before it,
  so enter a paper log in order. The windrow then shows `readings_discarded`, and a supervisor can
  enter them again. A cool reading spoils its day whenever it was logged.
- A late entry can't be for a day before 2000.
- Changing `TIME_ZONE` leaves recorded days as they are.
- A weight is 1 to 1,000,000,000 whole kilograms. A temperature is -50 to 120 °C with at most one
  decimal, and a finer one is refused and not rounded. A text has at most 1,000 bytes.
- A loss can't be more than the windrow has. Neither a loss nor a release restarts the count.
- The name of a windrow that was merged away stays taken. One that's merely empty can be filled again.
- To mend a record's day or windrow, strike it out and enter it again.
- A corrected weight doesn't restart the count. It follows the material through later merges, and is
  refused if any windrow on the way would be left with less than nothing. Its entry is in the history
  of the record's own windrow, and the merges' entries keep the weights that they had at the time.
- Compost that comes back after a release is a new batch.
- Once a windrow has 100,000 records, a worker's reading is refused if the windrow already has that
  temperature for that day. Nothing else is held back, so a full windrow can still be found cool.
  Correcting a reading there also stands for its repeats, which weren't kept.
- A release reads all that its windrow has ever had. Somewhere past a million records, that takes too
  long, and it's refused with 422. Merge the pile into a new windrow, which starts the count over.
- The server won't start if one token is listed for two roles.
