# Notes

## Open questions
- In older data that's short, may a later batch that brought the balance back up be struck out? Say
  100 kg was released from nothing, and two batches of 100 kg followed. Without the first, the
  shortfall is no larger but lasts longer, and the second would drop out of tracing. That's taken as
  deepening it, so it's refused, and names that batch's own entry.
- How is the day or the windrow of a batch mended once its mass has gone? It can't be struck out any
  more (rule 19), and a correction changes only its weight (rule 8), so for now it stays as logged.

## What must always hold
1. No compost leaves without an unbroken run of hot days that has the required turns. A cool day or
   a day without readings breaks the run.
2. Fresh material or a merge starts the count over, whatever the parts had earned.
3. No more is released than was weighed in, less what was lost, even across merges, corrections and
   simultaneous approvals.
4. Only a supervisor approves or recalls a release, cancels a recall, sets the requirements, or
   corrects or restores a record. An auditor changes nothing, and someone without a token sees
   nothing.
5. Every change is in the history with who made it, and nothing there is ever altered or lost.
   What the history says was done, was done.
6. Nothing is for a later day. A release and a worker's record, even a merge, are always for the day
   that they're logged.
7. A release is final, and keeps the policy and the run that it was approved on, even if a later
   correction undoes that run.
8. A correction changes a batch's or a loss's weight or a reading's temperature, or strikes out any
   record but a release.
9. A windrow that was merged away takes no new records, unless that merge is struck out.
10. A merge is struck out only if every pile that the source has been part of has had at least the
    source's mass ever since. Material that came later can't pass for the source's.
11. However many turns are logged for one day, they count as one. Logging a turn again never makes a
    pile releasable if that day already had one that counted.
12. Nobody can set a required temperature below 40 °C.
13. A release is shown as sound exactly when its windrow's records, as now corrected, show a run that
    sanitized the pile by the release's day, under its evidence's policy. The records that count are
    those logged before the release, and those logged since for a day before its own. So a new
    policy, passing days and material added for its day or later never change its standing.
14. A release lists a batch exactly when that batch's filter lists the release, and no merge loses a
    batch whose pile still had mass.
15. A release has one current recall at most, and the history keeps every recall and cancellation.
    Neither those nor doubt alters its entry or frees its mass.
16. Only a record that's struck out at present is restored. It comes back under its own number, just
    as it was when it was last struck out, and the history keeps the strike and the restoration.
17. Striking out a record and restoring it straight away leaves every balance, sanitation, standing
    and trace as it was, unless another of these rules refuses the restoration.
18. No merge or restoration leaves a merge's source with a batch, a merge, a loss or a release that
    was logged after that merge or is for a later day, or with a reading for a later day. The merged
    pile's count and tracing would miss them. So dating a merge never passes raw waste or hides a
    cool day.
19. No change takes a windrow below 0 kg at any point in its log, following its records as corrected
    in the order logged. Where older data is already short, no change deepens that.

## Other rules
- A sanitized pile stays so as it cools, since compost cures before it leaves. A cool or unread day
  only breaks a run that isn't finished.
- Only whole calendar days count. The day that material arrives doesn't, and nor does today, since a
  cool reading may still come.
- No release is approved until a supervisor has set a policy. There's no default.
- The current policy applies to every pile and all of its past days. So raising it can take
  sanitation away, and lowering it can grant it.
- A supervisor's policy below 40 °C gets 400 `bad_request`, with the `field` `celsius` and the limit.
  Anyone else's gets 403. A colder one that's already saved is shown as it was written, and if it's
  the current one, it stays in force until a supervisor sets another.
- A run's turns are the number of its days that have a turn that counts. A further turn that day is
  accepted and kept in the history, and the day stays turned while any that counts isn't struck out.
- Piles that were logged when every turn counted are judged at one a day too. Their earlier releases
  keep their evidence, which may show more turns than that.
- A run that's long enough but short of turns goes on until it has them, so a policy may ask for more
  turns than days. A turn on a day that doesn't qualify doesn't count.
- Nothing takes a second supervisor. One may do yard work, enter past days, and then approve a release
  on those records. Workers may read the history.
- A supervisor may strike out a batch or a merge whose mass hasn't gone, and the piles get back what
  they had earned.
- A batch or a merge that's entered late still discards the hot readings and turns that were logged
  before it, so enter a paper log in order. The windrow then shows `readings_discarded`, and a
  supervisor can enter them again. A cool reading spoils its day whenever it was logged.
- A merge that would break rule 18 gets 409 `source_in_use`, which names one such entry. That goes
  for today's too, if the source has a record from when the clock was ahead. A turn never blocks one.
- A late entry can't be for a day before 2000.
- The machine's clock is trusted. Readings that are logged while it's ahead count for those days when
  they come, and a batch holds its pile back until its day, unless it's struck out.
- Changing `TIME_ZONE` leaves recorded days as they are.
- A weight is 1 to 1,000,000,000 whole kilograms. A reading is -50 to 120 °C, and a policy 40 to
  120 °C. Either has at most one decimal, and a finer one is refused and not rounded. A text has at
  most 1,000 bytes.
- A loss can't be more than the windrow has. Neither a loss nor a release restarts the count.
- The name of a windrow that was merged away stays taken. One that's merely empty can be filled again.
- To mend a record's day or windrow, strike it out and enter it again, if rule 19 lets it go.
- A corrected weight doesn't restart the count, even if it's higher. It follows the material through
  later merges, whose entries keep the weights that they had at the time.
- A correction or a restoration that would break rule 19, in its own windrow or a pile that it went
  into, gets 409 `not_enough_mass`. The message names the first such windrow, and the first entry
  there that would be left short.
- A correction is in the history of its record's own windrow, and not of the piles that it was later
  merged into. An auditor follows each merge to its source's history.
- A restoration is refused with 409 if it would break a rule above:
  - `not_enough_mass`, for a loss that would break rule 19, even straight after its strike.
  - `merged_away`, for a merge whose source is in another merge by now, and for a record that rule 18
    keeps out of a windrow that's merged away. That windrow's other records can be restored.
  - `source_in_use`, for a merge whose source has a record that rule 18 forbids. A hot reading counts
    too, since a correction or a new policy could make it a cool one.
  - `future_day`, for a record that was logged while the clock was ahead, until its day comes. That
    holds even straight after its strike, since rule 6 outranks rule 17.
- A restored merge brings what its source has as now corrected, even if a weight there was corrected,
  struck out or restored in the meantime. Its restoration also has `from`, and is in both windrows'
  histories.
- Tracing follows a windrow's records as now corrected, in the order logged. So a loss or a merge
  that's entered late moves the balance where it was logged, and a merge weighs what its source is
  now found to have had left, whatever its entry says.
- A balance that an older version left below 0 kg keeps its batches, as one above does. A merge that
  arrives at exactly 0 kg begins a new pile, even if it brings nothing.
- A batch or a merge that's logged after a release, for that same day, adds nothing to it and raises
  no doubt.
- Any release can be recalled, and its recall cancelled, sound or not, and even if its windrow was
  merged away. Neither entry can be corrected or struck out. Cancelling without a current recall gets
  409 `not_recalled`.
- A list refuses a parameter that it doesn't take, even an empty one, and names the first. A bad value
  for one that it takes is refused before that, and a 404 after. Other routes ignore their query.
- A filter with an empty value, as in `?batch=`, is malformed and gets 400.
- Compost that comes back after a release is a new batch.
- Once a windrow has 100,000 records, a worker's reading is refused if the windrow already has that
  temperature for that day. Nothing else is held back, so a full windrow can still be found cool.
  Correcting a reading there also stands for its repeats, which weren't kept.
- A release reads all that its windrow has ever had. Somewhere past a million records, that takes too
  long, and it's refused with 422. Merge the pile into a new windrow, which starts the count over.
  Correcting a weight likewise reads the later batches, merges, losses and releases, but no readings.
- The server won't start if one token is listed for two roles.
