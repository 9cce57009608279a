# Notes

No question about the spec is open.

## What must always hold
1. No compost leaves without an unbroken run of hot days that has the required turns. A cool day or
   a day without readings breaks the run, and fresh material or a merge starts the count over,
   whatever the parts had earned.
2. However many turns are logged for one day, they count as one. Logging a turn again never makes a
   pile releasable if that day already had one that counted.
3. Nobody can set a required temperature below 40 °C.
4. No change takes a windrow below 0 kg at any point in its log, following its records as corrected
   in the order logged. So no more is released than was weighed in, less what was lost, even across
   merges, corrections and simultaneous approvals. Nor can material that came later pass for a
   merge's source: a merge is struck out only if every pile that the source has been part of has had
   at least the source's mass ever since. Where older data is already short, no change deepens the
   shortfall, and making it last longer is deepening it.
5. A windrow has no *use after its merge*. It takes no new records while it's merged away, and no
   merge or restoration leaves it with a batch, a merge, a loss or a release that was logged after
   that merge or is for a later day, or with a reading for a later day. The merged pile's count and
   tracing would miss them. So dating a merge never passes raw waste or hides a cool day.
6. Only a supervisor approves or recalls a release, cancels a recall, sets the policy, or corrects or
   restores a record. An auditor changes nothing, and someone without a token sees nothing.
7. Every change is in the history with who made it, and nothing there is ever altered or lost. What
   the history says was done, was done.
8. Nothing is for a later day. A release and a worker's record, even a merge, are always for the day
   that they're logged.
9. A correction changes a batch's or a loss's weight or a reading's temperature, or strikes out any
   record but a release.
10. Only a record that's struck out at present is restored, under its own number and just as it was
    when it was last struck out. So striking out a record and restoring it straight away leaves every
    balance, sanitation, standing and trace as it was, unless another of these rules refuses that.
11. A release is final, and keeps the policy and the run that it was approved on, even if a later
    correction undoes that run. It has one current recall at most, and no doubt, recall or
    cancellation alters its entry or frees its mass.
12. A release is shown as sound exactly when its windrow's records, as now corrected, show a run that
    sanitized the pile by the release's day, under its evidence's policy. The records that count are
    those logged before the release, and those logged since for a day before its own. So a new
    policy, passing days and material added for its day or later never change its standing.
13. A release lists a batch exactly when that batch's filter lists the release, and no merge loses a
    batch whose pile still had mass.

## Other rules
**Sanitation**
- A sanitized pile stays so as it cools, since compost cures before it leaves. A cool or unread day
  only breaks a run that isn't finished.
- The current policy applies to every pile and all of its past days. So raising it can take
  sanitation away, and lowering it can grant it.
- A run that's long enough but short of turns goes on until it has them, so a policy may ask for more
  turns than days. A turn on a day that isn't hot doesn't count.
- A day's further turns are accepted, and it stays turned while any that counts isn't struck out.
  Piles that were logged when every turn counted are judged in the same way.
- A batch or a merge that's entered late still discards the hot readings and turns that were logged
  before it, so enter a paper log in order. The windrow then shows `readings_discarded`, and a
  supervisor can enter them again. A cool reading spoils its day whenever it was logged.
- A loss, a release or a corrected weight doesn't restart the count, even if that weight is higher.
- Compost that comes back after a release is a new batch.

**Corrections and restorations**
- When a batch or a merge is struck out, the piles get back what they had earned.
- A corrected weight follows the material through later merges, whose entries keep the weights that
  they had at the time. A restored merge likewise brings what its source has as now corrected.
- A correction is in the history of its record's own windrow, and not of the piles that it was later
  merged into. An auditor follows each merge to its source's history. A merge's restoration has
  `from`, and is in both windrows' histories.
- A refusal under rule 4 names the first windrow on the material's way that would be short, and the
  first such entry there. If striking out a batch would make an older shortfall last longer, that's
  the batch's own entry.
- Rules 4 and 8 can refuse a restoration even straight after its strike: of a loss in older data
  that's short, and of a record from when the clock was ahead.

**Merges**
- Under rule 5, a hot reading blocks a merge too, since a correction or a new policy could make it a
  cool one. A turn never does. Even a merge for today is blocked by a record from when the clock was
  ahead. The refusal names one such entry.
- A restoration gets 409 `merged_away` for a merge whose source is in another merge by now, and for a
  record that rule 5 keeps out of a windrow that's merged away. That windrow's other records can be
  restored.
- The name of a windrow that was merged away stays taken. One that's merely empty can be filled again.

**Tracing and recalls**
- In tracing, a loss or a merge that's entered late moves the balance where it was logged. A merge
  weighs what its source is now found to have had left, whatever its entry says.
- A balance that an older version left below 0 kg keeps its batches, as one above does. A merge that
  arrives at exactly 0 kg begins a new pile, even if it brings nothing.
- A release can be recalled, and its recall cancelled, even if its windrow was merged away. Neither
  entry can be corrected or struck out.

**Days**
- The machine's clock is trusted. Readings that are logged while it's ahead count for those days when
  they come, and a batch holds its pile back until its day, unless it's struck out.
- Changing `TIME_ZONE` leaves recorded days as they are.

**Requests and limits**
- A weight is 1 to 1,000,000,000 whole kilograms, and a reading is -50 to 120 °C. A temperature has at
  most one decimal, and a finer one is refused and not rounded. A text has at most 1,000 bytes.
- A supervisor's policy below 40 °C gets 400 `bad_request`, with the `field` `celsius` and the limit.
  Anyone else's gets 403.
- A list names the first parameter that it doesn't take, even an empty one. A bad value for one that
  it takes is refused before that, and a 404 after. Other routes ignore their query.
- A filter with an empty value, as in `?batch=`, is malformed and gets 400.
- Once a windrow has 100,000 records, a worker's reading is refused if the windrow already has that
  temperature for that day. Nothing else is held back, so a full windrow can still be found cool.
  Correcting a reading there also stands for its repeats, which weren't kept.
- A release reads all that its windrow has ever had. Somewhere past a million records, that takes too
  long, and it's refused with 422. Merge the pile into a new windrow, which starts the count over.
  Correcting a weight likewise reads the later batches, merges, losses and releases, but no readings.
- The server won't start if one token is listed for two roles.
