# Reviews

## 2027-01-06, at 37e03de
**No bug found.** The gaps below follow README.md or NOTES.md, but could hurt a user.

### What was tried
- On the built server: odd numbers, dates, texts, filters and cursors; a stranger and each role;
  repeated keys, also across a restart; and 16 callers at once releasing, restoring or repeating.
- A kill during writes lost nothing that was acknowledged. It refused to start on data that was in
  use, cut short, emptied or had one byte changed.
- About 11,000 random writes, with restarts, agreed with a separate model on acceptance, balances,
  sanitation, standing, tracing both ways and paging. They included chains of merges, late entries,
  corrections and restorations. So that days could pass, this used a copy with only `date_at` replaced.
- With 100,000 batches and 4,000 releases in one windrow, and then a chain of 2,000 merges, the
  slowest page took 1 s. A release took about 0.09 s, and a strike or a restoration 0.01 s.

### Gaps for the owner to decide
Each was seen in the program as it's committed. The worst is first.

1. **Merging afresh leaves batches out of a recall.** `north`, with batch A, is merged into `south`,
   which is sanitized and releases R. The merge is struck out by mistake, and a worker logs one
   reading on `north`. Restoring the merge gets 409 `source_in_use`. After a fresh merge, as README.md
   advises, `GET /releases?batch=A` is empty, though A went out in R, and `south` has lost its run.
   This bears on the open question in NOTES.md. Should a hot reading block a restoration?
2. **The other advice, to strike out the source's records first, can hide a cool reading.** A merge of
   raw `north` into `south` is struck out. `south` earns its run, and `north` has 20 °C on one of those
   days. That reading is struck out and the merge restored. All 200 kg is released as `sound`. Should
   the supervisor be told to enter such records again on the merged pile?
3. **Waste that went in just before a release, but was logged just after, raises no doubt.** Release
   R, and then log a batch for the same day. R stays `sound`, and the batch's filter lists no release.
   Should a supervisor be able to say that the batch came first?
4. **A forgotten batch can't be entered while its windrow is merged away.** `north` releases R and is
   merged. A batch for `north`, for the day before R, gets 409 `merged_away`, and R stays `sound`.
   Should a supervisor be able to enter days from before the merge?
5. **Leaving an earlier release short can drop a later batch from tracing.** `north` gets A, of 100 kg,
   releases it all, and gets C and D, of 100 kg each. A is struck out. C then has no `now_in` and is in
   no release, though nothing has left since it came. Restoring a loss can do the same: log a loss of
   100 kg from A, strike it out, release 100 kg, add C, and restore the loss. That gets 201, and C is
   nowhere. Should those be refused, or flagged?
6. **The check on parting a merge can be bypassed.** Sanitized `north` goes into raw `south`, with
   100 kg each. `south` loses 200 kg and gets 300 kg of raw waste. Striking out the merge gets 409
   `not_enough_mass`. But strike out the loss, then the merge, and restore the loss: each gets 201,
   and `north` releases 100 kg on its old run. Is the history enough of a check on that?
7. **A record that's dated ahead can't be restored straight away.** Log a batch, change `TIME_ZONE` so
   that its day is tomorrow, and strike it out. Restoring it gets 409 `future_day`, so its waste is
   off the record for now. Should the ticket's "straight away" outrank rule 6?
