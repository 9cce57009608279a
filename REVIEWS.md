# Reviews

## 2027-01-06, at 37e03de
**No bug found.** The gaps below follow README.md or NOTES.md, but could hurt a user.

### What was tried
- On the built server: odd numbers, dates, texts, filters and cursors; a stranger and each role;
  repeated keys, also across a restart; and 16 callers at once releasing, restoring or repeating.
- A kill during writes lost nothing that was acknowledged. It refused to start on data that was in
  use, cut short, emptied or had one byte changed.
- About 11,000 random writes, with restarts, agreed with a separate model on acceptance, balances,
  sanitation, standing, tracing both ways and paging. They included chains of merges, late entries,
  corrections and restorations. So that days could pass, this used a copy with only `date_at` replaced.
- With 100,000 batches and 4,000 releases in one windrow, and then a chain of 2,000 merges, the
  slowest page took 1 s. A release took about 0.09 s, and a strike or a restoration 0.01 s.

### Gaps for the owner to decide
Each was seen in the program as it's committed. The worst is first.

1. **Merging afresh leaves batches out of a recall.** `north`, with batch A, is merged into `south`,
   which is sanitized and releases R. The merge is struck out by mistake, and a worker logs one
   reading on `north`. Restoring the merge gets 409 `source_in_use`. After a fresh merge, as README.md
   advises, `GET /releases?batch=A` is empty, though A went out in R, and `south` has lost its run.
   This bears on the open question in NOTES.md. Should a hot reading block a restoration?
2. **The other advice, to strike out the source's records first, can hide a cool reading.** A merge of
   raw `north` into `south` is struck out. `south` earns its run, and `north` has 20 °C on one of those
   days. That reading is struck out and the merge restored. All 200 kg is released as `sound`. Should
   the supervisor be told to enter such records again on the merged pile?
3. **Waste that went in just before a release, but was logged just after, raises no doubt.** Release
   R, and then log a batch for the same day. R stays `sound`, and the batch's filter lists no release.
   Should a supervisor be able to say that the batch came first?
4. **A forgotten batch can't be entered while its windrow is merged away.** `north` releases R and is
   merged. A batch for `north`, for the day before R, gets 409 `merged_away`, and R stays `sound`.
   Should a supervisor be able to enter days from before the merge?
5. **Leaving an earlier release short can drop a later batch from tracing.** `north` gets A, of 100 kg,
   releases it all, and gets C and D, of 100 kg each. A is struck out. C then has no `now_in` and is in
   no release, though nothing has left since it came. Restoring a loss can do the same: log a loss of
   100 kg from A, strike it out, release 100 kg, add C, and restore the loss. That gets 201, and C is
   nowhere. Should those be refused, or flagged?
6. **The check on parting a merge can be bypassed.** Sanitized `north` goes into raw `south`, with
   100 kg each. `south` loses 200 kg and gets 300 kg of raw waste. Striking out the merge gets 409
   `not_enough_mass`. But strike out the loss, then the merge, and restore the loss: each gets 201,
   and `north` releases 100 kg on its old run. Is the history enough of a check on that?
7. **A record that's dated ahead can't be restored straight away.** Log a batch, change `TIME_ZONE` so
   that its day is tomorrow, and strike it out. Restoring it gets 409 `future_day`, so its waste is
   off the record for now. Should the ticket's "straight away" outrank rule 6?

## 2027-01-06, again, at 33834f9
**No bug found.** This looked where the review above didn't, and its gaps are numbered on from there.

### What was tried
All of it ran on the built server, unchanged.
- A real midnight in `Asia/Bangkok`, with 13 callers logging and releasing across it. No record had
  the wrong day, nothing was released early, and a cool reading 13 ms before it held its pile back.
- Upgrades: 15 random histories, each saved by 401038a and by 77514ea. Histories and balances were
  kept. About 2,000 strikes, each restored at once, then changed no balance, sanitation, standing or
  trace. The old versions refused the new data, and left it whole.
- Data files removed, linked, or swapped for older copies, and the data replaced while in use. Apart
  from gap 15, it kept everything, or refused to start or to write.
- Full memory: writes got 507, even a recall. Reads went on, and a kill then lost nothing.
- One retry key across people, roles, routes and midnight; cursors from other lists; malformed token
  and time zone settings; repeated JSON fields; and a policy of 2^63 - 1 days and turns.
- 2.2 million entries, with 5,000 windrows and 50,000 releases. The slowest page took 1.8 s, or 8 s
  with 12 at once, and a restart 6 s. One windrow was released at 1.25 million readings, and got 422
  at 1.5 million, as NOTES.md says. It could still be read and merged.

### Gaps for the owner to decide
Each was seen, and breaks no written rule. The worst is first.

8. **A merge that's logged late raises no doubt.** Raw `north`, with batch A, was really merged into
   sanitized `south` yesterday, but nobody logged it. `south` releases R. A merge with a `day` gets
   400, even from a supervisor, so it's logged for today. R stays `sound`, and `GET /releases?batch=A`
   is empty. Should a supervisor be able to date a merge, as they can a batch?
9. **Mending or adding an old batch can drop another from a recall.** Unlike gap 5, this happens when
   every weight and day ends up right. Should tracing go by days, or a day be correctable in place?
   - `north` gets A, of 100 kg, is emptied, and gets C, of 100 kg. A's day is mended as NOTES.md
     advises, by striking it out and entering it again. The next release, which is all C, lists only
     the new A, and C's filter lists no release.
   - `north` gets A, of 100 kg, on 7 December, and loses 100 kg on the 27th. B, of 200 kg, is then
     entered late for the 7th. The next release lists only B, though the pile was never empty.
10. **Restoring a batch that was already entered again counts it twice.** That's the state that the
    ticket describes. A, of 100 kg, is struck out, and entered again with its readings and turns.
    Restoring A gets 201, and so does a release of 200 kg, which is `sound`. Should README.md say to
    strike out the second entry too, or the restoration warn of it?
11. **A recall of the wrong number is permanent, and hides a later doubt.** Recall R by mistake, and
    then correct one of its readings to 20 °C. `?standing=in_doubt&recalled=false` leaves R out, though
    its customer was never told, and the real recall gets 409. Should a recall be withdrawable?
12. **A mistyped release can't be mended.** 10 kg of A's 100 kg leaves, and is logged as 100. A
    correction gets 409. A has no `now_in`, even once the windrow is topped up, though 90 kg of it is
    there. Should a release's weight be correctable?
13. **A release under a mistyped policy stays `sound`.** The policy is set to 1 day and 0 turns in
    place of 15 and 5, and a pile with 3 hot days is released. Once the policy is put right,
    `?standing=in_doubt` is empty. Should days and turns have a floor, as the temperature does?
14. **A worker can't report yesterday's cool reading.** Sent a second after midnight with its `day`,
    it gets 403 and isn't in the history. Without one it's logged for today, after the run has ended,
    and the pile is released. Should a worker's late reading be taken if it's a cool one?
15. **Data that goes missing is easy to overlook.** If the data folder is removed while in use, writes
    get 503 but `/healthz` stays 200. A restart then begins an empty history, with just a warning in
    the log. If the folder is swapped for a copy, a write in the next few milliseconds may get 201 and
    be only in the old one. If its files are overwritten by an older copy, writes still get 201, and
    the next start refuses the data. Should README.md mention `DATA_THERE=1`, backups, and stopping
    the server before restoring one?
