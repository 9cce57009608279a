# Compost pathogen control log

Compost has to stay hot for days, to kill pathogens, before it leaves a yard. This HTTP service keeps
the yard's log, and allows a release only after an unbroken hot period and within the mass that's
really there. If a mistake is found later, it shows which releases are in doubt and what went into
them.

Workers record what happens in the yard. Supervisors set the requirements, approve releases and mend
mistakes. Auditors can only read. Everyone signs in with a token.

These pages use a few words in one sense each:
- A **windrow** is a long heap of compost, which has a name. Its **pile** is the material that's in
  it at one time.
- A **batch** is a weighed load of incoming material. A **reading** is a temperature, a **turn**
  remixes the pile, and a **loss** is weight lost in processing. A **merge** moves all of one windrow,
  its **source**, into another. A **release** is compost that leaves the yard.
- Each of those is a **record** of a windrow. The **history** has a numbered **entry** for every
  change, and a record goes by its entry's number.
- The **policy** is the temperature, the number of days and the number of turns that are required.
- A **run** is a series of hot days in a row. A pile is **sanitized** once it has had a run that meets
  the policy.
- To **strike out** a record is to say that it never happened, so that it no longer counts. Its entry
  stays in the history, and the record can be **restored**.

## Running it
Build the server, and start it with a token for a supervisor and one for a worker.

    stet build
    SUPERVISOR_TOKENS=sue:[REDACTED] WORKER_TOKENS=wes:replace-this-token-2 tmp/main

Then run this in another shell. It takes one windrow from its first batch to a release. A supervisor
may give an earlier day, so you don't have to wait for the days to pass.

    sue() { curl -s -H 'Authorization: Bearer [REDACTED]' "127.0.0.1:8080$1" ${2:+--json} ${2:+"$2"}; echo; }
    sue /policy '{"celsius":55,"days":2,"turns":1}'
    sue /windrows '{"name":"north"}'
    sue /windrows/north/batches '{"kg":1000,"material":"food scraps","day":"2027-01-01"}'
    sue /windrows/north/readings '{"celsius":61.5,"day":"2027-01-02"}'
    sue /windrows/north/turns '{"day":"2027-01-02"}'
    sue /windrows/north/readings '{"celsius":5.8,"day":"2027-01-03"}'     # entry 6, a typo
    sue /windrows/north/releases '{"kg":400,"destination":"Hill Farm"}'   # not_sanitized
    sue /history/6/corrections '{"celsius":58,"reason":"typo"}'
    sue /windrows/north/releases '{"kg":400,"destination":"Hill Farm"}'   # approved, as entry 8
    sue /windrows/north                                                   # 600 kg is left

If a reading then turns out to have been wrong, you can find the releases that rested on it, and
record their recall. The last two lines strike out a turn and restore it.

    sue /history/4/corrections '{"celsius":45,"reason":"faulty probe"}'
    sue '/releases?standing=in_doubt&recalled=false'                      # entry 8, cool_day
    sue /releases/8/batches
    sue /releases/8/recalls '{"reason":"not sanitized"}'
    sue /history/5/corrections '{"void":true,"reason":"not turned"}'
    sue /history/5/restorations '{"reason":"wrong number"}'

### Settings
| Setting | What it is |
|-|-|
| `SUPERVISOR_TOKENS`, `WORKER_TOKENS`, `AUDITOR_TOKENS` | These are `name:token` pairs, separated by commas. Only the first is required. Use random tokens of 16 bytes or more, and restart to change them. |
| `TIME_ZONE` | This says where the yard's days begin and end, such as `Europe/Paris`. The default is UTC. |
| `HOST`, `PORT`, `DATA` | These say where it listens and keeps its data. The defaults are 127.0.0.1, 8080 and data/. |
| `DATA_THERE` | If this is 1, the server won't start without its data. It exits with 2 instead. |

The server speaks plain HTTP, so on a network, put a proxy that has TLS in front of it.

### Looking after the data
- **Once there's data, set `DATA_THERE=1`.** Otherwise a folder that's missing or mistyped begins an
  empty history.
- **Stop the server to copy its data folder, or to put a copy back.** Whatever was logged after the
  copy was made is then gone.
- This version opens what older ones saved. But once a recall, a cancellation or a restoration is
  saved, a version from before those can't open the data.

## Routes
Anyone with a token may read, and a supervisor may do whatever a worker may.

| Route | Who | Body, or what it shows |
|-|-|-|
| `POST /windrows` | worker | `name`, of up to 40 lower-case letters, digits and hyphens |
| `POST /windrows/:name/batches` | worker | `kg`, `material` |
| `POST /windrows/:name/readings` | worker | `celsius` |
| `POST /windrows/:name/turns` | worker | `{}` |
| `POST /windrows/:name/losses` | worker | `kg`, `reason` |
| `POST /windrows/:name/merges` | worker | `from`, a windrow that goes wholly into this one |
| `POST /windrows/:name/releases` | supervisor | `kg`, `destination` |
| `POST /releases/:entry/recalls` | supervisor | `reason` |
| `POST /releases/:entry/recall-cancellations` | supervisor | `reason` |
| `POST /policy` | supervisor | `celsius`, from 40 to 120, `days`, `turns` |
| `POST /history/:entry/corrections` | supervisor | `reason`, and one of `kg`, `celsius` and `"void":true`, which strikes the record out |
| `POST /history/:entry/restorations` | supervisor | `reason` |
| `GET /policy` | anyone | The current requirements |
| `GET /windrows` | anyone | Each windrow's mass balance |
| `GET /windrows/:name` | anyone | Its balance, and how far its sanitation has got |
| `GET /releases/:entry` | anyone | A release, its `standing`, and any `doubt` and current `recall`, which is an entry |
| `GET /releases` | anyone | Releases, oldest first. The filters `standing`, `recalled` (`true` or `false`) and `batch` (an entry) combine |
| `GET /batches/:entry` | anyone | A batch as corrected, and `now_in`, the windrow that has it, if any |
| `GET /releases/:entry/batches` | anyone | The batches that a release holds, oldest first |
| `GET /history`, `/history/:entry`, `/windrows/:name/history` | anyone | Entries, oldest first |

- A batch, a reading, a turn, a loss or a merge is for today, unless a supervisor gives an earlier
  `day`.
- A write answers 201 with its entry in the history. To retry one safely, send an
  `Idempotency-Key` header. Each person's keys are their own, and are remembered for a day.
- A list takes `limit`, of up to 200, and `from`, which is the previous page's `next`. Any other
  `from`, such as an entry's number, gets the first page. Filters apply before paging.
- `GET /healthz` needs no token.

### Refusals
A refusal saves nothing. It has a code and a reason, and a `field` if one is at fault, as in
`{"error":"bad_request","message":"celsius: must be 40 to 120","field":"celsius"}`.

| Status | Code | What it means |
|-|-|-|
| 400 | `bad_request` | The body is malformed, or a field or a filter is missing or has a bad value. |
| 400 | `unknown_name` | The body has a field, or a list has a parameter, that it doesn't take. |
| 400 | `bad_day` | The `day` is after today, or before 2000. |
| 400 | `bad_correction` | The correction doesn't have just one of `kg`, `celsius` and `void`. |
| 400 | `same_windrow` | A windrow can't be merged into itself. |
| 401 | `bad_key` | The token is missing or unknown. |
| 403 | `not_allowed` | The caller's role may not do that, or may not give an earlier day. |
| 404 | `not_found` | There's no such windrow or entry, or no policy to show yet. A release's or a batch's number also gets this if it's of another kind or struck out, even in the `batch` filter. |
| 404, 405 | `no_route`, `bad_method` | There's no such path, or it doesn't take that method. |
| 409 | `name_taken` | A windrow already has that name. |
| 409 | `merged_away` | The windrow, or a merge's source, has been merged into another. |
| 409 | `source_in_use` | The merge's source has a record from after the merge, which the message names. |
| 409 | `windrow_full` | The windrow has 100,000 records, and a worker has repeated one of today's readings. |
| 409 | `no_policy` | Nothing can be released until a supervisor has set the policy. |
| 409 | `no_material` | The windrow has no batch or merge to release from. |
| 409 | `not_sanitized` | The pile has no run that meets the policy. The message says how far it has got. |
| 409 | `not_enough_mass` | The change would take more than a windrow has, or than it had at some point. |
| 409 | `not_correctable` | The entry isn't a windrow's record, or has been struck out. |
| 409 | `wrong_field` | Only a batch or a loss has a `kg` to correct, and only a reading a `celsius`. |
| 409 | `release_is_final` | A release can't be corrected or struck out. |
| 409 | `not_struck_out` | The entry to restore isn't a record that's struck out at present. |
| 409 | `future_day` | The record to restore was logged while the clock was ahead, and its day hasn't come. |
| 409 | `already_recalled` | The release already has a current recall. |
| 409 | `not_recalled` | The release has no current recall to cancel. |
| 409 | `key_reused` | The caller has already used that `Idempotency-Key` for a different request. |
| 413 | `too_large` | The body is over 64 KiB. |

A write that takes too long gets 422, and one that finds the disk or the memory full gets 507. After
any other 5xx, the write may have been saved, so retry it with the same key.

## How it decides
### Sanitation
A day is hot if it has a reading, and its lowest reading is at least the required temperature. Only
whole days count: not today, and not the day of a batch or a merge, which starts the count over. A
pile is sanitized once it has had enough hot days in a row, and was turned on enough of them. However
many turns a day has, they count as one. NOTES.md has the finer points.

A `not_sanitized` refusal says what set the count back, as in "2027-01-03 had a cool reading, and
since then the pile has 0 of 2 whole hot days and 0 of 1 turns". **It names only the latest setback.**
On a cured pile, which has since been left to cool, that may not be what broke its run. The windrow's
history has the earlier days.

Supervisors are trusted. One alone can enter past days, strike out or restore a batch or a merge,
raise a weight or lower the policy, and then approve a release on that. The history is the check on
them: it keeps each of those with who did it and when, and everyone with a token can read it.

### Correcting and restoring a record
A supervisor can correct a batch's or a loss's weight or a reading's temperature, and can strike out
any record but a release. To mend a record's day or windrow, strike it out and enter it again.

Following a windrow's records as corrected, in the order logged, its balance is never below 0 kg at
any point. A correction or a restoration that would break that, there or in a pile that it went
into, gets `not_enough_mass`, which names the windrow and the entry left short. Older data that's
already short takes any change that makes no shortfall larger or longer.

Later batches don't cover earlier releases or losses, so **a batch whose mass has gone can't be struck
out,** and nor can such a merge. The batch therefore keeps its day and its windrow, even if they're
wrong. A supervisor can still recall its releases, which `GET /releases?batch=` with its number lists.

A supervisor restores a record by the record's own number. It counts again on its own day and in its
old place in the log, with the weight or temperature that it had when it was struck out. The history
keeps both the strike and the restoration. **Restoring a batch that was entered again counts it
twice,** so strike out the second entry.

**A merge can't be restored if its source has been in use since:** if it has a batch, merge, loss or
release that was logged later or is for a later day, or a reading for a later day. Strike those
records out, restore the merge, and then enter them again on the merged pile. Don't skip the last
step, since striking alone hides cool readings. And don't merge the piles afresh, since that drops
the source's batches from the pile's earlier releases. Do that only if the source has released
since, as a release can't be struck out.

### A merge that's logged late
A supervisor can give a merge an earlier `day`. It restarts the count and can put releases in doubt,
as a late batch does. It gets `source_in_use` if its source has a batch, merge, loss, release or
reading for a later day, and such a record can't be restored unless the merge is struck out.

### After a release
A release is final, and keeps its `evidence`: the policy and the run that it was approved on. But it's
judged again whenever it's shown: as on its own day, by that policy, and on its windrow's records as
now corrected. Records that were logged after it count only if they're for an earlier day. Its
`standing` is `sound` if any run sanitizes the pile. Otherwise it's `in_doubt`, and its `doubt` has
the first `cause` that applies:

1. It's `no_material` if the windrow had no batch or merge.
2. It's `material_added` if one came on or after the evidence's first day, with the latest such `day`.
3. It's `cool_day`, `readings_discarded` or `no_readings` if a day of the evidence's run is no longer
   hot, with the first such `day`.
4. It's `too_few_turns` otherwise.

A supervisor can recall any release, to record that the customer was told not to use the load. A
mistaken recall can be cancelled. The release then counts as not recalled, and can be recalled
again. The history keeps them all, and none changes any mass, sanitation or standing.

### Tracing
A release holds the batches that were in its pile, and any that were logged or merged into its
windrow afterwards for an earlier day. A merge brings the batches of its source's last pile, unless
the source had nothing left. A batch or a merge that arrives at a balance of exactly 0 kg begins a
new pile.

**Tracing goes by recorded weights, so it can name too many batches or too few.** A windrow that was
cleared with 1 kg still on record passes its old batches on to the next pile. One that's recorded as
empty while some compost remains passes on none.

**Tracing also goes by the order logged, and not by days.** So a batch that's entered late, and arrives
at 0 kg, begins a new pile, even if it really joined the old one. Later releases then hold none of the
old pile's batches.

## What's proved
The compiler proves these for whatever any route saves. Most rules on saved data are also checked
at each change.

**Sanitation**
- A pile is judged sanitized exactly when its records show the run described above, with readings
  and turns logged after its latest batch or merge. It's judged on all of its own records, each
  once, in the order that they were logged.
- No run is judged to have more turns than days. A pile that's judged sanitized with a turn logged
  twice is judged so without the second, unless a batch or a merge came between them.
- A release is approved only from a pile that's judged sanitized at that moment, by the policy in
  force. Its evidence is that policy and the run that was judged.
- No policy is set below 40 °C, though an older one may still be in force. What the refusal says,
  and that 40 to 120 °C is accepted, are only tested.
- When a run has been set back, the cause that's found for it is true of the records.
- No record is logged or restored for a later day. A worker's record and a release are always for the
  day that they're logged, and a supervisor's late entry is from 2000 on.

**Mass and merges**
- No windrow has less than nothing, and together they have just what was weighed in, less what was
  lost and released. So releases never exceed input less losses, across merges and corrections.
- The same holds for each windrow. Its input, losses and releases are the sums of its records, as
  corrected, and what's merged into it is just what its sources had left, through any chain of merges.
- Every merge has a record, which restarts the count, names the source and gives its weight at the
  time. Striking that record out parts the piles, and nothing else does. Restoring it joins them again.
- A correction, a strike or a restoration takes mass from a windrow only if the windrow has had at
  least that much at every point since the record, and so has each pile that it went into, since its
  merge. A point that the search for a shortfall finds really had less. That the message names the
  first such point on the material's way is only tested.
- No merge is made or restored while its source has a batch, a merge, a loss or a release that was
  logged after it or is for a later day, or a reading for a later day. Records that are struck out
  don't count, even a cool reading, and such records can't be restored over the merge. It's
  only tested that a chain of dated merges therefore passes no raw waste and hides no cool day.
- A windrow that was merged away takes no new records, and no windrow is ever removed.

**Standing, tracing and recalls**
- A release is judged sound exactly when its records, as described above, show a sanitizing run.
  So its standing never changes with a new policy, passing days, a recall, or anything that's logged
  after it for its own day or later. A doubt's cause and day are true, and no earlier cause applies.
- No release is judged sound if its windrow has a batch or a merge for an earlier day that leaves too
  few days for a run, however late that was logged. **A batch for the release's own day raises no
  doubt if it's logged after the release, even if it really went in first.**
- Tracing a batch forward finds a release exactly when tracing that release back finds the batch, and
  both follow the rules above, as does `now_in`. No merge loses a batch whose pile still had mass on
  record.
- A recall is of a release that has no current one, and a cancellation is of its current one, so no
  release ever has two. Each names the release's windrow, and changes no record and no mass.
- That the routes show those answers, and filter and page them rightly, is only tested.

**Restorations**
- Only a record that's struck out is restored. It comes back under its own number, just as it was at
  its latest strike, and no other record changes.
- If a record is struck out and restored straight away, every record is as it was, and so is each
  windrow's input, losses, releases and `merged_into`. It's only tested that such a restoration is
  accepted where no older data is short, and that `merged_in` comes back the same.

**Roles and the history**
- Every route but `GET /healthz` needs a token. Only a supervisor releases, recalls, cancels a
  recall, corrects, restores or sets the policy, and an auditor changes nothing.
- A correction changes a batch's or a loss's weight or a reading's temperature, or strikes a record
  out, and does nothing else to the record. A release is never changed or struck out.
- Every change adds an entry in its caller's name, every entry took effect as it says, and no entry
  is ever altered or removed.

### Where the proofs stop
- They rest on the server library's routes and store working as they say, including its indexes.
- They don't cover what an older version saved. So an old release's evidence may count two turns in
  one day, and an old windrow may be short at some point in its log.
- "Today" is what `calendar.date_at` makes of the machine's clock and `TIME_ZONE`. The routes and
  the rules both ask it, and it's only tested. Nothing notices a clock that's wrong.
- They assume that a request's memory and time don't run out. If they do, it saves nothing.
- They're about what's saved and what's worked out from it, and not about requests or replies. They
  don't say that a fair request succeeds, that a change finishes, or that a reading or a weight is
  honest.

## What's checked as it runs
These aren't proved, but a change that fails one of them saves nothing:
- No changed windrow's balance, compared point by point before and after, has gone below 0 kg or
  further below.
- A merge's source is still in that pile when the merge is struck out, and each later merge of that
  pile has its record.
- A restored record isn't a release, and a windrow's totals stay within 10^18 kg.

A read likewise checks that a release's run ended before its day, and that a merge's windrows exist.

## What's only tested
- A token stands for the right person and role, strangers learn nothing from a refusal, and no token
  is saved, logged or shown.
- Requests and replies carry the right values, including an unfinished run's progress. Fair
  requests succeed, and lists refuse unknown parameters.
- The log stays right through simultaneous approvals, retries, crashes and disk faults, and a copy of
  the data folder can be put back.
- Workers' records get the same verdict from a full windrow as from any other.
- The server agrees with a plain model, through late entries and merges, new policies, restorations,
  cancelled recalls and every kind of correction.
- Data opens from when every turn counted and a policy could be below 40 °C. An older version's
  strikes can be restored, and windrows that one left short can be changed.
- It copes with 100,000 readings in one windrow, and 140,000 batches in another. Lists of releases
  come within two seconds with 200 windrows, 60,000 readings and 4,000 releases.

To check all of this, run `stet prove --thorough` and then `stet test --thorough --scripts`. AGENTS.md
says where the code and the tests are.
