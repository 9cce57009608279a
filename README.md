# Compost pathogen control log

An HTTP service that logs a compost yard's batches, temperatures and turns, and allows a release
only after an unbroken sanitation period and within the mass that's there.

A day qualifies if it has a reading, and its lowest reading is at least the required temperature.
Only whole days count: not today, and not the day of a batch or a merge, which starts the count
over. A pile is sanitized once it has had enough qualifying days in a row, and was turned on enough
of them. However many turns a day has, they count as one. NOTES.md has the finer points.

Supervisors are trusted. One alone can enter past days, strike out or restore a batch or a merge,
raise a weight or lower the policy, and then approve a release on that. The history is the check on
them: it keeps each of those with who did it and when, and everyone with a token can read it.

## Correcting and restoring a record
Following a windrow's records as corrected, in the order logged, its balance is never below 0 kg at
any point. A correction or a restoration that would break that, there or in a pile that it went
into, gets 409 `not_enough_mass`, which names the windrow and the entry left short. Later batches
don't cover earlier releases or losses, so **a batch whose mass has gone can't be struck out,** and
nor can such a merge. Older data that's already short takes any change that deepens no shortfall.

A supervisor can restore a record that was struck out, by the record's own number. It counts again
on its own day and in its old place in the log, with the weight or temperature that it had when it
was struck out. The history keeps both the strike and the restoration. NOTES.md lists the refusals.
Once a restoration is saved, a version from before restorations can't open the data.

**A merge can't be restored if its source has been in use since:** if it has a batch, merge, loss or
release that was logged later or is for a later day, or a reading for a later day. Strike those
records out, restore the merge, and then enter them again on the merged pile. Don't skip the last
step, since striking alone hides cool readings. And don't merge the piles afresh, since that drops
the source's batches from the pile's earlier releases. That's only for a source that has released
since, as a release can't be struck out.

## A merge that's logged late
A supervisor can give a merge an earlier `day`. It restarts the count and affects standing as a late
batch does. It gets 409 `source_in_use` if its source has a batch, merge, loss, release or reading
for a later day, and such a record can't be restored while the merge stands.

## After a release
A release is final, but it's judged again whenever it's shown: as on its own day, by the policy in
its evidence, and on its windrow's records as now corrected. Records that were logged after it count
only if they're for an earlier day. It's `sound` if any run sanitizes the pile. Otherwise it's
`in_doubt`, and its `doubt` has the first `cause` that applies:

1. `no_material`.
2. `material_added` on or after the evidence's first day, with the latest such `day`.
3. `cool_day`, `readings_discarded` or `no_readings`, with the first such `day` of the evidence's run.
4. `too_few_turns`.

A release holds the batches that were in its pile, and any that were logged or merged into its
windrow afterwards for an earlier day. A merge brings the batches of its source's last pile, unless
the source had nothing left. A batch or a merge that arrives at a balance of exactly 0 kg begins a
new pile.

**Tracing goes by recorded weights, so it can name too many batches or too few.** A windrow that was
cleared with 1 kg still on record passes its old batches on to the next pile. One that's recorded as
empty while some compost remains passes on none.

A supervisor can recall any release, to record that the customer was told not to use the load. A
mistaken recall can be cancelled. The release then counts as not recalled, and can be recalled
again. The history keeps them all, and none changes any mass, sanitation or standing. Once a recall
or a cancellation is saved, a version from before those can't open the data.

## Running it

    stet build
    SUPERVISOR_TOKENS=sue:[REDACTED] WORKER_TOKENS=wes:replace-this-token-2 tmp/main

| Setting | What it is |
|-|-|
| `SUPERVISOR_TOKENS`, `WORKER_TOKENS`, `AUDITOR_TOKENS` | `name:token` pairs, separated by commas. Only the first is required. Use random tokens of 16 bytes or more, and restart to change them |
| `TIME_ZONE` | Where the yard's days begin and end, such as `Europe/Paris`. The default is UTC |
| `HOST`, `PORT`, `DATA` | Where it listens and keeps its data. The defaults are 127.0.0.1, 8080 and data/ |

It speaks plain HTTP, so on a network, put a proxy that has TLS in front of it.

## An example
A supervisor may give an earlier day, which lets this reach a release at once.

    sue() { curl -s -H 'Authorization: Bearer [REDACTED]' "127.0.0.1:8080$1" ${2:+--json} ${2:+"$2"}; echo; }
    sue /policy '{"celsius":55,"days":2,"turns":1}'
    sue /windrows '{"name":"north"}'
    sue /windrows/north/batches '{"kg":1000,"material":"food scraps","day":"2027-01-01"}'
    sue /windrows/north/readings '{"celsius":61.5,"day":"2027-01-02"}'
    sue /windrows/north/turns '{"day":"2027-01-02"}'
    sue /windrows/north/readings '{"celsius":5.8,"day":"2027-01-03"}'     # entry 6, a typo
    sue /windrows/north/releases '{"kg":400,"destination":"Hill Farm"}'   # not_sanitized
    sue /history/6/corrections '{"celsius":58,"reason":"typo"}'
    sue /windrows/north/releases '{"kg":400,"destination":"Hill Farm"}'   # approved
    sue /windrows/north
    sue /history/4/corrections '{"celsius":45,"reason":"faulty probe"}'
    sue '/releases?standing=in_doubt&recalled=false'                      # entry 8, cool_day
    sue /releases/8/batches
    sue /releases/8/recalls '{"reason":"not sanitized"}'
    sue /history/5/corrections '{"void":true,"reason":"not turned"}'
    sue /history/5/restorations '{"reason":"wrong number"}'               # the turn is back

## Routes
Anyone with a token may read, and a supervisor may do whatever a worker may.

| Route | Who | Body, or what it shows |
|-|-|-|
| `POST /windrows` | worker | `name`, of up to 40 lower-case letters, digits and hyphens |
| `POST /windrows/:name/batches` | worker | `kg`, `material` |
| `POST /windrows/:name/readings` | worker | `celsius` |
| `POST /windrows/:name/turns` | worker | `{}` |
| `POST /windrows/:name/losses` | worker | `kg`, `reason` |
| `POST /windrows/:name/merges` | worker | `from`, a windrow that goes wholly into this one |
| `POST /windrows/:name/releases` | supervisor | `kg`, `destination` |
| `POST /releases/:entry/recalls` | supervisor | `reason` |
| `POST /releases/:entry/recall-cancellations` | supervisor | `reason` |
| `POST /policy` | supervisor | `celsius`, from 40 to 120, `days`, `turns` |
| `POST /history/:entry/corrections` | supervisor | `reason`, and one of `kg`, `celsius` and `"void":true` |
| `POST /history/:entry/restorations` | supervisor | `reason` |
| `GET /policy` | anyone | The current requirements |
| `GET /windrows` | anyone | Each windrow's mass balance |
| `GET /windrows/:name` | anyone | Its balance, and how far its sanitation has got |
| `GET /releases/:entry` | anyone | A release, its `standing`, and any `doubt` and current `recall`, which is an entry |
| `GET /releases` | anyone | Releases, oldest first. The filters `standing`, `recalled` (`true` or `false`) and `batch` (an entry) combine |
| `GET /batches/:entry` | anyone | A batch as corrected, and `now_in`, the windrow that has it, if any |
| `GET /releases/:entry/batches` | anyone | The batches that a release holds, oldest first |
| `GET /history`, `/history/:entry`, `/windrows/:name/history` | anyone | Entries, oldest first |

- A batch, a reading, a turn, a loss or a merge is for today, unless a supervisor gives an earlier
  `day`.
- A write answers 201 with its entry in the history. To retry one safely, send an
  `Idempotency-Key` header, which is remembered for a day.
- A list takes `limit`, of up to 200, and `from`, which is the previous page's `next`. Any other
  `from`, such as an entry's number, gets the first page. A parameter that the list doesn't take gets
  400 `unknown_name`, with that `field`.
- Filters apply before paging, and a malformed one gets 400. A release's or a batch's entry that's
  unknown, of another kind or struck out gets 404, in the `batch` filter too.
- A refusal has a code and a reason, as in `{"error":"not_sanitized","message":"2027-01-03 had a
  cool reading, and since then the pile has 0 of 2 whole hot days and 0 of 1 turns"}`.
- `GET /healthz` needs no token.

## What's proved
These hold for whatever any route saves. Most rules on saved data are also checked at each change.

**Sanitation**
- A pile is judged sanitized exactly when its records show the run described above, with readings
  and turns logged after its latest batch or merge. It's judged on all of its own records, each
  once, in the order that they were logged.
- No run is judged to have more turns than days. A pile that's judged sanitized with a turn logged
  twice is judged so without the second, unless a batch or a merge came between them.
- A release is approved only from a pile that's judged sanitized at that moment, by the policy in
  force. Its evidence is that policy and the run that was judged.
- No policy is set below 40 °C, though an older one may still be in force. What the refusal says,
  and that 40 to 120 °C is accepted, are only tested.
- When a run has been set back, the cause that's found for it is true of the records.
- No record is logged or restored for a later day. A worker's record and a release are always for the
  day that they're logged, and a supervisor's late entry is from 2000 on.

**Mass and merges**
- No windrow has less than nothing, and together they have just what was weighed in, less what was
  lost and released. So releases never exceed input less losses, across merges and corrections.
- The same holds for each windrow. Its input, losses and releases are the sums of its records, as
  corrected, and what's merged into it is just what its sources had left, through any chain of merges.
- Every merge has a record, which restarts the count, names the source and gives its weight at the
  time. Striking that record out parts the piles, and nothing else does. Restoring it joins them again.
- A correction, a strike or a restoration takes mass from a windrow only if the windrow has had at
  least that much at every point since the record, and so has each pile that it went into, since its
  merge. A point that the search for a shortfall finds really had less. That the message names the
  first such point on the material's way is only tested.
- No merge is made or restored while its source has a batch, a merge, a loss or a release that was
  logged after it or is for a later day, or a reading for a later day. Records that are struck out
  don't count, even a cool reading, and such records can't be restored while the merge stands. It's
  only tested that a chain of dated merges therefore passes no raw waste and hides no cool day.
- A windrow that was merged away takes no new records, and no windrow is ever removed.

**Standing, tracing and recalls**
- A release is judged sound exactly when its records, as described above, show a sanitizing run.
  So its standing never changes with a new policy, passing days, a recall, or anything that's logged
  after it for its own day or later. A doubt's cause and day are true, and no earlier cause applies.
- No release is judged sound if its windrow has a batch or a merge for an earlier day that leaves too
  few days for a run, however late that was logged. **A batch for the release's own day raises no
  doubt if it's logged after the release, even if it really went in first.**
- Tracing a batch forward finds a release exactly when tracing that release back finds the batch, and
  both follow the rules above, as does `now_in`. No merge loses a batch whose pile still had mass on
  record.
- A recall is of a release that has no current one, and a cancellation is of its current one, so no
  release ever has two. Each names the release's windrow, and changes no record and no mass.
- That the routes show those answers, and filter and page them rightly, is only tested.

**Restorations**
- Only a record that's struck out is restored. It comes back under its own number, just as it was at
  its latest strike, and no other record changes.
- If a record is struck out and restored straight away, every record is as it was, and so is each
  windrow's input, losses, releases and `merged_into`. It's only tested that such a restoration is
  accepted where no older data is short, and that `merged_in` comes back the same.

**Roles and the history**
- Every route but `GET /healthz` needs a token. Only a supervisor releases, recalls, cancels a
  recall, corrects, restores or sets the policy, and an auditor changes nothing.
- A correction changes a batch's or a loss's weight or a reading's temperature, or strikes a record
  out, and does nothing else to the record. A release is never changed or struck out.
- Every change adds an entry in its caller's name, every entry took effect as it says, and no entry
  is ever altered or removed.

### Where the proofs stop
- They rest on the server library's routes and store working as they say, including its indexes.
- They don't cover what an older version saved. So an old release's evidence may count two turns in
  one day, and an old windrow may be short at some point in its log.
- "Today" is what `calendar.date_at` makes of the machine's clock and `TIME_ZONE`. The routes and
  the rules both ask it, and it's only tested. Nothing notices a clock that's wrong.
- They assume that a request's memory and time don't run out. If they do, it saves nothing.
- They're about what's saved and what's worked out from it, and not about requests or replies. They
  don't say that a fair request succeeds, that a change finishes, or that a reading or a weight is
  honest.

**Checked at run time, but not proved:** that no changed windrow's balance, compared point by point
before and after, has gone below 0 kg or further below, that a merge's source is still in that pile
when the merge is struck out, that each later merge of that pile has its record, that a restored
record isn't a release, and that a windrow's totals stay within 10^18 kg. Otherwise the change saves
nothing. A read likewise checks that a release's run ended before its day, and that a merge's
windrows exist.

**Only tested:** which person and role a token stands for, that strangers learn nothing from a
refusal, and that no token is saved, logged or shown. So are that requests and replies carry the
right values, including an unfinished run's progress, that fair requests succeed, that lists refuse
unknown parameters, and simultaneous approvals, retries, crashes and disk faults, and that workers'
records get the same verdict from a full windrow as from any other. The tests compare the server
with a plain model, through late entries and merges, new policies, restorations, cancelled recalls
and every kind of correction. They fill one windrow with 100,000 readings, and another with 140,000
batches. They also open data from when every turn counted and a policy could be below 40 °C, restore
an older version's strikes, and change windrows that one left short. A script checks that lists of
releases come within two seconds with 200 windrows, 60,000 readings and 4,000 releases.
