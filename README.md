# Beach Water Advisories

This HTTP service helps county health staff tell the public where it's safe to swim. Sondes and field samplers post bacteria counts, each with its own key. The service puts a beach under advisory when the counts are too high, and keeps it there until a clean sample arrives. Staff can also close a beach, or void a sample that can't be trusted. The public sees a page of beaches that updates as samples arrive.

## Try it

Build the server and start it. The two `ADMIN_` settings make the first account.

    stet build
    ADMIN_NAME=admin ADMIN_PASSWORD='a long password' tmp/main

Run the other examples in a second shell, in the order that they appear. They need curl and Python 3. First log in, add a beach, and give it an instrument:

    api=http://127.0.0.1:8080
    pick() { python3 -c "import json, sys; print(json.load(sys.stdin)$1)"; }

    token=$(curl -s $api/login --json '{"name": "admin", "password": "a long password"}' | pick '["token"]')
    curl $api/beaches --oauth2-bearer $token --json '{"id": "cove", "name": "North Cove"}'
    key=$(curl -s $api/beaches/cove/instruments --oauth2-bearer $token \
      --json '{"name": "Pier sonde", "detection_limit": 10}' | pick '["key"]')

Now post a count of 240 bacteria in 100 mL, as that instrument would:

    post() {
      now=$(date -u +%FT%TZ)
      curl $api/samples --oauth2-bearer $key --json "{\"count\": $1, \"taken_at\": \"$now\", \"read_at\": \"$now\"}"
    }

    post 240
    curl $api/beaches/cove

The beach's `status` is now `advisory`, and the page at http://127.0.0.1:8080/ says that swimming is not advised. A later sample that finds nothing opens it again:

    sleep 1
    post 0
    curl $api/beaches/cove

## How a beach is judged

Staff set three limits when they add a beach. By default, the *single-sample limit* is 104, the *mean's limit* is 35, and the *holding time* is 8 hours.

- A sample is *held too long* if the lab read it more than the holding time after it was taken.
- A sample is *valid* if it wasn't held too long, and staff haven't made it *void*. Only valid samples count.
- A count is *high* if it's over the single-sample limit, and *clean* if it's at or under that limit.
- The *mean* is the geometric mean of the valid samples from the last thirty days. A count below its instrument's detection limit is treated as half that limit.

A valid high count raises an advisory, and so does a mean that's over its limit. Only a *resample* lifts it. That's a valid, clean sample from the last thirty days, which leaves the mean within its limit, and was taken after the time that the advisory shows as `resample_after`. This is usually when the newest high count was taken. If the mean raised the advisory, it's when the newest sample in that mean was taken.

**A detection limit of over twice the mean's limit can hold an advisory on clean water.** An instrument whose detection limit is 100 is accepted, but its zeros are 50 in the mean. They raise an advisory that its own samples can never lift. A lab's `"<100"` does the same.

## Everyday work

### Closing a beach

Staff decide that a beach is `open`, under `advisory` or `closed`, and may add a note for the public:

    curl -X PUT $api/beaches/cove/decision --oauth2-bearer $token --json '{"status": "closed", "note": "Sewage spill"}'
    curl -X PUT $api/beaches/cove/decision --oauth2-bearer $token --json '{"status": "open"}'

Only staff close a beach, and a decision stands until their next. The public sees the stricter of the decision and what the samples say. So if you decide `open` during an advisory, the beach opens once a resample lifts it.

### Posting a lab's "<" and ">" results

Post them as they're written, in quotes:

    post '"<10"'
    post '">2419.6"'

| | `"<N"` | `">N"` |
|-|-|-|
| N has to be | A whole number from 1 to 10,000,000. It's that sample's detection limit | From the instrument's detection limit to 10,000,000. It's kept rounded down to a tenth |
| In a mean, it's | Half of N | N |
| It's high | Never | If N is at or over the single-sample limit |
| It's clean | If N is at or under that limit | Never |
| It holds a standing advisory, by moving `resample_after` up to when it was taken | Never | If it's new, valid and saved, whatever N is |
| `is_below_detection` is | true | false |

Spaces may follow the sign, and any other form gets 400. Wherever a sample is shown, `count` is N as it's kept, and `qualifier` is `"<"`, `">"`, or null for a plain count. `"<10"`, 10 and 0 are three different counts.

With a limit of 104, `">80"` and `"<200"` could be on either side of it, so they're *inconclusive*. Such a result is in the mean, but it doesn't lift an advisory, and raises one only through the mean. Ask the lab for another dilution, and put the beach under advisory yourself if you need to.

### Voiding a sample that can't be trusted

A void sample stays listed, but never counts again. That's final, so check the id or the times first.

**For a typo,** find the sample's `id` in its beach's list, and give a reason. This voids the newest sample:

    sample_id=$(curl -s $api/beaches/cove/samples --oauth2-bearer $token | pick '["samples"][0]["id"]')
    curl $api/samples/$sample_id/void --oauth2-bearer $token --json '{"reason": "Lab typo"}'

Then have the lab post the right count, or the same count with the right `read_at`. If the typo raised an advisory, that stays until a resample arrives. A corrected count for the same time doesn't lift it.

**For a lost sampler,** revoke its key first, since voiding doesn't stop new samples. Revoking is final, and what the sampler posted still counts until you void it. This does both for the beach's only instrument:

    instrument_id=$(curl -s $api/beaches/cove/instruments --oauth2-bearer $token | pick '["instruments"][0]["id"]')
    curl -X DELETE $api/instruments/$instrument_id --oauth2-bearer $token
    curl $api/instruments/$instrument_id/void --oauth2-bearer $token \
      --json '{"reason": "Lost from the pier", "from": "2027-01-05T00:00:00Z"}'

`from` goes by when each sample says that it was taken, and whoever has the key can backdate one. So read the beach's list for any that are dated earlier. For a sonde that was fouled and has been cleaned, add `until`, and keep its key.

Look at the beach afterward. It goes under advisory if the mean of what's left is over its limit. It also does if its last advisory was lifted, and no valid, clean sample from after `resample_after` is left. The cause is then `resample_voided`. Either way, it takes a new resample to lift it.

### When someone leaves

An admin should remove their account, and replace the instrument keys that they made, since those keep working and they have seen them. Add a new instrument for each, put its key in the sonde or sampler, and revoke the old one. Nothing lists who made a key, so if in doubt, replace it.

## What's proved

The compiler proves these promises about what the server calculates and saves:

1. **Dirty water raises an advisory.** Saving a valid high count, or a mean that's over its limit, leaves the beach under advisory. No quota keeps a new, valid high count from doing so.
2. **Only a resample lifts it.** Time, voiding and staff can't, and nor can a sample that was taken before a valid high count that has arrived.
3. **The mean is right.** Each time that it's worked out, it's the true geometric mean of the beach's valid samples from the last thirty days, rounded up to a tenth. It lies between the smallest and the largest count as they're treated, and with no such samples there's no mean. †
4. **Samples that can't be trusted don't count.** One that was held too long leaves its beach as it was. A void one is left out of the mean, and no beach stays open on a resample that's void. †
5. **A decision of staff stands** until another replaces it.
6. **The record is kept.** A saved sample is never removed, and changes only by being voided, which is final.

The promises have these limits:
- It's only tested that a request is read correctly, accepted and handed to the right calculation, that the job which drops old samples from the mean runs, and that replies and the page show what's saved.
- A high count that's refused isn't covered, and leaves its beach as it was. That's one that is malformed, is dated too far ahead, gets `sample_differs`, or reaches a full server that has no reserve or memory left.
- An inconclusive result isn't high, so an open beach can stay open after a `">80"`.
- The proofs trust the store's library and the server's clock.
- A point marked † is proved for data that this build started from empty, and not in full for data from an earlier build.

These smaller points are proved too:
- No result is called clean if the water could have been over the limit, or high if it could have been within it. Rounding never moves a plain count across that limit or the detection limit. This needs a detection limit that isn't over the beach's limit, and refusing any other instrument is only tested.
- A result with a sign is refused, judged and put in the mean as its table says.
- The calculation lifts an advisory for every resample.
- Apart from staff, only a valid high count, a mean that was truly over its limit, or the voiding of the last resample raises an advisory. †
- `resample_after` never goes back. A valid high count moves it up even if there's no room to save it, and up to its arrival if it's dated over 90 days back.
- A mean stays right until a sample arrives or is voided, or its oldest sample turns thirty days old. The job is due within a millisecond of then.
- A voiding marks just the samples that were asked for, leaves a standing advisory as it was, and has a record that never changes.
- No sample counts twice, however often it's sent. †
- A sample is saved under its own time, beach and detection limit. It's within its instrument's quotas unless it raises an advisory, and is never dated further ahead than is allowed.
- A beach's name and limits never change, and it's removed only if it's open and has never had an instrument. An instrument changes only by being revoked, which is final.

One more rule is checked on every call: a revoked instrument never saves a sample.

## What's only tested

- A good sample is accepted and saved as it was posted, apart from rounding, and so is a high count from a fast clock. Impossible times are refused, a repeat gets 200, and a resample opens the beach. Generated samples, voidings, decisions, waits, full disks and power cuts are compared with a plain version of the rules, in src/model.tests.
- The job updates each mean when it's due, and after a restart. It finds a mean that went over its limit while the server was down, unless that was by less than a millionth.
- Only the right people can call each route, and only staff see who voided a sample and why. Keys and passwords aren't saved or logged, and outsiders can't tell when a key is made.
- A revoked key gets 401, even if its sample is already on its way, and the other keys keep working.
- A saved sample and its id, a revocation and a voiding survive crashes and disk faults.
- A call voids all of its samples or none, and records the caller's name and reason. Bad reasons and spans are refused. A test voids 26,700 samples in one call, and up to 525,600 were tried by hand.
- The quotas on beaches and instruments hold, and one key can't flood the memory.
- A full server still raises advisories, moves `resample_after` and voids a few samples. The full disk is a simulated one. test/busy_beach.stet fills 64M of real memory, and slow/run.sh fills 32M and 128M.
- The least sizes of memory below are enough. A beach with 99,000 recent samples is judged in about what a full server leaves a request. Really filling 128M and 512M beside such a beach was only tried by hand, with 92,900.
- The JSON and the page say the right things. The page's script follows events, fetches anyway if they stop, warns when it can't, and recovers. That test needs Node.js, and is skipped without it. The script hasn't been run in a browser.
- Data from earlier builds opens with the same samples and advisories. `stet check` compares the types, and the data itself was only tried by hand.

## Routes

| Who | Route | What it does |
|-|-|-|
| Anyone | `GET /` | The page of beaches |
| | `GET /beaches`, `GET /beaches/:id` | Status, advisory and mean, as JSON |
| | `GET /events` | A server-sent event, `changed`, whenever a beach changes |
| | `GET /healthz` | Says whether the server is up |
| | `POST /login` | Takes `name` and `password`, and returns a bearer `token` |
| An instrument | `POST /samples` | Takes `count`, `taken_at` and `read_at`. The reply has its `id`, `qualifier` and `is_void`, and an `is_valid` that says only whether it was read in time |
| Staff | `POST /beaches` | Takes `id`, `name` and an optional `standard`, with `single_sample_limit` (104), `mean_limit` (35) and `holding_minutes` (480) |
| | `DELETE /beaches/:id` | Removes an open beach that has never had an instrument |
| | `PUT /beaches/:id/decision` | Takes a `status` of `open`, `advisory` or `closed`, and an optional public `note` |
| | `POST /beaches/:id/instruments` | Takes `name` and `detection_limit`, and returns the `key`, once. Ten minutes after logging in, it needs your `password` too |
| | `GET /beaches/:id/instruments` | Lists them |
| | `DELETE /instruments/:id` | Revokes its key |
| | `GET /beaches/:id/samples` | Lists them, newest first. It takes a `?limit=` of 1 to 500 (100), and `?from=` with the last page's `next`. Each has `void`, which is null or has `by`, `at` and `reason` |
| | `POST /samples/:id/void` | Takes a `reason` of 1 to 500 characters, and returns the sample |
| | `POST /instruments/:id/void` | Takes `reason`, `from` and an optional `until`. Voids its samples taken at or after `from` and before `until`, and returns `voided`, the number that weren't void yet |
| | `PUT /password`, `POST /logout` | The first takes `password` and `new_password`, and returns a new `token` |
| An admin | `POST /staff`, `GET /staff`, `DELETE /staff/:id` | Adds an account by `name` and `password`, lists them, or removes one that isn't an admin's |

Counts are per 100 mL, and times are RFC 3339. A plain count is kept rounded up to a tenth, or rounded down if it's below its instrument's detection limit. Replies, means and the test for a repeat all use it as it's kept. A beach's limits have one decimal place at most.

### What an instrument is told

An instrument's quotas are 300 samples for each UTC day, going back 90 days. But a valid high count that raises an advisory is saved even past them.

| Status | When |
|-|-|
| 201 | The sample is saved. A different count for the same `taken_at` is a second bottle, and a sample of its own |
| 200 | The same count, `taken_at` and `read_at` were saved before. If that sample is void, it stays void |
| 202 | It's a valid high count, the samples already have its beach under advisory, and there's no room for it. It isn't listed or in the mean, but only a sample taken after it can lift the advisory, or after its arrival if it's `too_old`. The beach's `resample_after` shows that time. The reply's `not_saved` is `too_many_samples`, `too_old` or `full` |
| 409 | It's any other sample past a quota (`too_many_samples` or `too_old`), or the same count and `taken_at` were saved with another `read_at`, in a sample that isn't void (`sample_differs`). Nothing changes, even if the count is high |
| 507 | The server is full. Nothing changes, so send it again |

### When an instrument's clock is wrong

A sample gets 400 if its `read_at` is over five minutes ahead. But a valid high count may be up to and including 24 hours ahead. It keeps its times, so its advisory stands until a clean sample is taken after the time that it gave, even if it's voided.

A new, valid high count that says it was taken over 90 days ago may be from a clock that was reset. It keeps its times too, but `resample_after` moves up to when it arrived, whether it gets 201 or 202. A repeat that gets 200 changes nothing. A clock that's slow by 90 days or less is believed.

## Running it for the public

The server listens on `HOST` and `PORT` (127.0.0.1 and 8080), and keeps its data in the folder `DATA` (data/). In public, set `HOSTS` to its name. Behind a proxy, set `STET_BEHIND_PROXY` too, or all visitors share one address's 100 event streams.

**Keep the server's clock right.** A clock that ran fast drops samples from the mean too soon, and that wrong mean stays until the beach's next sample, even after a restart. An advisory that it raised stays until a resample.

### Memory

Samples are kept for good, in memory as well as on disk. **Give the server at least 512M,** by `STET_MEMORY=512M` or its container's limit. A full server leaves a request about a hundredth of its memory, and an exact mean needs more as its samples and their counts grow. With too little, a high count or a voiding at a busy beach gets 507, and a rising mean there raises nothing.

| The busiest beach's last 30 days | Least memory |
|-|-|
| All that the quotas allow, which is 96,000 samples from ten instruments, with any counts | 512M |
| The same, with a mean of up to 104 | 128M |
| One five-minute sonde, with such a mean | 64M, though staff can't log in once that's full |

A revoked instrument's samples still count, and its replacement has quotas of its own. If that takes a beach past 96,000, add memory in proportion.

Other writes wait while a span of samples is voided, which takes under a second for each year of a busy sonde's samples, and about 60 MB. If there isn't that much memory, the reply is 507 and nothing is voided.

### When the server is full

Once its disk is full, or three quarters of its memory, a new sample gets 507 unless it's a valid high count. That's so even if it would have taken the mean over its limit. The store keeps a small reserve. For as long as that lasts, staff can still void samples, a valid high count still raises an advisory, and so does a mean that goes over its limit as samples age. That one may be a minute or so late, and is dated when the mean went over.

**Other means can go stale.** The reserve isn't spent on updating a mean that raises no advisory. So a beach's mean, its number of samples and its last sampling time may still include samples that are over thirty days old, and the page doesn't say so. They catch up within about a minute of there being room.

**A full memory can take down the public's page.** With 128M full, and nearly 1,000 beaches with long notes, `GET /` got 503, though `GET /beaches` still worked.

### Upgrading

Take a backup first, because an earlier build may not be able to open the data again.
- Data from a build that kept one sample for each instrument and time is upgraded at the first start, and that build can't open it afterward.
- Data from before voiding opens with nothing void. Once a sample is voided, those builds can't open it.
- Data from before `<` and `>` opens with every sample a plain count. Once a result with a sign is saved, those builds can't open it.

## Working on the code

NOTES.md lists the rules that must always hold. Start reading at src/sample.stet, which defines the words above. A sample arrives in posting.stet, and admission.stet decides whether there's room for it. judging.stet then looks up the beach's samples, as it also does for voiding.stet and aging.stet, and advisory.stet raises or lifts the advisory. rules.stet has the rules that every change to the data has to pass, most of which are checked again at each save.

`stet prove --thorough` proves the claims, and `stet test --thorough --scripts` runs the tests. slow/run.sh runs the few that are too slow for that.
