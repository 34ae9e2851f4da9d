# Beach Water Advisories

An HTTP service that turns bacteria counts into swimming advisories. Sondes and samplers post counts, each with its own key. A sample over the single-sample limit, or a 30-day geometric mean over the long-term limit, raises an advisory, and only a clean resample lifts it. County staff can also close a beach, put it under advisory themselves, or void a sample that can't be trusted. The public's page, at `/`, updates as samples arrive.

NOTES.md has the rules.

## Running it

    stet build
    ADMIN_NAME=admin ADMIN_PASSWORD='a long password' tmp/main

It listens on `HOST` and `PORT` (127.0.0.1 and 8080), and keeps its data in the folder `DATA` (data/). The two `ADMIN_` settings make the first account. In public, set `HOSTS` to its name. Behind a proxy, set `STET_BEHIND_PROXY` too, or all visitors share one address's 100 event streams. In another shell:

    api=http://127.0.0.1:8080
    field() { python3 -c "import json, sys; print(json.load(sys.stdin)['$1'])"; }

    token=$(curl -s $api/login --json '{"name": "admin", "password": "a long password"}' | field token)
    curl $api/beaches --oauth2-bearer $token --json '{"id": "cove", "name": "North Cove"}'
    key=$(curl -s $api/beaches/cove/instruments --oauth2-bearer $token \
      --json '{"name": "Pier sonde", "detection_limit": 10}' | field key)

    now=$(date -u +%FT%TZ)
    curl $api/samples --oauth2-bearer $key --json "{\"count\": 240, \"taken_at\": \"$now\", \"read_at\": \"$now\"}"
    curl $api/beaches/cove

When someone leaves, an admin should remove their account and replace the instrument keys that they made, since those keep working and they have seen them. Add a new instrument for each, put its key in the sonde or sampler, and revoke the old one. Nothing lists who made a key, so if in doubt, replace it. An admin's own account can't be removed.

Data from a build that kept one sample for each instrument and time is upgraded at the first start. That build can't open it afterward, so take a backup first. Data from before voiding opens with nothing void, but once a sample is voided, earlier builds can't open it. Data from before `<` and `>` opens with every sample a plain count, but once a result with a sign is saved, earlier builds can't open it.

## When the server is full

Once its disk is full, or three quarters of its memory, ordinary samples get 507. For as long as the store's reserve lasts, a high count still raises an advisory, and so does a mean that goes over its limit as samples age. That one may be a minute or so late, and is dated when the mean went over.

**Give it at least 512M of memory,** by `STET_MEMORY=512M` or its container's limit. A full server leaves a request about a hundredth of its memory, and an exact mean needs more as its samples and their counts grow. With too little, a high count or a voiding at a busy beach gets 507, and a rising mean there raises nothing.

| The busiest beach's last 30 days | Least memory |
|-|-|
| All that the quotas allow, which is 96,000 samples from ten instruments, with any counts | 512M |
| The same, with a mean of up to 104 | 128M |
| One five-minute sonde, with such a mean | 64M, though staff can't log in once that's full |

A revoked instrument's samples still count, and its replacement has quotas of its own. If that takes a beach past 96,000, add memory in proportion.

**Other means can go stale.** The reserve isn't spent on moving a window that raises no advisory. So a beach's mean, its number of samples and its last sampling time may still include samples that are over thirty days old, and the page doesn't say so. They catch up within about a minute of there being room.

## When an instrument's clock is wrong

A sample gets 400 if its `read_at` is over five minutes ahead. But a valid high count may be up to and including 24 hours ahead. It keeps its times, so its advisory stands until a clean sample is taken after the time that it gave, even if it's voided.

A new, valid high count that says it was taken over 90 days ago may be from a clock that was reset. It keeps its times too, but `resample_after` moves up to when it arrived, whether it gets 201 or 202. A repeat that gets 200 changes nothing. A clock that's slow by 90 days or less is believed.

## A lab's "<" and ">" results

Post them as they're written, in quotes. Spaces may follow the sign.

    curl $api/samples --oauth2-bearer $key --json "{\"count\": \"<10\", \"taken_at\": \"$now\", \"read_at\": \"$now\"}"
    curl $api/samples --oauth2-bearer $key --json "{\"count\": \">2419.6\", \"taken_at\": \"$now\", \"read_at\": \"$now\"}"

| | `"<N"` | `">N"` |
|-|-|-|
| N has to be | A whole number from 1 to 10,000,000. It's that sample's detection limit | From the instrument's detection limit to 10,000,000. It's kept rounded down to a tenth |
| In a mean, it's | Half of N | N |
| It's over the single-sample limit | Never | If N is at or over that limit |
| It can be a clean resample | If N is at or under that limit | Never |
| It holds a standing advisory, by moving `resample_after` up to when it was taken | Never | If it's new, valid and saved, whatever N is |
| `is_below_detection` is | true | false |

Any other form gets 400. Wherever a sample is shown, `count` is N as it's kept, and `qualifier` is `"<"`, `">"`, or null for a plain count. `"<10"`, 10 and 0 are three different counts.

With a limit of 104, `">80"` and `"<200"` could be on either side of it. Such a result is in the mean, but it doesn't lift an advisory, and raises one only through the mean. A `">80"` does hold one that stands, until a clean sample is taken after it. Ask the lab for another dilution, and put the beach under advisory yourself if you need to.

## When a sample can't be trusted

Void it. It stays listed, but never counts again. That's final, so check the id or the times first.

**A typo.** Find the sample's `id` in its beach's list, and give a reason:

    curl $api/beaches/cove/samples --oauth2-bearer $token
    curl $api/samples/$sample_id/void --oauth2-bearer $token --json '{"reason": "Lab typo: 240 for 24"}'

Then have the lab post the right count, or the same count with the right `read_at`. If the typo raised an advisory, that stays until a clean sample arrives that was taken after the beach's `resample_after`. So a corrected count for the same time doesn't lift it.

**A lost sampler.** Revoke its key first, since voiding doesn't stop new samples. Then void what it posted:

    curl $api/beaches/cove/instruments --oauth2-bearer $token
    curl -X DELETE $api/instruments/$instrument_id --oauth2-bearer $token
    curl $api/instruments/$instrument_id/void --oauth2-bearer $token \
      --json '{"reason": "Lost from the pier", "from": "2027-01-05T00:00:00Z"}'

`from` goes by when each sample says that it was taken, and whoever has the key can backdate one. So read the beach's list for any that are dated earlier. For a sonde that was fouled and has been cleaned, add `until`, and keep its key.

Look at the beach afterward. It goes under advisory if the mean of what's left is over its limit, or if its last advisory was lifted and no valid, clean sample from after `resample_after` is left. The cause is then `resample_voided`. Either way, it takes a new clean sample to lift it.

Other writes wait while a span is voided, which takes under a second for each year of a busy sonde's samples, and about 60 MB. If there isn't that much memory, the reply is 507 and nothing is voided.

## Routes

| Who | Route | What it does |
|-|-|-|
| Anyone | `GET /` | The page of beaches |
| | `GET /beaches`, `GET /beaches/:id` | Status, advisory and mean, as JSON |
| | `GET /events` | A server-sent event, `changed`, whenever a beach changes |
| | `GET /healthz` | Says whether the server is up |
| | `POST /login` | Takes `name` and `password`, and returns a bearer `token` |
| An instrument | `POST /samples` | Takes `count`, `taken_at` and `read_at`. The reply has its `id`, `qualifier` and `is_void`, and `is_valid` is false if it was held too long |
| Staff | `POST /beaches` | Takes `id`, `name` and an optional `standard`, with `single_sample_limit` (104), `mean_limit` (35) and `holding_minutes` (480) |
| | `DELETE /beaches/:id` | Removes an open beach that has never had an instrument |
| | `PUT /beaches/:id/decision` | Takes a `status` of `open`, `advisory` or `closed`, and an optional public `note` |
| | `POST /beaches/:id/instruments` | Takes `name` and `detection_limit`, and returns the `key`, once. Ten minutes after logging in, it needs your `password` too |
| | `GET /beaches/:id/instruments` | Lists them |
| | `DELETE /instruments/:id` | Revokes its key |
| | `GET /beaches/:id/samples` | Lists them, newest first. It takes `?limit=`, and `?from=` with the last page's `next`. Each has `void`, which is null or has `by`, `at` and `reason` |
| | `POST /samples/:id/void` | Takes a `reason` of 1 to 500 characters, and returns the sample |
| | `POST /instruments/:id/void` | Takes `reason`, `from` and an optional `until`. Voids its samples taken at or after `from` and before `until`, and returns `voided`, the number that weren't void yet |
| | `PUT /password`, `POST /logout` | The first takes `password` and `new_password`, and returns a new `token` |
| An admin | `POST /staff`, `GET /staff`, `DELETE /staff/:id` | Adds an account by `name` and `password`, lists them, or removes one that isn't an admin's |

Counts are per 100 mL, and times are RFC 3339. A plain count is kept rounded up to a tenth, or rounded down if it's below its instrument's detection limit. Replies, means and the test for a repeat all use it as it's kept. A beach's limits have one decimal place at most.

An instrument is told:

| Status | When |
|-|-|
| 201 | The sample is saved. A different count for the same `taken_at` is a second bottle, and a sample of its own |
| 200 | The same count, `taken_at` and `read_at` were saved before. If that sample is void, it stays void |
| 202 | It's a valid count over the single-sample limit, the samples already have its beach under advisory, and there's no room for it. It isn't listed or in the mean, but only a sample taken after it can lift the advisory, or after its arrival if it's `too_old`. The beach's `resample_after` shows that time. The reply's `not_saved` is `too_many_samples`, `too_old` or `full` |
| 409 | It's any other sample past a quota (`too_many_samples` or `too_old`), or the same count and `taken_at` were saved with another `read_at`, in a sample that isn't void (`sample_differs`). Nothing changes |
| 507 | The server is full. Nothing changes, so send it again |

## What's proved

Here a *valid* sample was read in time, and isn't void. A *high* one is over the single-sample limit, and a *clean* one is within it. A result with a sign may be neither, as the table above says, so nothing here keeps an open beach from staying open after a `">80"`.

The proofs cover the calculations, and what's saved. It's only tested that a request is read correctly, accepted and handed to the right calculation, that the job which moves the 30-day window runs, and that replies and the page show what's saved. So a high count that's refused as malformed or too far ahead, or that a full server has no reserve or memory left for, isn't covered. The proofs also trust the store's library, and the server's clock.

Of the calculations:
- Rounding never moves a plain count across the detection limit or the single-sample limit, and never hides that a `">N"` is high. No result is called clean if the water could have been over the limit, or high if it could have been within it. This needs a detection limit that isn't over the beach's limit, and refusing any other instrument is only tested.
- A result with a sign is refused just when its N doesn't fit that sign. Otherwise it keeps its sign, and is in a mean as the table says.
- The mean is the true geometric mean of the valid samples from the last thirty days, rounded up to a tenth. A count below the detection limit is treated as half that limit. The mean lies between the smallest and the largest count as they're treated, and there's none just when there's no such sample.
- A valid sample raises an advisory just when it's high, or leaves the mean over its limit.
- It lifts one just when it's clean, is from the last thirty days, was taken after the beach's `resample_after`, and leaves the mean within its limit.
- `resample_after` moves up to the time that each valid high count was taken, or to its arrival if that was over 90 days later. While an advisory stands, it also moves up to when a valid `">N"` that's saved was taken, and for no other sample. When the mean raises an advisory, it moves up to the newest sample in that mean.
- A mean stays right until a sample arrives or is voided, or its oldest turns thirty days old. The window is due to move within a millisecond of then. A move raises an advisory if the mean is over its limit, and never lifts one.
- No quota leaves a beach open after a new, valid high count. Even if it isn't saved, a resample has to be taken after it, or after its arrival if it's dated over 90 days back. Apart from that, a sample that isn't saved changes no mean or advisory.
- A voiding marks just the samples that it's given. For a span, those are just its instrument's samples that were taken in it and aren't void yet.
- A voiding leaves a decision of staff as it was, and also a standing advisory, with its cause, date and `resample_after`. Otherwise, if the window is up to date, it raises one in just two cases: the mean is now over its limit, or the beach has had an advisory and has no valid, clean sample left from after `resample_after`.
- A beach is closed just when staff closed it, and open just when neither they nor the samples say otherwise.

Of every route and job (src/rules.stet), and checked again at each save:
- A saved sample is never removed, and changes only by being voided, which is final. So it keeps its sign. The record of a voiding is saved with it, has the right time, and never changes.
- A sample is saved under the time that it was taken, at its instrument's beach, and with that instrument's detection limit, or with N for `"<N"`. A `">N"` is never below that limit.
- Saving a sample that was held too long leaves its beach as it was.
- Saving a valid high count, or a mean that's over its limit, leaves the beach under advisory.
- Only a new, valid, clean sample from that beach lifts the advisory, so voiding never does. It has to be taken after `resample_after`, and leave the mean within its limit.
- `resample_after` never goes back, and is never earlier than a valid high count that's saved. Saving one that's dated over 90 days back leaves it no earlier than that count's arrival.
- If saving a valid `">N"` leaves an advisory standing, `resample_after` is no earlier than when it was taken.
- A decision of staff stands until another replaces it. Saving a sample, voiding one or moving the window never changes it.
- A sample is saved only if it's within its instrument's quotas, or is a high one that raises an advisory. It's never dated over five minutes ahead, or 24 hours for a valid high count.
- A beach's name and limits never change. It's removed only if it's open and has never had an instrument.
- An instrument changes only by being revoked, and that's final.

Of every route and job, but not fully checked at a save. These are proved for a store that this build started from empty, and not for data from an earlier build:
- No bottle counts twice. If two saved samples have the same instrument, time taken, count and sign, they differ in `read_at`, and at least one is void.
- A beach is out of advisory again only while it has a valid, clean sample from after `resample_after`. The proof tells that a beach has had an advisory from its `resample_after` and its high counts, and it's only tested that this misses none.
- Apart from a decision of staff, only three things raise an advisory: a valid high count, a voiding that leaves no resample, and a mean that was truly over its limit at the advisory's date. For the last, a resample has to be taken after every sample in that mean.
- Whenever a beach gets a valid sample or has one voided, or its window or advisory changes, its saved mean takes in all of its valid samples from the last thirty days. None is missed, counted twice or taken from another beach. If that mean is over its limit, the beach is under advisory.

## What's checked as it runs

A revoked instrument never saves a sample. The key's library refuses it first, which is only tested. Behind that, the route and a rule both check it on every call.

## What's only tested

- That a good sample is accepted and saved as it was posted, apart from rounding, that impossible times are refused, that a high count from a fast clock isn't, and that a clean resample does lift an advisory on the server. Generated samples, voidings, decisions, waits, full disks and power cuts are compared with a plain version of the rules, in src/model.tests.
- That the job moves each window when it's due, and after a restart.
- That a mean which went over its limit while the server was down, or the job was late, is found. That search uses floats, and passes over a mean that was over by less than a millionth.
- Who may call each route, that only staff see who voided a sample and why, and the other quotas.
- That a sample keeps its id, that a voiding's record has the caller's name and reason, that bad reasons and spans are refused, and that a call voids all of its samples or none, through crashes and disk faults. test/void_backlog.stet voids 26,700 in one call. Longer spans were only tried by hand, up to 525,600.
- That one key can't flood the memory with old or repeated samples.
- That a full server still raises advisories, moves `resample_after` and voids a few samples, and that other means don't use a full disk's reserve. That disk is a simulated one. test/busy_beach.stet fills 64M of real memory, and `slow/run.sh`, which the gate doesn't run, fills 32M and 128M.
- The least sizes of memory. Posting, voiding and moving a window of 99,000 samples are each run in what a full server leaves a request. Really filling 128M and 512M beside such a beach was only tried by hand, with 92,900.
- That a revoked key gets 401 and the others work, after a crash or a disk fault too, and when a sample is already on its way.
- That keys and passwords aren't saved or logged, and that outsiders can't tell when a key is made.
- That a repeat gets 200, that a second bottle or a corrected reading time is accepted, and that a saved sample survives crashes and disk faults.
- That data from earlier builds opens with the same samples and advisories. `stet check` compares the types, and the data itself was only tried by hand.
- What the JSON and the page say, and the events that they're refreshed by.
- That the page's script follows those events, fetches anyway if they stop, warns when it can't, and recovers. test/public_page.sh runs it in Node.js against the built server, with a stand-in for the page's elements, and is skipped if there's no `nodejs`. It hasn't been run in a browser.
