# Beach Water Advisories

An HTTP service that turns bacteria counts into swimming advisories. Sondes and samplers post counts, each with its own key. A sample over the single-sample limit, or a 30-day geometric mean over the long-term limit, raises an advisory, and only a clean resample lifts it. County staff can also close a beach, or put it under advisory themselves. The public's page, at `/`, updates as samples arrive.

NOTES.md has the rules, and the questions that the spec leaves open.

## Running it

    stet build
    ADMIN_NAME=admin ADMIN_PASSWORD='a long password' tmp/main

It listens on `HOST` and `PORT` (127.0.0.1 and 8080), and keeps its data in the folder `DATA` (data/). The two `ADMIN_` settings make the first account. In another shell:

    api=http://127.0.0.1:8080
    field() { python3 -c "import json, sys; print(json.load(sys.stdin)['$1'])"; }

    token=$(curl -s $api/login --json '{"name": "admin", "password": "a long password"}' | field token)
    curl $api/beaches --oauth2-bearer $token --json '{"id": "cove", "name": "North Cove"}'
    key=$(curl -s $api/beaches/cove/instruments --oauth2-bearer $token \
      --json '{"name": "Pier sonde", "detection_limit": 10}' | field key)

    now=$(date -u +%FT%TZ)
    curl $api/samples --oauth2-bearer $key --json "{\"count\": 240, \"taken_at\": \"$now\", \"read_at\": \"$now\"}"
    curl $api/beaches/cove

## Routes

| Who | Route | What it does |
|-|-|-|
| Anyone | `GET /` | The page of beaches |
| | `GET /beaches`, `GET /beaches/:id` | Status, advisory and mean, as JSON |
| | `GET /events` | A server-sent event, `changed`, whenever a beach changes |
| | `GET /healthz` | Says whether the server is up |
| | `POST /login` | Takes `name` and `password`, and returns a bearer `token` |
| An instrument | `POST /samples` | Takes `count`, `taken_at` and `read_at`. The reply's `is_valid` is false if it was held too long |
| Staff | `POST /beaches` | Takes `id`, `name` and an optional `standard`, with `single_sample_limit` (104), `mean_limit` (35) and `holding_minutes` (480) |
| | `DELETE /beaches/:id` | Removes an open beach that has never had an instrument |
| | `PUT /beaches/:id/decision` | Takes a `status` of `open`, `advisory` or `closed`, and an optional public `note` |
| | `POST /beaches/:id/instruments` | Takes `name` and `detection_limit`, and returns the `key`, once. Ten minutes after logging in, it needs your `password` too |
| | `GET /beaches/:id/instruments` | Lists them |
| | `DELETE /instruments/:id` | Revokes its key |
| | `GET /beaches/:id/samples` | Lists them, newest first. It takes `?limit=`, and `?from=` with the last page's `next` |
| | `PUT /password`, `POST /logout` | The first takes `password` and `new_password`, and returns a new `token` |
| An admin | `POST /staff`, `GET /staff`, `DELETE /staff/:id` | Adds an account by `name` and `password`, lists them, or removes one |

Counts are per 100 mL, with at most one decimal place, and times are RFC 3339.

## What's proved

Of the samples that a calculation is given:
- A sample that was held too long is left out of the mean, and its arrival changes nothing about the beach.
- The mean is the true geometric mean of the last thirty days, rounded up to a tenth, with a count below the detection limit treated as half that limit. It lies between the smallest and the largest of those counts. There's no mean just when the window has no valid sample.
- After a valid sample, an advisory stands just when that sample is over its limit, or the mean is over its own, or one stood before and this sample isn't a resample. A resample has to be in the window, and taken after the sample that raised the advisory and every other valid one that was over the limit.
- As the window moves, a high mean raises an advisory, and nothing lifts one.
- A beach's status is closed just when staff closed it, and open just when neither they nor the samples say otherwise.

Of every route and job, trusting the store's library, and checked again at each save:
- A saved sample is never changed or removed.
- Saving a valid sample that's over the limit leaves the beach under advisory.
- That advisory is lifted only by saving a valid sample from the same beach that's within the single-sample limit, and was taken later.

## What's only tested

- Finding a beach's recent samples in the store, and moving its window on time.
- Who may call each route, revoking a key, and refusing impossible times.
- That a sample which is sent twice counts once, and that an accepted one survives crashes and disk faults.
- What the JSON and the page say, and the events that they're refreshed by. The page's own script, src/public_page.js, has no test, and hasn't been run in a browser.
