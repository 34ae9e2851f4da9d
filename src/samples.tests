import json
import tasks
import server/scenarios {
  anonymous, becomes_true, day, kill, move_clock, power_loss, set_disk_fault, start, stored_rows,
  wait,
}
import ./scenes {
  Sonde, add_beach, add_sonde, mean_at, now, published, resample_after, verbatim, with_clean_cove,
  with_cove,
}
import ./standard { Count, Tenths }
import ./state { Load, busiest_window, change_within, open_busiest_beach }

with scenarios

test "a high count raises an advisory at its own beach, and a later clean one lifts it" {
  with_cove((staff, sonde) => {
    add_beach(staff, "dunes")
    expect mean_at("cove") == "null from 0"

    expect sonde.post(180, now() - 5h).status() == 201
    expect published("cove", "advisory.cause") == `"single_sample"`
    expect published("dunes", "advisory") == "null"

    _ = sonde.post(0, now() - 6h)
    expect mean_at("cove") == "30.0 from 2"
    expect published("cove", "advisory") != "null"

    _ = add_sonde(staff, "dunes").post(0, now() - 4h)
    expect published("cove", "advisory") != "null"

    _ = sonde.post(30, now() - 4h)
    expect published("cove", "advisory") == "null"
    expect anonymous().get("/beaches").int_at("beaches.0.samples_in_mean") == 3
  })
}

test "a sample that was held too long is listed for staff, and changes nothing" {
  with_cove((staff, sonde) => {
    expect sonde.post(9_000, now() - 10h, held: 9h).json_at("is_valid") == "false"
    expect published("cove", "advisory") == "null" and mean_at("cove") == "null from 0"
    expect staff.get("/beaches/cove/samples").json_at("samples.0.is_valid") == "false"
  })
}

test "the mean has the beach's last thirty days, from all of its instruments" {
  with_cove((staff, sonde) => {
    _ = sonde.post(100, now() - 721h, held: 1h)
    _ = sonde.post(10, now() - 719h, held: 1h)
    _ = add_sonde(staff, "cove", "sampler").post(40, now() + 4m)
    _ = sonde.post(20, now() - 2h, held: 1h)
    expect mean_at("cove") == "20.0 from 3"
  })
}

test "a sample with an impossible count or times is refused" {
  with_cove((staff, sonde) => {
    expect sonde.post(10, now() - 2h, held: -1s).status() == 400
    expect sonde.post(10, now(), held: 6m).status() == 400
    expect sonde.post(500, now() + 9_000h).status() == 400

    times = `"taken_at":"2027-03-01T06:00:00Z","read_at":"2027-03-01T07:00:00Z"`
    for count in ["-1", "-0.01", "10000001", "10000000.01", "null"] {
      expect sonde.client.post("/samples", "\{\"count\":{count},{times}}").status() == 400
    }

    expect staff.get("/beaches/cove/samples").int_at("samples.size") == 0
  })
}

test "a count with more decimal places is kept rounded up, and is a repeat if it's kept the same" {
  with_cove((_, sonde) => {
    taken_at = now() - 1h
    reply = sonde.post(verbatim("104.01"), taken_at)
    expect reply.status() == 201 and reply.json_at("count") == "104.1"
    expect published("cove", "advisory.cause") == `"single_sample"`

    for count in ["104.01", "104.1"] {
      expect sonde.post(verbatim(count), taken_at).status() == 200
    }
  })
}

test "a count below the detection limit is rounded down, and the mean uses what's kept" {
  with_cove((staff, sonde) => {
    low = sonde.post(verbatim("9.96"), now() - 1h)
    expect low.status() == 201 and low.json_at("count") == "9.9"
    expect low.json_at("is_below_detection") == "true" and low.json_at("qualifier") == "null"
    expect mean_at("cove") == "5.0 from 1"

    add_beach(staff, "dunes")
    third = add_sonde(staff, "dunes").post(verbatim("33.333333333333336"), now() - 1h)
    expect third.status() == 201 and third.json_at("count") == "33.4"
    expect mean_at("dunes") == "33.4 from 1"
  })
}

// How far a count is past a whole number of tenths. A float can't hold the longer ones.
type Places = Int where 0 <= it <= 400
type Excess = nothing | barely(Places) | nearly_a_tenth(Places)
type Spelling = plain | quoted | negative_exponent | positive_exponent

fn spell(tenths: Int, excess: Excess, spelling: Spelling) -> Text {
  rest = match excess {
    :nothing => "0"
    :barely(places) => "0".repeat(places) + "1"
    :nearly_a_tenth(places) => "9".repeat(places + 1)
  }

  plain = "{tenths / 10}.{tenths % 10}{rest}"
  match spelling {
    :plain => plain
    :quoted => json.quote(plain)
    :negative_exponent => "{tenths}.{rest}e-1"
    :positive_exponent => "0.{tenths.zero_pad(9)}{rest}E+8"
  }
}

test "a count is on the same side of every limit as it was posted, however it's written" (
  excess: Excess,
  spelling: Spelling,
) {
  set_time_limit(120s)
  with_cove((_, sonde) => {
    // These keep the mean from raising an advisory first.
    for hours in 2..6 { _ = sonde.post(0, now() - 1h * hours) }

    taken_at = now() - 1h
    for i, tenths in [0, 99, 100, 1_039, 1_040, 24_195, 99_999_999, 100_000_000] {
      ceiling = if excess is :nothing { tenths } else { tenths + 1 }
      reply = sonde.post(verbatim(spell(tenths, excess, spelling)), taken_at + 1m * i)
      if ceiling > 100_000_000 {
        expect reply.status() == 400
        continue
      }

      expect reply.status() == 201
      expect reply.json_at("count")
        == Tenths.units(if tenths < 100 { tenths } else { ceiling }).text()
      expect reply.json_at("is_below_detection") == "{tenths < 100}"
      expect (published("cove", "advisory") != "null") == (ceiling > 1_040)
    }
  })
}

test "a high count from a clock that's five minutes fast holds its beach no longer than that" {
  with_cove((_, sonde) => {
    expect sonde.post(104, now() + 5m + 1s).status() == 400
    expect sonde.post(105, now() + 5m).status() == 201
    _ = sonde.post(0, now())
    expect published("cove", "status") == `"advisory"`

    move_clock(5m)
    _ = sonde.post(0, now())
    expect published("cove", "status") == `"open"`
  })
}

test "a sample that's sent again counts once, and can't be changed" {
  with_cove((_, sonde) => {
    taken_at = now() - 2h
    expect sonde.post(500, taken_at, held: 1h).status() == 201
    expect sonde.post(500, taken_at, held: 1h).status() == 200
    expect sonde.post(500, taken_at, held: 90m).status() == 409
    expect mean_at("cove") == "500.0 from 1"
  })
}

test "a second bottle is a sample of its own, and each counts once, after a restart too" {
  with_cove((staff, sonde) => {
    taken_at = now() - 1h
    counts: List<Count> = [20, 900]
    for count in counts { expect sonde.post(count, taken_at).status() == 201 }
    expect published("cove", "advisory.cause") == `"single_sample"`

    for restarts in [false, true] {
      if restarts {
        power_loss()
        start([])
      }

      for count in counts { expect sonde.post(count, taken_at).status() == 200 }
      expect mean_at("cove") == "134.2 from 2"
    }

    first = staff.get("/beaches/cove/samples?limit=1")
    second = staff.get("/beaches/cove/samples?limit=1&from={first.text_at("next")}")
    expect [first, second].map(it => it.json_at("samples.0.count")) == ["900.0", "20.0"]
    expect second.json_at("next") == "null"

    reread = sonde.post(900, taken_at, held: 1m)
    expect reread.status() == 409 and reread.text_at("error") == "sample_differs"
  })
}

test "each sample has an id of its own, in every reply and after a restart" {
  with_cove((staff, sonde) => {
    (sampler, taken_at) = (add_sonde(staff, "cove", "sampler"), now() - 2h)
    replies = [sonde.post(20, taken_at), sonde.post(30, taken_at), sampler.post(20, taken_at)]
    ids = replies.map(it => it.text_at("id"))
    expect Set.of(ids).size == 3

    power_loss()
    start([])
    expect sonde.post(20, taken_at).text_at("id") == ids[0]
    listed = staff.get("/beaches/cove/samples")
    expect List.filled_by(3, i => listed.text_at("samples.{i}.id")).sorted() == ids.sorted()
  })
}

test "a clean bottle isn't a resample of the high one beside it, whichever arrives first" {
  counts: List<Count> = each([200, 10], [10, 200])
  with_clean_cove((_, sonde, start_time) => {
    taken_at = start_time - 1h
    for count in counts { expect sonde.post(count, taken_at).status() == 201 }

    expect mean_at("cove") == "13.2 from 11"
    expect published("cove", "status") == `"advisory"`
  })
}

test "bottles that are each sent twice at the same time count once each" {
  with_cove((_, sonde) => {
    taken_at = now() - 2h
    statuses = simulate(
      only: [],
      () => tasks.map_index(4, i => sonde.post(if i < 2 { 20 } else { 900 }, taken_at).status()),
    )
    expect statuses[..2].sorted() == [200, 201] and statuses[2..].sorted() == [200, 201]
    expect mean_at("cove") == "134.2 from 2"
  })
}

test "each bottle counts toward the day's quota" {
  with_cove((_, sonde) => {
    taken_at = now() - 2h
    for tenths in 0..300 {
      expect sonde.post(Tenths.units(tenths), taken_at).status() == 201
    }

    expect sonde.post(30, taken_at).text_at("error") == "too_many_samples"
    expect sonde.post(29.9, taken_at).status() == 200
  })
}

test "a sample that's sent again stores nothing, even with a new idempotency key" {
  with_cove((_, sonde) => {
    taken_at = now() - 2h
    expect sonde.post(10, taken_at).status() == 201

    rows = stored_rows().size
    for i in 0..3 {
      again = Sonde { ..sonde, client: sonde.client.with_header("idempotency-key", "try-{i}") }
      expect again.post(10, taken_at).status() == 200
    }

    expect stored_rows().size == rows
  })
}

test "a repeat isn't answered until the first one is on the disk" {
  with_cove((_, sonde) => {
    taken_at = now() - 2h
    set_disk_fault(:slow(5s))
    _ = tasks.all(
      () => sonde.post(500, taken_at),
      () => {
        wait(1s)
        expect sonde.post(500, taken_at).status() == 200
        power_loss()
      },
    )
    set_disk_fault(:ok)
    start([])
    expect mean_at("cove") == "500.0 from 1"
  })
}

test "only instruments post samples, and only staff list them" {
  with_cove((staff, sonde) => {
    body = `{"count":1,"taken_at":"2027-03-01T06:00:00Z","read_at":"2027-03-01T07:00:00Z"}`
    for client in [anonymous(), staff] { expect client.post("/samples", body).status() == 401 }
    for client in [anonymous(), sonde.client] {
      expect client.get("/beaches/cove/samples").status() == 401
    }
  })
}

test "an instrument has 300 samples a day, which staff read a page at a time" {
  with_cove((staff, sonde) => {
    yesterday = now() - 24h
    for i in 0..300 { expect sonde.post(10, yesterday + 1s * i).status() == 201 }
    expect sonde.post(10, yesterday + 1h).status() == 409
    expect sonde.post(20, now() - 2h).status() == 201

    first = staff.get("/beaches/cove/samples?limit=300")
    expect first.json_at("samples.0.count") == "20.0"
    expect staff.get("/beaches/cove/samples?from={first.text_at("next")}").int_at("samples.size")
      == 1
  })
}

test "an instrument that has used its quota still raises an advisory, but only one at a time" {
  with_cove((_, sonde) => {
    yesterday = now() - 24h
    for i in 0..300 { _ = sonde.post(10, yesterday + 1s * i) }
    expect sonde.post(104, yesterday + 1h).status() == 409
    expect sonde.post(105, yesterday + 1h, held: 9h).status() == 409

    expect sonde.post(105, yesterday + 1h).status() == 201
    expect published("cove", "advisory.cause") == `"single_sample"`
    expect sonde.post(105, yesterday + 1h).status() == 200
    expect sonde.post(105, yesterday + 2h).status() == 202
  })
}

// A time of day in UTC, on the day before a scene starts.
fn yesterday_at(hour: Int, minute: Int = 0) -> Moment {
  now().round_down(day) - day + 1h * hour + 1m * minute
}

// Runs a scene in which a sonde has used yesterday's quota and then raised an advisory at 06:40,
// and gives it that sonde and a second instrument.
fn with_spent_sonde(scene: fn(Sonde, Sonde)) {
  with_cove((staff, sonde) => {
    for minute in 0..300 {
      expect sonde.post(10, yesterday_at(0, minute)).status() == 201
    }

    expect sonde.post(900, yesterday_at(6, 40)).status() == 201
    scene(sonde, add_sonde(staff, "cove", "sampler"))
  })
}

test "a high count past the quota keeps an earlier sample from reopening the beach" {
  with_spent_sonde((sonde, sampler) => {
    unsaved = sonde.post(5_000, yesterday_at(15))
    expect unsaved.status() == 202 and unsaved.text_at("not_saved") == "too_many_samples"
    expect mean_at("cove") == "10.2 from 301"

    expect sampler.post(10, yesterday_at(8, 20)).status() == 201
    expect published("cove", "status") == `"advisory"`
    expect resample_after("cove") == yesterday_at(15)

    power_loss()
    start([])
    expect published("cove", "status") == `"advisory"`
    expect resample_after("cove") == yesterday_at(15)

    _ = sampler.post(10, yesterday_at(15, 1))
    expect published("cove", "status") == `"open"`
  })
}

test "a high count past the quota changes nothing if it was held too long" {
  with_spent_sonde((sonde, sampler) => {
    refused = sonde.post(5_000, yesterday_at(15), held: 8h + 1m)
    expect refused.status() == 409 and refused.text_at("error") == "too_many_samples"
    expect resample_after("cove") == yesterday_at(6, 40)
    _ = sampler.post(10, yesterday_at(8, 20))
    expect published("cove", "status") == `"open"`
  })
}

test "a high count past the quota and an earlier clean one leave an advisory, whichever is first" {
  with_spent_sonde((sonde, sampler) => {
    _ = simulate(
      only: [],
      () => tasks.all(
        () => sonde.post(5_000, yesterday_at(15), held: 1h),
        () => sampler.post(10, yesterday_at(8), held: 1h),
      ),
    )
    expect resample_after("cove") == yesterday_at(15)
  })
}

test "a high count past the quota changes nothing if its key was revoked" {
  with_cove((staff, lost) => {
    _ = lost.post(500, Moment.epoch())
    arrived_at = resample_after("cove")
    _ = staff.delete("/instruments/{lost.id}")
    expect lost.post(500, Moment.epoch() + 1h).status() == 401
    expect resample_after("cove") == arrived_at
  })
}

// This fault leaves the store no reserve, so not even a high count gets through.
test "an instrument is told to try again if the disk can't take anything" {
  count: Count = each(10, 5_000)
  with_cove((_, sonde) => {
    _ = sonde.post(500, now() - 3h)
    set_disk_fault(:full)
    refused = sonde.post(count, now() - 2h)
    expect refused.status() == 507 and refused.header("retry-after") == "1"

    set_disk_fault(:ok)
    expect sonde.post(count, now() - 2h).status() == 201
  })
}

test "a sample from over 90 days ago is refused, unless it raises an advisory" {
  with_cove((_, sonde) => {
    late = now() - day * 90 + 1s
    expect sonde.post(10, late, held: 1h).status() == 201
    expect sonde.post(10, late - 2s, held: 1h).status() == 409
    expect sonde.post(500, late - 2s, held: 9h).status() == 409

    // This is how a sonde's samples are dated once its clock has lost power.
    expect sonde.post(500, Moment.epoch(), held: 1h).status() == 201
    expect published("cove", "status") == `"advisory"`
    expect sonde.post(500, Moment.epoch() + 5m, held: 1h).text_at("not_saved") == "too_old"

    move_clock(day)
    expect sonde.post(10, late, held: 1h).status() == 200
  })
}

test "a high count and an earlier clean one leave an advisory, whichever is saved first" {
  with_cove((staff, sonde) => {
    (sampler, morning) = (add_sonde(staff, "cove", "sampler"), now() - 3h)
    _ = simulate(
      only: [],
      () => tasks.all(() => sonde.post(120, morning), () => sampler.post(0, morning - 1m)),
    )
    expect published("cove", "advisory.cause") == `"single_sample"`
    expect mean_at("cove") == "24.5 from 2"
  })
}

test "whatever fails, an accepted sample is kept with its advisory, and a retry counts once" {
  with_cove((staff, sonde) => {
    morning = now() - 3h
    replies = simulate(() => tasks.map_index(2, i => sonde.post(500, morning + 1m * i, held: 1h)))

    saved = staff.get("/beaches/cove/samples")
    for reply in replies {
      if reply.end is :status(201) { expect saved.contains(reply.text_at("taken_at")) }
    }

    expect (saved.int_at("samples.size") > 0) == (published("cove", "advisory") != "null")

    for i in 0..2 {
      expect sonde.post(500, morning + 1m * i, held: 1h).status() is 200 | 201
    }

    expect mean_at("cove") == "500.0 from 2"
  })
}

test "the mean raises an advisory when a low count ages out, with no new sample" {
  with_cove((_, sonde) => {
    _ = sonde.post(10, now() - day * 29 + 1us, held: 1h)
    _ = sonde.post(100, now() - 2h, held: 1h)
    expect published("cove", "advisory") == "null"

    move_clock(day)
    expect becomes_true(5s, () => mean_at("cove") == "100.0 from 1")
    expect published("cove", "advisory.cause") == `"geometric_mean"`
  })
}

test "the window moves as a sample turns thirty days old, and not before" {
  extra = each(0us, 1us, 999us)
  with_cove((_, sonde) => {
    _ = sonde.post(10, now() - day * 30 + 10s + extra, held: 1h)
    wait(9s)
    expect mean_at("cove") == "10.0 from 1"
    wait(1.1s)
    expect mean_at("cove") == "null from 0"
  })
}

test "a window that empties while the server is down has no mean, and its advisory stands" {
  with_cove((_, sonde) => {
    _ = sonde.post(500, now() - 2h)
    kill()
    move_clock(day * 31)
    start([])
    expect becomes_true(5s, () => mean_at("cove") == "null from 0")
    expect published("cove", "advisory.cause") == `"single_sample"`
  })
}

test "a mean that rises and falls while the server is down leaves an advisory" {
  with_cove((_, sonde) => {
    low_at = now() - day * 29
    _ = sonde.post(10, low_at, held: 1h)
    _ = sonde.post(100, now() - day * 28, held: 1h)
    _ = sonde.post(30, now() - 3h, held: 1h)
    kill()
    move_clock(day * 3)
    start([])

    expect becomes_true(5s, () => mean_at("cove") == "30.0 from 1")
    expect published("cove", "status") == `"advisory"`
    expect published("cove", "advisory.raised_at") == json.encode(low_at + day * 30)

    _ = sonde.post(30, now() - 2h, held: 1h)
    expect published("cove", "status") == `"open"`
  })
}

test "an earlier sample that gets in ahead of the job doesn't hide a mean that had risen" {
  is_resample = each(false, true)
  with_cove((_, sonde) => {
    high_at = now() - 3h
    _ = sonde.post(10, now() - day * 29, held: 1h)
    _ = sonde.post(100, high_at, held: 1h)

    // Once the job is asleep, it takes a second or two to notice the clock.
    wait(10s)
    move_clock(day * 2)
    expect mean_at("cove") == "31.7 from 2"
    _ = sonde.post(0, if is_resample { high_at + 1h } else { high_at - 1h }, held: 1h)

    wait(5s)
    expect mean_at("cove") == "22.4 from 2"
    expect published("cove", "status") == if is_resample { `"open"` } else { `"advisory"` }
  })
}

// The `count`, `qualifier` and `is_below_detection` of a sample.
fn result_in(reply: scenarios.Reply) -> Text {
  ["count", "qualifier", "is_below_detection"].map(it => reply.json_at(it)).join(" ")
}

test "less than N is taken as it's written, and is below detection" {
  with_cove((staff, sonde) => {
    reply = sonde.post("<10", now() - 1h)
    expect reply.status() == 201 and result_in(reply) == `10.0 "<" true`
    listed = staff.get("/beaches/cove/samples")
    for field in ["id", "count", "qualifier", "is_below_detection"] {
      expect listed.json_at("samples.0.{field}") == reply.json_at(field)
    }

    expect published("cove", "status") == `"open"` and mean_at("cove") == "5.0 from 1"
  })
}

test "less than N is half of N in the mean, and leaves its instrument's limit as it was" {
  with_cove((_, sonde) => {
    _ = sonde.post("< 20", now() - 3h)
    expect result_in(sonde.post(40, now() - 2h)) == "40.0 null false"
    expect mean_at("cove") == "20.0 from 2"
    _ = sonde.post("<2.0", now() - 1h)
    expect mean_at("cove") == "7.4 from 3"
    _ = sonde.post(4, now() - 30m)
    expect mean_at("cove") == "6.7 from 4"
  })
}

test "too much to count raises an advisory, nothing grown lifts it, and both outlast a restart" {
  with_clean_cove((staff, sonde, start_time) => {
    reply = sonde.post(">2419.67", start_time - 3h)
    expect reply.status() == 201 and result_in(reply) == `2419.6 ">" false`
    expect published("cove", "advisory.cause") == `"single_sample"`
    expect resample_after("cove") == start_time - 3h
    expect mean_at("cove") == "17.4 from 10"

    _ = sonde.post("<10", start_time - 2h)
    expect published("cove", "status") == `"open"` and mean_at("cove") == "15.5 from 11"

    paths = ["/beaches/cove", "/beaches/cove/samples"]
    bodies = paths.map(it => staff.get(it).body)
    power_loss()
    start([])
    expect paths.map(it => staff.get(it).body) == bodies
  })
}

test "a sign is part of the count that tells a repeat from a second bottle" {
  with_cove((_, sonde) => {
    taken_at = now() - 1h
    first = sonde.post("<10", taken_at)
    expect first.status() == 201

    // Some JSON writers escape the sign.
    for again in [sonde.post("<10.0", taken_at), sonde.post(verbatim(`"\u003c10"`), taken_at)] {
      expect again.status() == 200 and again.text_at("id") == first.text_at("id")
    }

    reread = sonde.post("<10", taken_at, held: 30m)
    expect reread.status() == 409 and reread.text_at("error") == "sample_differs"

    others = [sonde.post(10, taken_at), sonde.post(0, taken_at)]
    expect others.all(it => it.status() == 201)
    expect Set.of((others[..] + [first]).map(it => it.text_at("id"))).size == 3
    expect mean_at("cove") == "6.3 from 3"
    expect sonde.post(">10", taken_at).status() == 201
  })
}

test "any other form of a result is refused" {
  with_cove((staff, sonde) => {
    for result in ["<", "<0", "<2.5", "<=10", "10<", ">many", ">-200", ">10000001", ">9.99"] {
      expect sonde.post(result, now() - 1h).status() == 400
    }

    expect staff.get("/beaches/cove/samples").int_at("samples.size") == 0
  })
}

test "results with and without a sign that are each sent twice at the same time count once each" {
  with_cove((_, sonde) => {
    (taken_at, results) = (now() - 1h, ["<20", "20", ">20"])
    statuses = simulate(
      only: [],
      () => tasks.map_index(6, i => sonde.post(results[i / 2], taken_at).status()),
    )
    for i in 0..6 by 2 { expect statuses[i..i + 2].sorted() == [200, 201] }
    expect mean_at("cove") == "15.9 from 3"
  })
}

test "past the quota, only a result that's known to be over the limit gets through" {
  with_cove((_, sonde) => {
    for minute in 0..300 {
      expect sonde.post("<10", yesterday_at(0, minute)).status() == 201
    }

    for result in ["<10", "<1000", ">103.9"] {
      refused = sonde.post(result, yesterday_at(6))
      expect refused.status() == 409 and refused.text_at("error") == "too_many_samples"
    }

    expect sonde.post(">2419.6", yesterday_at(7)).status() == 201
    expect published("cove", "advisory.cause") == `"single_sample"`
    for (result, hour) in [(">24196", 8), (">104", 9)] {
      expect sonde.post(result, yesterday_at(hour)).status() == 202
      expect resample_after("cove") == yesterday_at(hour)
    }
  })
}

test "the busiest beach takes a high count, or has its window moved, in little memory" {
  set_time_limit(120s)
  load = each(Load.all)
  with saved_state.Store = open_busiest_beach(load.count) {
    if each(false, true) {
      expect busiest_window
        == change_within(load.memory, (state, tx) => move_window(edit state, edit tx, "cove"))
    } else {
      expect busiest_window + 1 == change_within(load.memory, (state, tx) => {
        high = Sample {
          taken_at: tx.now,
          read_at: tx.now,
          count: 10_000_000,
          qualifier: :greater_than,
          detection_limit: 10,
        }

        _ = take_in(edit state, edit tx, ("cove", tx.now, "0", 0), high, is_full: true)
      })
    }
  }
}

test "too much to count holds an advisory, however low its number" {
  with_clean_cove((_, sonde, start_time) => {
    _ = sonde.post(900, start_time - 9h)
    raised_at = published("cove", "advisory.raised_at")
    expect sonde.post(">100", start_time - 2h).status() == 201
    expect resample_after("cove") == start_time - 2h
    expect published("cove", "advisory.cause") == `"single_sample"`
    expect published("cove", "advisory.raised_at") == raised_at

    for (result, age) in [("10", 8h), ("10", 2h), ("<200", 30m)] {
      expect sonde.post(result, start_time - age).status() == 201
      expect resample_after("cove") == start_time - 2h
    }

    _ = sonde.post(10, start_time - 1h)
    expect published("cove", "status") == `"open"` and mean_at("cove") == "18.4 from 15"
  })
}

test "too much to count holds nothing if it was held too long, or there's no advisory" {
  with_clean_cove((_, sonde, start_time) => {
    _ = sonde.post(900, start_time - 12h)
    held = sonde.post(">100", start_time - 10h, held: 9h)
    expect held.status() == 201 and held.json_at("is_valid") == "false"
    expect resample_after("cove") == start_time - 12h

    _ = sonde.post(10, start_time - 11h)
    expect published("cove", "status") == `"open"` and mean_at("cove") == "15.1 from 11"
    expect sonde.post(">80", start_time - 1h).status() == 201
    expect published("cove", "status") == `"open"`
  })
}
