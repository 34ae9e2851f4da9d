import json
import tasks
import server/members
import server/scenarios {
  TestClient, anonymous, becomes_true, day, move_clock, power_loss, start, stored_rows, wait,
}
import ./scenes {
  Sonde, add_beach, add_sonde, decide, hire, log_in, mean_at, now, published, resample_after,
  saved_id, void, void_span, with_clean_cove, with_cove,
}
import ./state { Load, busiest_window, change_within, open_busiest_beach }

with scenarios

fn listed(staff: TestClient, path: Str) -> Text { staff.get("/beaches/cove/samples").json_at(path) }

test "a typo that's voided leaves the mean, and its advisory waits for a resample" {
  with_cove((staff, sonde) => {
    start_time = now()
    for days in [28, 21, 14, 7] {
      expect sonde.post(20, start_time - day * days).status() == 201
    }

    typo = saved_id(sonde.post(24_000, start_time - day * 4))
    for days in [3, 2, 1] {
      expect sonde.post(20, start_time - day * days).status() == 201
    }

    expect mean_at("cove") == "48.6 from 8"

    advisory = published("cove", "advisory")
    wait(1m)
    reply = void(staff, typo, "Lab typo")
    expect reply.status() == 200 and reply.is_time_near("void.at", 0s)
    expect mean_at("cove") == "20.0 from 7"
    expect published("cove", "advisory") == advisory and advisory != "null"

    expect staff.get("/beaches/cove/samples").int_at("samples.size") == 8
    expect listed(staff, "samples.3") == reply.body.trim()
    expect reply.text_at("id") == typo and reply.json_at("count") == "24000.0"
    expect reply.json_at("is_void") == "true" and reply.json_at("is_valid") == "true"
    expect reply.text_at("void.by") == "admin" and reply.text_at("void.reason") == "Lab typo"
    expect listed(staff, "samples.2.is_void") == "false"
      and listed(staff, "samples.2.void") == "null"
    for path in ["/", "/beaches", "/beaches/cove"] {
      expect not anonymous().get(path).contains("Lab typo")
    }

    expect sonde.post(20, start_time - day * 5).status() == 201
    expect published("cove", "advisory") == advisory
    expect sonde.post(20, start_time - 1h).status() == 201
    expect published("cove", "status") == `"open"`
  })
}

test "voiding a low count can raise an advisory, which voiding a high one doesn't lift" {
  with_cove((staff, sonde) => {
    start_time = now()
    (low, high) =
      (saved_id(sonde.post(10, start_time - 3h)), saved_id(sonde.post(100, start_time - 2h)))
    expect sonde.post(20, start_time - 1h).status() == 201

    _ = void(staff, low)
    expect mean_at("cove") == "44.8 from 2"
    expect published("cove", "advisory.cause") == `"geometric_mean"`
    expect resample_after("cove") == start_time - 1h

    advisory = published("cove", "advisory")
    _ = void(staff, high)
    expect mean_at("cove") == "20.0 from 1" and published("cove", "advisory") == advisory
  })
}

test "a beach whose only sample is void has no mean, and a decision of staff stands" {
  is_closed = each(false, true)
  with_cove((staff, sonde) => {
    id = saved_id(sonde.post(20, now() - 1h))
    if is_closed { _ = decide(staff, "closed", "Sewage") }

    decision = published("cove", "decision")
    expect void(staff, id).status() == 200
    expect mean_at("cove") == "null from 0" and published("cove", "last_sampled_at") == "null"
    expect published("cove", "decision") == decision and published("cove", "advisory") == "null"
    expect published("cove", "status") == if is_closed { `"closed"` } else { `"open"` }
  })
}

test "only staff void a sample, with a reason, and only one that's there" {
  with_cove((staff, sonde) => {
    id = saved_id(sonde.post(20, now() - 1h))
    for client in [anonymous(), sonde.client] { expect void(client, id).status() == 401 }
    for reason in ["", "  ", "\n", "é".repeat(501)] {
      expect void(staff, id, reason).status() == 400
    }

    expect staff.post("/samples/{id}/void", "\{}").status() == 400
    for unknown in ["nothing", sonde.id, "x{id}", "{id}1", "{sonde.id}_0_0"] {
      expect void(staff, unknown).status() == 404
    }

    expect listed(staff, "samples.0.is_void") == "false" and mean_at("cove") == "20.0 from 1"
    expect void(staff, id, "é".repeat(500)).text_at("void.reason") == "é".repeat(500)
  })
}

test "voiding again changes nothing, and the first record outlasts its account" {
  with_cove((admin, sonde) => {
    id = saved_id(sonde.post(20, now() - 1h))
    ann_id = hire(admin, "ann")
    first = void(log_in("ann"), id, "Fouled")
    expect first.text_at("void.by") == "ann"
    expect admin.delete("/staff/{ann_id}").status() == 204

    wait(1m)
    second = void(admin, id, "Lab typo")
    expect second.status() == 200 and second.body == first.body
  })
}

test "of two who void a sample at the same time, both are told of the one who did" {
  with_cove((admin, sonde) => {
    id = saved_id(sonde.post(20, now() - 1h))
    _ = hire(admin, "ann")
    staff = [admin, log_in("ann")]
    replies = simulate(only: [], () => tasks.map_index(2, i => void(staff[i], id, "Reason {i}")))
    expect replies.all(it => it.json_at("void") == listed(admin, "samples.0.void"))
  })
}

test "a void sample that's sent again stays void, and its instrument isn't told why" {
  with_cove((staff, sonde) => {
    taken_at = now() - 1h
    expect not sonde.post(20, taken_at - 1h).body.contains(`"void"`)
    id = saved_id(sonde.post(30, taken_at))
    _ = void(staff, id, "Lab typo")

    again = sonde.post(30, taken_at)
    expect again.status() == 200 and again.text_at("id") == id
    expect again.json_at("is_void") == "true" and mean_at("cove") == "20.0 from 1"
    expect not again.body.contains(`"void"`) and not again.contains("Lab typo")
  })
}

test "a lab can correct a reading time once the first is void" {
  with_cove((staff, sonde) => {
    taken_at = now() - 10h
    held = sonde.post(900, taken_at, held: 9h).text_at("id")
    expect sonde.post(900, taken_at, held: 2h).text_at("error") == "sample_differs"

    beach = anonymous().get("/beaches/cove").body
    expect void(staff, held).json_at("is_valid") == "false"
    expect anonymous().get("/beaches/cove").body == beach

    corrected = sonde.post(900, taken_at, held: 2h)
    expect corrected.status() == 201 and corrected.text_at("id") != held
    expect published("cove", "advisory.cause") == `"single_sample"`
    expect mean_at("cove") == "900.0 from 1"

    for (time, id) in [(9h, held), (2h, corrected.text_at("id"))] {
      again = sonde.post(900, taken_at, held: time)
      expect again.status() == 200 and again.text_at("id") == id
    }

    third = sonde.post(900, taken_at, held: 3h)
    expect third.status() == 409 and third.text_at("error") == "sample_differs"

    _ = void(staff, corrected.text_at("id"))
    expect sonde.post(900, taken_at, held: 3h).status() == 201
  })
}

test "of two corrections that are sent at the same time, one is taken" {
  with_cove((staff, sonde) => {
    taken_at = now() - 10h
    _ = void(staff, saved_id(sonde.post(20, taken_at)))
    statuses = simulate(
      only: [],
      () => tasks.map_index(2, i => sonde.post(20, taken_at, held: 1h * (i + 1)).status()),
    )
    expect statuses.sorted() == [201, 409] and mean_at("cove") == "20.0 from 1"
  })
}

test "voiding ahead of the job doesn't hide a mean that had risen" {
  with_cove((staff, sonde) => {
    low_at = now() - day * 29
    expect sonde.post(10, low_at).status() == 201
    high = saved_id(sonde.post(100, now() - 3h))

    // Once the job is asleep, it takes a second or two to notice the clock.
    wait(10s)
    move_clock(day * 2)
    expect mean_at("cove") == "31.7 from 2"
    expect void(staff, high).status() == 200
    expect mean_at("cove") == "null from 0"
    expect published("cove", "advisory.raised_at") == json.encode(low_at + day * 30)
  })
}

test "a void count doesn't raise the mean when a low one ages out" {
  with_cove((staff, sonde) => {
    expect sonde.post(10, now() - day * 29).status() == 201
    expect sonde.post(20, now() - 4h).status() == 201
    _ = void(staff, saved_id(sonde.post(100, now() - 3h)))
    move_clock(day * 2)
    expect becomes_true(5s, () => mean_at("cove") == "20.0 from 1")
    expect published("cove", "status") == `"open"`
  })
}

test "a beach whose last resample is voided goes back under advisory, until it has another" {
  with_clean_cove((staff, sonde, start_time) => {
    expect sonde.post(200, start_time - 3h).status() == 201
    (first, last) =
      (saved_id(sonde.post(10, start_time - 2h)), saved_id(sonde.post(10, start_time - 1h)))

    _ = void(staff, first)
    expect published("cove", "status") == `"open"` and mean_at("cove") == "13.2 from 11"

    voided_at = void(staff, last, "Lost").json_at("void.at")
    expect published("cove", "advisory.cause") == `"resample_voided"`
    expect published("cove", "advisory.raised_at") == voided_at
    expect resample_after("cove") == start_time - 3h
    expect mean_at("cove") == "13.5 from 10"
    expect anonymous().get("/").contains("The sample that lifted the last advisory was withdrawn.")

    (beach, samples) = (anonymous().get("/beaches/cove").body, listed(staff, "samples"))
    power_loss()
    start([])
    again = sonde.post(10, start_time - 1h)
    expect again.status() == 200 and again.json_at("is_void") == "true"
    expect not again.contains("Lost")
    expect anonymous().get("/beaches/cove").body == beach and listed(staff, "samples") == samples

    expect sonde.post(10, start_time - 30m).status() == 201
    expect published("cove", "status") == `"open"`
  })
}

type Leftover = later | later_from_sampler | same_instant | held_too_long | next_door

test "what's left has to be a valid sample from after the high one, of any age or instrument" {
  leftover = each(Leftover.all)
  with_cove((staff, sonde) => {
    add_beach(staff, "dunes")
    high_at = now() - day * 40
    expect sonde.post(200, high_at).status() == 201
    _ = match leftover {
      :later => sonde.post(10, high_at + 1us, held: 1h)
      :later_from_sampler => add_sonde(staff, "cove", "sampler").post(10, high_at + 1h, held: 1h)
      :same_instant => sonde.post(10, high_at, held: 1h)
      :held_too_long => sonde.post(10, high_at + 1h, held: 9h)
      :next_door => add_sonde(staff, "dunes").post(10, high_at + 1h, held: 1h)
    }

    resample = saved_id(sonde.post(10, now() - 1h))
    expect published("cove", "status") == `"open"`
    _ = void(staff, resample)
    is_enough = leftover is :later | :later_from_sampler
    expect published("cove", "status") == if is_enough { `"open"` } else { `"advisory"` }
  })
}

test "a resample is needed for a high count from a clock that was reset, even a void one" {
  (high_at, voids_high) = (Moment.epoch() - each(0h, 5h), each(false, true))
  with_cove((staff, sonde) => {
    high = saved_id(sonde.post(500, high_at))
    resample = saved_id(sonde.post(10, now() + 1s))
    if voids_high { expect void(staff, high).status() == 200 }
    expect published("cove", "status") == `"open"`

    _ = void(staff, resample)
    expect published("cove", "advisory.cause") == `"resample_voided"`
  })
}

test "voiding a resample as another arrives leaves the beach open, whichever is first" {
  with_cove((staff, sonde) => {
    start_time = now()
    expect sonde.post(105, start_time - 3h).status() == 201
    resample = saved_id(sonde.post(0, start_time - 2h))
    _ = simulate(
      only: [],
      () => tasks.all(() => void(staff, resample), () => sonde.post(0, start_time - 1h)),
    )
    expect published("cove", "status") == `"open"` and mean_at("cove") == "23.0 from 2"
  })
}

test "voiding a lost sampler's zeros brings back the advisory that they lifted" {
  with_cove((staff, sonde) => {
    (start_time, lost) = (now(), add_sonde(staff, "cove", "sampler"))
    expect sonde.post(900, start_time - 5h).status() == 201
    for i in 0..20 {
      expect lost.post(0, start_time - 4h + 1m * i).status() == 201
    }

    expect published("cove", "status") == `"open"` and mean_at("cove") == "6.5 from 21"

    expect staff.delete("/instruments/{lost.id}").status() == 204
    live = anonymous().stream("/events")
    expect live.read_for(1s).size == 1

    reply = void_span(staff, lost.id, start_time - 4h)
    expect reply.status() == 200 and reply.int_at("voided") == 20
    expect live.next(100ms).contains("changed")
    expect published("cove", "advisory.cause") == `"geometric_mean"`
    expect mean_at("cove") == "900.0 from 1"
    expect published("cove", "last_sampled_at") == json.encode(start_time - 5h)

    rows = stored_rows()
    expect void_span(staff, lost.id, start_time - 4h).int_at("voided") == 0
    expect stored_rows() == rows and live.read_for(2s).is_empty()
  })
}

test "a span takes in its start but not its end, and the beach is judged once" {
  with_cove((staff, sonde) => {
    start_time = now()
    expect sonde.post(10, start_time - 3h).status() == 201
    expect sonde.post(100, start_time - 2h).status() == 201
    expect sonde.post(20, start_time - 1h).status() == 201

    expect void_span(staff, sonde.id, start_time - 3h, start_time - 1h).int_at("voided") == 2
    expect published("cove", "status") == `"open"` and mean_at("cove") == "20.0 from 1"
  })
}

test "a span voids each of its instrument's bottles that isn't void yet, and nothing else" {
  with_cove((staff, sonde) => {
    from = now() - 12h
    expect sonde.post(20, from - 1us).status() == 201
    expect add_sonde(staff, "cove", "sampler").post(20, from).status() == 201
    typo = saved_id(sonde.post(11, from))
    _ = void(staff, typo, "Lab typo")
    expect sonde.post(12, from).status() == 201
    _ = sonde.post(13, from, held: 9h)
    expect sonde.post(14, now() + 4m).status() == 201

    expect void_span(staff, sonde.id, from).int_at("voided") == 3
    expect mean_at("cove") == "20.0 from 2"
    expect listed(staff, "samples.0.void.reason") == `"Lost"`
    expect void(staff, typo).text_at("void.reason") == "Lab typo"
  })
}

test "only staff void a span, with a reason and an end that's after its start" {
  with_cove((staff, sonde) => {
    from = now() - 1h
    expect sonde.post(20, from).status() == 201
    for client in [anonymous(), sonde.client] {
      expect void_span(client, sonde.id, from).status() == 401
    }

    for reason in ["", "  ", "x".repeat(501)] {
      expect void_span(staff, sonde.id, from, reason: reason).status() == 400
    }

    for until in [from, from - 1us] {
      expect void_span(staff, sonde.id, from, until).status() == 400
    }

    expect staff.post("/instruments/{sonde.id}/void", `{"reason":"Lost"}`).status() == 400
    expect void_span(staff, "nothing", from).status() == 404
    expect listed(staff, "samples.0.is_void") == "false"
  })
}

test "void samples still use their day's quota, and those that arrive afterward count" {
  with_cove((staff, sonde) => {
    yesterday = now().round_down(day) - day
    for i in 0..300 { expect sonde.post(10, yesterday + 1m * i).status() == 201 }
    expect void_span(staff, sonde.id, yesterday).int_at("voided") == 300

    refused = sonde.post(10, yesterday + 6h)
    expect refused.status() == 409 and refused.text_at("error") == "too_many_samples"
    for i, taken_at in [yesterday - day, yesterday + day] {
      later = sonde.post(10, taken_at)
      expect later.status() == 201 and later.json_at("is_void") == "false"
      expect mean_at("cove") == "10.0 from {i + 1}"
    }
  })
}

test "whatever fails, a call voids all of its samples and judges the beach, or does nothing" {
  with_cove((staff, sonde) => {
    from = now() - 2h
    expect sonde.post(105, from - 1h).status() == 201
    for i in 0..3 { expect sonde.post(0, from + 1m * i).status() == 201 }
    reply = simulate(() => void_span(staff, sonde.id, from))

    is_done = published("cove", "status") == `"advisory"`
    expect is_done or reply.end is not :status(200)
    expect mean_at("cove") == if is_done { "105.0 from 1" } else { "10.8 from 4" }
    for i in 0..3 { expect listed(staff, "samples.{i}.is_void") == "{is_done}" }
  })
}

test "calls that overlap, and a sample that arrives among them, void each sample once" {
  with_cove((staff, sonde) => {
    from = now() - 2h
    for i in 0..3 { expect sonde.post(20, from + 1m * i).status() == 201 }
    (first, second, _) = simulate(
      only: [],
      () => tasks.all(
        () => void_span(staff, sonde.id, from),
        () => void_span(staff, sonde.id, from + 1m),
        () => saved_id(sonde.post(20, from + 1h)),
      ),
    )

    is_late_one_void = listed(staff, "samples.0.is_void") == "true"
    expect first.int_at("voided") + second.int_at("voided") == if is_late_one_void { 4 } else { 3 }
    expect mean_at("cove") == if is_late_one_void { "null from 0" } else { "20.0 from 1" }
  })
}

test "a result with a sign can be held too long or voided, and keeps its sign" {
  with_cove((staff, sonde) => {
    held = sonde.post(">2419.6", now() - 10h, held: 9h)
    expect held.status() == 201 and held.json_at("is_valid") == "false"
    expect published("cove", "status") == `"open"` and mean_at("cove") == "null from 0"

    id = sonde.post("<20", now() - 2h).text_at("id")
    expect mean_at("cove") == "10.0 from 1"
    expect void(staff, id).text_at("qualifier") == "<"
    expect listed(staff, "samples.0.count") == "20.0"
      and listed(staff, "samples.0.qualifier") == `"<"`
    expect mean_at("cove") == "null from 0"
  })
}

test "a result that could be over the limit neither reopens a beach nor keeps it open" {
  result = each(">80", "<200")
  with_clean_cove((staff, sonde, start_time) => {
    _ = sonde.post(">104.05", start_time - 3h)
    expect sonde.post(result, start_time - 1h).status() == 201
    expect published("cove", "advisory.cause") == `"single_sample"`

    resample = sonde.post("<104", start_time - 45m).text_at("id")
    expect sonde.post(result, start_time - 30m).status() == 201
    expect published("cove", "status") == `"open"`
    _ = void(staff, resample)
    expect published("cove", "advisory.cause") == `"resample_voided"`
  })
}

test "a sample at the busiest beach is voided in little memory" {
  set_time_limit(120s)
  load = each(Load.all)
  with saved_state.Store = open_busiest_beach(load.count) {
    expect busiest_window - 1 == change_within(load.memory, (state, tx) => {
      ann = members.add_account(edit tx, "ann", members.no_password(), database)
      saved_state.act_as(edit tx, ann.id)
      keys = find_unvoided(state, "cove", "0", tx.now - 2m, none)
      void_samples(edit state, edit tx, "cove", keys, "Fouled")
    })
  }
}
