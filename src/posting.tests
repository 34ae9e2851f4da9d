import tasks
import time
import server/scenarios { anonymous, power_loss, set_disk_fault, start, stored_rows, wait }
import ./scenes { Sonde, add_beach, add_sonde, mean_at, now, published, with_clean_cove, with_cove }
import ./standard { Count }
import ./state { Load, busiest_window, change_within, open_busiest_beach }

with scenarios

test "a high count raises an advisory at its own beach, and a later clean one lifts it" {
  with_cove((staff, sonde) => {
    add_beach(staff, "dunes")
    expect mean_at("cove") == "null from 0"

    expect sonde.post(180, now() - 5h).status() == 201
    expect published("cove", "advisory.cause") == `"single_sample"`
    expect published("dunes", "advisory") == "null"

    _ = sonde.post(0, now() - 6h)
    expect mean_at("cove") == "30.0 from 2"
    expect published("cove", "advisory") != "null"

    _ = add_sonde(staff, "dunes").post(0, now() - 4h)
    expect published("cove", "advisory") != "null"

    _ = sonde.post(30, now() - 4h)
    expect published("cove", "advisory") == "null"
    expect anonymous().get("/beaches").int_at("beaches.0.samples_in_mean") == 3
  })
}

test "a sample that was held too long is listed for staff, and changes nothing" {
  with_cove((staff, sonde) => {
    expect sonde.post(9_000, now() - 10h, held: 9h).json_at("is_valid") == "false"
    expect published("cove", "advisory") == "null" and mean_at("cove") == "null from 0"
    expect staff.get("/beaches/cove/samples").json_at("samples.0.is_valid") == "false"
  })
}

test "the mean has the beach's last thirty days, from all of its instruments" {
  with_cove((staff, sonde) => {
    _ = sonde.post(100, now() - 721h, held: 1h)
    _ = sonde.post(10, now() - 719h, held: 1h)
    _ = add_sonde(staff, "cove", "sampler").post(40, now() + 4m)
    _ = sonde.post(20, now() - 2h, held: 1h)
    expect mean_at("cove") == "20.0 from 3"
  })
}

test "a sample with an impossible count or times is refused" {
  with_cove((staff, sonde) => {
    expect sonde.post(10, now() - 2h, held: -1s).status() == 400
    expect sonde.post(10, now(), held: 6m).status() == 400
    expect sonde.post(500, now() + 9_000h).status() == 400

    times = `"taken_at":"2027-03-01T06:00:00Z","read_at":"2027-03-01T07:00:00Z"`
    for count in ["-1", "-0.01", "10000001", "10000000.01", "null"] {
      expect sonde.client.post("/samples", "\{\"count\":{count},{times}}").status() == 400
    }

    expect staff.get("/beaches/cove/samples").int_at("samples.size") == 0
  })
}

test "a sample that's sent again counts once, and can't be changed" {
  with_cove((_, sonde) => {
    taken_at = now() - 2h
    expect sonde.post(500, taken_at, held: 1h).status() == 201
    expect sonde.post(500, taken_at, held: 1h).status() == 200
    expect sonde.post(500, taken_at, held: 90m).status() == 409
    expect mean_at("cove") == "500.0 from 1"
  })
}

test "a second bottle is a sample of its own, and each counts once, after a restart too" {
  with_cove((staff, sonde) => {
    taken_at = now() - 1h
    counts: List<Count> = [20, 900]
    for count in counts { expect sonde.post(count, taken_at).status() == 201 }
    expect published("cove", "advisory.cause") == `"single_sample"`

    for restarts in [false, true] {
      if restarts {
        power_loss()
        start([])
      }

      for count in counts { expect sonde.post(count, taken_at).status() == 200 }
      expect mean_at("cove") == "134.2 from 2"
    }

    first = staff.get("/beaches/cove/samples?limit=1")
    second = staff.get("/beaches/cove/samples?limit=1&from={first.text_at("next")}")
    expect [first, second].map(it => it.json_at("samples.0.count")) == ["900.0", "20.0"]
    expect second.json_at("next") == "null"

    reread = sonde.post(900, taken_at, held: 1m)
    expect reread.status() == 409 and reread.text_at("error") == "sample_differs"
  })
}

test "each sample has an id of its own, in every reply and after a restart" {
  with_cove((staff, sonde) => {
    (sampler, taken_at) = (add_sonde(staff, "cove", "sampler"), now() - 2h)
    replies = [sonde.post(20, taken_at), sonde.post(30, taken_at), sampler.post(20, taken_at)]
    ids = replies.map(it => it.text_at("id"))
    expect Set.of(ids).size == 3

    power_loss()
    start([])
    expect sonde.post(20, taken_at).text_at("id") == ids[0]
    listed = staff.get("/beaches/cove/samples")
    expect List.filled_by(3, i => listed.text_at("samples.{i}.id")).sorted() == ids.sorted()
  })
}

test "a clean bottle isn't a resample of the high one beside it, whichever arrives first" {
  counts: List<Count> = each([200, 10], [10, 200])
  with_clean_cove((_, sonde, start_time) => {
    taken_at = start_time - 1h
    for count in counts { expect sonde.post(count, taken_at).status() == 201 }

    expect mean_at("cove") == "13.2 from 11"
    expect published("cove", "status") == `"advisory"`
  })
}

test "bottles that are each sent twice at the same time count once each" {
  with_cove((_, sonde) => {
    taken_at = now() - 2h
    statuses = simulate(
      only: [],
      () => tasks.map_index(4, i => sonde.post(if i < 2 { 20 } else { 900 }, taken_at).status()),
    )
    expect statuses[..2].sorted() == [200, 201] and statuses[2..].sorted() == [200, 201]
    expect mean_at("cove") == "134.2 from 2"
  })
}

test "a sample that's sent again stores nothing, even with a new idempotency key" {
  with_cove((_, sonde) => {
    taken_at = now() - 2h
    expect sonde.post(10, taken_at).status() == 201

    rows = stored_rows().size
    for i in 0..3 {
      again = Sonde { ..sonde, client: sonde.client.with_header("idempotency-key", "try-{i}") }
      expect again.post(10, taken_at).status() == 200
    }

    expect stored_rows().size == rows
  })
}

test "a repeat isn't answered until the first one is on the disk" {
  with_cove((_, sonde) => {
    taken_at = now() - 2h
    set_disk_fault(:slow(5s))
    _ = tasks.all(
      () => sonde.post(500, taken_at),
      () => {
        wait(1s)
        expect sonde.post(500, taken_at).status() == 200
        power_loss()
      },
    )
    set_disk_fault(:ok)
    start([])
    expect mean_at("cove") == "500.0 from 1"
  })
}

test "only instruments post samples, and only staff list them" {
  with_cove((staff, sonde) => {
    body = `{"count":1,"taken_at":"2027-03-01T06:00:00Z","read_at":"2027-03-01T07:00:00Z"}`
    for client in [anonymous(), staff] { expect client.post("/samples", body).status() == 401 }
    for client in [anonymous(), sonde.client] {
      expect client.get("/beaches/cove/samples").status() == 401
    }
  })
}

test "a high count and an earlier clean one leave an advisory, whichever is saved first" {
  with_cove((staff, sonde) => {
    (sampler, morning) = (add_sonde(staff, "cove", "sampler"), now() - 3h)
    _ = simulate(
      only: [],
      () => tasks.all(() => sonde.post(120, morning), () => sampler.post(0, morning - 1m)),
    )
    expect published("cove", "advisory.cause") == `"single_sample"`
    expect mean_at("cove") == "24.5 from 2"
  })
}

test "whatever fails, an accepted sample is kept with its advisory, and a retry counts once" {
  with_cove((staff, sonde) => {
    morning = now() - 3h
    replies = simulate(() => tasks.map_index(2, i => sonde.post(500, morning + 1m * i, held: 1h)))

    saved = staff.get("/beaches/cove/samples")
    for reply in replies {
      if reply.end is :status(201) { expect saved.contains(reply.text_at("taken_at")) }
    }

    expect (saved.int_at("samples.size") > 0) == (published("cove", "advisory") != "null")

    for i in 0..2 {
      expect sonde.post(500, morning + 1m * i, held: 1h).status() is 200 | 201
    }

    expect mean_at("cove") == "500.0 from 2"
  })
}

test "the busiest beach takes a high count in little memory" {
  set_time_limit(120s)
  load = each(Load.all)
  with saved_state.Store = open_busiest_beach(load.count) {
    expect busiest_window + 1 == change_within(load.memory, (state, tx) => {
      high = Sample {
        taken_at: tx.now,
        read_at: tx.now,
        count: 10_000_000,
        qualifier: :greater_than,
        detection_limit: 10,
      }

      _ = take_in(edit state, edit tx, ("cove", tx.now, "0", 0), high, is_full: true)
    })
  }
}

test "a sample is a repeat if it has the same instants in another time zone" {
  with_clean_cove((_, sonde, start_time) => {
    taken_at = start_time - 1h
    first = sonde.post(20, taken_at)
    expect first.status() == 201

    pacific = time.format(taken_at - 8h).replace("Z", "-08:00")
    body = json.object().put("count", 20).put("taken_at", pacific).put("read_at", pacific)
    again = sonde.client.post("/samples", body.finish())
    expect again.status() == 200 and again.body == first.body
    expect mean_at("cove") == "10.8 from 10"
  })
}
