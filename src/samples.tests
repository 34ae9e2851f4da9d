import json
import tasks
import server/scenarios { anonymous, power_loss, set_disk_fault, start, stored_rows, wait }
import ./scenes {
  Sonde, add_beach, add_sonde, mean_at, now, published, resample_after, verbatim, with_clean_cove,
  with_cove,
}
import ./standard { Count, Tenths }
import ./state { Load, busiest_window, change_within, open_busiest_beach }

with scenarios

test "a high count raises an advisory at its own beach, and a later clean one lifts it" {
  with_cove((staff, sonde) => {
    add_beach(staff, "dunes")
    expect mean_at("cove") == "null from 0"

    expect sonde.post(180, now() - 5h).status() == 201
    expect published("cove", "advisory.cause") == `"single_sample"`
    expect published("dunes", "advisory") == "null"

    _ = sonde.post(0, now() - 6h)
    expect mean_at("cove") == "30.0 from 2"
    expect published("cove", "advisory") != "null"

    _ = add_sonde(staff, "dunes").post(0, now() - 4h)
    expect published("cove", "advisory") != "null"

    _ = sonde.post(30, now() - 4h)
    expect published("cove", "advisory") == "null"
    expect anonymous().get("/beaches").int_at("beaches.0.samples_in_mean") == 3
  })
}

test "a sample that was held too long is listed for staff, and changes nothing" {
  with_cove((staff, sonde) => {
    expect sonde.post(9_000, now() - 10h, held: 9h).json_at("is_valid") == "false"
    expect published("cove", "advisory") == "null" and mean_at("cove") == "null from 0"
    expect staff.get("/beaches/cove/samples").json_at("samples.0.is_valid") == "false"
  })
}

test "the mean has the beach's last thirty days, from all of its instruments" {
  with_cove((staff, sonde) => {
    _ = sonde.post(100, now() - 721h, held: 1h)
    _ = sonde.post(10, now() - 719h, held: 1h)
    _ = add_sonde(staff, "cove", "sampler").post(40, now() + 4m)
    _ = sonde.post(20, now() - 2h, held: 1h)
    expect mean_at("cove") == "20.0 from 3"
  })
}

test "a sample with an impossible count or times is refused" {
  with_cove((staff, sonde) => {
    expect sonde.post(10, now() - 2h, held: -1s).status() == 400
    expect sonde.post(10, now(), held: 6m).status() == 400
    expect sonde.post(500, now() + 9_000h).status() == 400

    times = `"taken_at":"2027-03-01T06:00:00Z","read_at":"2027-03-01T07:00:00Z"`
    for count in ["-1", "-0.01", "10000001", "10000000.01", "null"] {
      expect sonde.client.post("/samples", "\{\"count\":{count},{times}}").status() == 400
    }

    expect staff.get("/beaches/cove/samples").int_at("samples.size") == 0
  })
}

test "a count with more decimal places is kept rounded up, and is a repeat if it's kept the same" {
  with_cove((_, sonde) => {
    taken_at = now() - 1h
    reply = sonde.post(verbatim("104.01"), taken_at)
    expect reply.status() == 201 and reply.json_at("count") == "104.1"
    expect published("cove", "advisory.cause") == `"single_sample"`

    for count in ["104.01", "104.1"] {
      expect sonde.post(verbatim(count), taken_at).status() == 200
    }
  })
}

test "a count below the detection limit is rounded down, and the mean uses what's kept" {
  with_cove((staff, sonde) => {
    low = sonde.post(verbatim("9.96"), now() - 1h)
    expect low.status() == 201 and low.json_at("count") == "9.9"
    expect low.json_at("is_below_detection") == "true" and low.json_at("qualifier") == "null"
    expect mean_at("cove") == "5.0 from 1"

    add_beach(staff, "dunes")
    third = add_sonde(staff, "dunes").post(verbatim("33.333333333333336"), now() - 1h)
    expect third.status() == 201 and third.json_at("count") == "33.4"
    expect mean_at("dunes") == "33.4 from 1"
  })
}

// How far a count is past a whole number of tenths. A float can't hold the longer ones.
type Places = Int where 0 <= it <= 400
type Excess = nothing | barely(Places) | nearly_a_tenth(Places)
type Spelling = plain | quoted | negative_exponent | positive_exponent

fn spell(tenths: Int, excess: Excess, spelling: Spelling) -> Text {
  rest = match excess {
    :nothing => "0"
    :barely(places) => "0".repeat(places) + "1"
    :nearly_a_tenth(places) => "9".repeat(places + 1)
  }

  plain = "{tenths / 10}.{tenths % 10}{rest}"
  match spelling {
    :plain => plain
    :quoted => json.quote(plain)
    :negative_exponent => "{tenths}.{rest}e-1"
    :positive_exponent => "0.{tenths.zero_pad(9)}{rest}E+8"
  }
}

test "a count is on the same side of every limit as it was posted, however it's written" (
  excess: Excess,
  spelling: Spelling,
) {
  set_time_limit(120s)
  with_cove((_, sonde) => {
    // These keep the mean from raising an advisory first.
    for hours in 2..6 { _ = sonde.post(0, now() - 1h * hours) }

    taken_at = now() - 1h
    for i, tenths in [0, 99, 100, 1_039, 1_040, 24_195, 99_999_999, 100_000_000] {
      ceiling = if excess is :nothing { tenths } else { tenths + 1 }
      reply = sonde.post(verbatim(spell(tenths, excess, spelling)), taken_at + 1m * i)
      if ceiling > 100_000_000 {
        expect reply.status() == 400
        continue
      }

      expect reply.status() == 201
      expect reply.json_at("count")
        == Tenths.units(if tenths < 100 { tenths } else { ceiling }).text()
      expect reply.json_at("is_below_detection") == "{tenths < 100}"
      expect (published("cove", "advisory") != "null") == (ceiling > 1_040)
    }
  })
}

test "a sample that's sent again counts once, and can't be changed" {
  with_cove((_, sonde) => {
    taken_at = now() - 2h
    expect sonde.post(500, taken_at, held: 1h).status() == 201
    expect sonde.post(500, taken_at, held: 1h).status() == 200
    expect sonde.post(500, taken_at, held: 90m).status() == 409
    expect mean_at("cove") == "500.0 from 1"
  })
}

test "a second bottle is a sample of its own, and each counts once, after a restart too" {
  with_cove((staff, sonde) => {
    taken_at = now() - 1h
    counts: List<Count> = [20, 900]
    for count in counts { expect sonde.post(count, taken_at).status() == 201 }
    expect published("cove", "advisory.cause") == `"single_sample"`

    for restarts in [false, true] {
      if restarts {
        power_loss()
        start([])
      }

      for count in counts { expect sonde.post(count, taken_at).status() == 200 }
      expect mean_at("cove") == "134.2 from 2"
    }

    first = staff.get("/beaches/cove/samples?limit=1")
    second = staff.get("/beaches/cove/samples?limit=1&from={first.text_at("next")}")
    expect [first, second].map(it => it.json_at("samples.0.count")) == ["900.0", "20.0"]
    expect second.json_at("next") == "null"

    reread = sonde.post(900, taken_at, held: 1m)
    expect reread.status() == 409 and reread.text_at("error") == "sample_differs"
  })
}

test "each sample has an id of its own, in every reply and after a restart" {
  with_cove((staff, sonde) => {
    (sampler, taken_at) = (add_sonde(staff, "cove", "sampler"), now() - 2h)
    replies = [sonde.post(20, taken_at), sonde.post(30, taken_at), sampler.post(20, taken_at)]
    ids = replies.map(it => it.text_at("id"))
    expect Set.of(ids).size == 3

    power_loss()
    start([])
    expect sonde.post(20, taken_at).text_at("id") == ids[0]
    listed = staff.get("/beaches/cove/samples")
    expect List.filled_by(3, i => listed.text_at("samples.{i}.id")).sorted() == ids.sorted()
  })
}

test "a clean bottle isn't a resample of the high one beside it, whichever arrives first" {
  counts: List<Count> = each([200, 10], [10, 200])
  with_clean_cove((_, sonde, start_time) => {
    taken_at = start_time - 1h
    for count in counts { expect sonde.post(count, taken_at).status() == 201 }

    expect mean_at("cove") == "13.2 from 11"
    expect published("cove", "status") == `"advisory"`
  })
}

test "bottles that are each sent twice at the same time count once each" {
  with_cove((_, sonde) => {
    taken_at = now() - 2h
    statuses = simulate(
      only: [],
      () => tasks.map_index(4, i => sonde.post(if i < 2 { 20 } else { 900 }, taken_at).status()),
    )
    expect statuses[..2].sorted() == [200, 201] and statuses[2..].sorted() == [200, 201]
    expect mean_at("cove") == "134.2 from 2"
  })
}

test "a sample that's sent again stores nothing, even with a new idempotency key" {
  with_cove((_, sonde) => {
    taken_at = now() - 2h
    expect sonde.post(10, taken_at).status() == 201

    rows = stored_rows().size
    for i in 0..3 {
      again = Sonde { ..sonde, client: sonde.client.with_header("idempotency-key", "try-{i}") }
      expect again.post(10, taken_at).status() == 200
    }

    expect stored_rows().size == rows
  })
}

test "a repeat isn't answered until the first one is on the disk" {
  with_cove((_, sonde) => {
    taken_at = now() - 2h
    set_disk_fault(:slow(5s))
    _ = tasks.all(
      () => sonde.post(500, taken_at),
      () => {
        wait(1s)
        expect sonde.post(500, taken_at).status() == 200
        power_loss()
      },
    )
    set_disk_fault(:ok)
    start([])
    expect mean_at("cove") == "500.0 from 1"
  })
}

test "only instruments post samples, and only staff list them" {
  with_cove((staff, sonde) => {
    body = `{"count":1,"taken_at":"2027-03-01T06:00:00Z","read_at":"2027-03-01T07:00:00Z"}`
    for client in [anonymous(), staff] { expect client.post("/samples", body).status() == 401 }
    for client in [anonymous(), sonde.client] {
      expect client.get("/beaches/cove/samples").status() == 401
    }
  })
}

test "a high count and an earlier clean one leave an advisory, whichever is saved first" {
  with_cove((staff, sonde) => {
    (sampler, morning) = (add_sonde(staff, "cove", "sampler"), now() - 3h)
    _ = simulate(
      only: [],
      () => tasks.all(() => sonde.post(120, morning), () => sampler.post(0, morning - 1m)),
    )
    expect published("cove", "advisory.cause") == `"single_sample"`
    expect mean_at("cove") == "24.5 from 2"
  })
}

test "whatever fails, an accepted sample is kept with its advisory, and a retry counts once" {
  with_cove((staff, sonde) => {
    morning = now() - 3h
    replies = simulate(() => tasks.map_index(2, i => sonde.post(500, morning + 1m * i, held: 1h)))

    saved = staff.get("/beaches/cove/samples")
    for reply in replies {
      if reply.end is :status(201) { expect saved.contains(reply.text_at("taken_at")) }
    }

    expect (saved.int_at("samples.size") > 0) == (published("cove", "advisory") != "null")

    for i in 0..2 {
      expect sonde.post(500, morning + 1m * i, held: 1h).status() is 200 | 201
    }

    expect mean_at("cove") == "500.0 from 2"
  })
}

// The `count`, `qualifier` and `is_below_detection` of a sample.
fn result_in(reply: scenarios.Reply) -> Text {
  ["count", "qualifier", "is_below_detection"].map(it => reply.json_at(it)).join(" ")
}

test "less than N is taken as it's written, and is below detection" {
  with_cove((staff, sonde) => {
    reply = sonde.post("<10", now() - 1h)
    expect reply.status() == 201 and result_in(reply) == `10.0 "<" true`
    listed = staff.get("/beaches/cove/samples")
    for field in ["id", "count", "qualifier", "is_below_detection"] {
      expect listed.json_at("samples.0.{field}") == reply.json_at(field)
    }

    expect published("cove", "status") == `"open"` and mean_at("cove") == "5.0 from 1"
  })
}

test "less than N is half of N in the mean, and leaves its instrument's limit as it was" {
  with_cove((_, sonde) => {
    _ = sonde.post("< 20", now() - 3h)
    expect result_in(sonde.post(40, now() - 2h)) == "40.0 null false"
    expect mean_at("cove") == "20.0 from 2"
    _ = sonde.post("<2.0", now() - 1h)
    expect mean_at("cove") == "7.4 from 3"
    _ = sonde.post(4, now() - 30m)
    expect mean_at("cove") == "6.7 from 4"
  })
}

test "too much to count raises an advisory, nothing grown lifts it, and both outlast a restart" {
  with_clean_cove((staff, sonde, start_time) => {
    reply = sonde.post(">2419.67", start_time - 3h)
    expect reply.status() == 201 and result_in(reply) == `2419.6 ">" false`
    expect published("cove", "advisory.cause") == `"single_sample"`
    expect resample_after("cove") == start_time - 3h
    expect mean_at("cove") == "17.4 from 10"

    _ = sonde.post("<10", start_time - 2h)
    expect published("cove", "status") == `"open"` and mean_at("cove") == "15.5 from 11"

    paths = ["/beaches/cove", "/beaches/cove/samples"]
    bodies = paths.map(it => staff.get(it).body)
    power_loss()
    start([])
    expect paths.map(it => staff.get(it).body) == bodies
  })
}

test "a sign is part of the count that tells a repeat from a second bottle" {
  with_cove((_, sonde) => {
    taken_at = now() - 1h
    first = sonde.post("<10", taken_at)
    expect first.status() == 201

    // Some JSON writers escape the sign.
    for again in [sonde.post("<10.0", taken_at), sonde.post(verbatim(`"\u003c10"`), taken_at)] {
      expect again.status() == 200 and again.text_at("id") == first.text_at("id")
    }

    reread = sonde.post("<10", taken_at, held: 30m)
    expect reread.status() == 409 and reread.text_at("error") == "sample_differs"

    others = [sonde.post(10, taken_at), sonde.post(0, taken_at)]
    expect others.all(it => it.status() == 201)
    expect Set.of((others[..] + [first]).map(it => it.text_at("id"))).size == 3
    expect mean_at("cove") == "6.3 from 3"
    expect sonde.post(">10", taken_at).status() == 201
  })
}

test "any other form of a result is refused" {
  with_cove((staff, sonde) => {
    for result in ["<", "<0", "<2.5", "<=10", "10<", ">many", ">-200", ">10000001", ">9.99"] {
      expect sonde.post(result, now() - 1h).status() == 400
    }

    expect staff.get("/beaches/cove/samples").int_at("samples.size") == 0
  })
}

test "results with and without a sign that are each sent twice at the same time count once each" {
  with_cove((_, sonde) => {
    (taken_at, results) = (now() - 1h, ["<20", "20", ">20"])
    statuses = simulate(
      only: [],
      () => tasks.map_index(6, i => sonde.post(results[i / 2], taken_at).status()),
    )
    for i in 0..6 by 2 { expect statuses[i..i + 2].sorted() == [200, 201] }
    expect mean_at("cove") == "15.9 from 3"
  })
}

test "the busiest beach takes a high count, or has its window moved, in little memory" {
  set_time_limit(120s)
  load = each(Load.all)
  with saved_state.Store = open_busiest_beach(load.count) {
    if each(false, true) {
      expect busiest_window
        == change_within(load.memory, (state, tx) => move_window(edit state, edit tx, "cove"))
    } else {
      expect busiest_window + 1 == change_within(load.memory, (state, tx) => {
        high = Sample {
          taken_at: tx.now,
          read_at: tx.now,
          count: 10_000_000,
          qualifier: :greater_than,
          detection_limit: 10,
        }

        _ = take_in(edit state, edit tx, ("cove", tx.now, "0", 0), high, is_full: true)
      })
    }
  }
}

test "too much to count holds an advisory, however low its number" {
  with_clean_cove((_, sonde, start_time) => {
    _ = sonde.post(900, start_time - 9h)
    raised_at = published("cove", "advisory.raised_at")
    expect sonde.post(">100", start_time - 2h).status() == 201
    expect resample_after("cove") == start_time - 2h
    expect published("cove", "advisory.cause") == `"single_sample"`
    expect published("cove", "advisory.raised_at") == raised_at

    for (result, age) in [("10", 8h), ("10", 2h), ("<200", 30m)] {
      expect sonde.post(result, start_time - age).status() == 201
      expect resample_after("cove") == start_time - 2h
    }

    _ = sonde.post(10, start_time - 1h)
    expect published("cove", "status") == `"open"` and mean_at("cove") == "18.4 from 15"
  })
}

test "too much to count holds nothing if it was held too long, or there's no advisory" {
  with_clean_cove((_, sonde, start_time) => {
    _ = sonde.post(900, start_time - 12h)
    held = sonde.post(">100", start_time - 10h, held: 9h)
    expect held.status() == 201 and held.json_at("is_valid") == "false"
    expect resample_after("cove") == start_time - 12h

    _ = sonde.post(10, start_time - 11h)
    expect published("cove", "status") == `"open"` and mean_at("cove") == "15.1 from 11"
    expect sonde.post(">80", start_time - 1h).status() == 201
    expect published("cove", "status") == `"open"`
  })
}
