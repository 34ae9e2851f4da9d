// A lab's "<N" and ">N" results.
import tasks
import server/scenarios { power_loss, start }
import ./scenes {
  mean_at, now, published, resample_after, saved_id, verbatim, void, with_clean_cove, with_cove,
}

with scenarios

// The `count`, `qualifier` and `is_below_detection` of a sample.
fn result_in(reply: scenarios.Reply) -> Text {
  ["count", "qualifier", "is_below_detection"].map(it => reply.json_at(it)).join(" ")
}

test "less than N is taken as it's written, and is below detection" {
  with_cove((staff, sonde) => {
    reply = sonde.post("<10", now() - 1h)
    expect reply.status() == 201 and result_in(reply) == `10.0 "<" true`
    listed = staff.get("/beaches/cove/samples")
    for field in ["id", "count", "qualifier", "is_below_detection"] {
      expect listed.json_at("samples.0.{field}") == reply.json_at(field)
    }

    expect published("cove", "status") == `"open"` and mean_at("cove") == "5.0 from 1"
  })
}

test "less than N is half of N in the mean, and leaves its instrument's limit as it was" {
  with_cove((_, sonde) => {
    _ = sonde.post("< 20", now() - 3h)
    expect result_in(sonde.post(40, now() - 2h)) == "40.0 null false"
    expect mean_at("cove") == "20.0 from 2"
    _ = sonde.post("<2.0", now() - 1h)
    expect mean_at("cove") == "7.4 from 3"
    _ = sonde.post(4, now() - 30m)
    expect mean_at("cove") == "6.7 from 4"
  })
}

test "greater than N raises an advisory, less than N lifts it, and both outlast a restart" {
  with_clean_cove((staff, sonde, start_time) => {
    reply = sonde.post(">2419.67", start_time - 3h)
    expect reply.status() == 201 and result_in(reply) == `2419.6 ">" false`
    expect published("cove", "advisory.cause") == `"single_sample"`
    expect resample_after("cove") == start_time - 3h
    expect mean_at("cove") == "17.4 from 10"

    _ = sonde.post("<10", start_time - 2h)
    expect published("cove", "status") == `"open"` and mean_at("cove") == "15.5 from 11"

    paths = ["/beaches/cove", "/beaches/cove/samples"]
    bodies = paths.map(it => staff.get(it).body)
    power_loss()
    start([])
    expect paths.map(it => staff.get(it).body) == bodies
  })
}

test "greater than N holds an advisory, however low its number" {
  with_clean_cove((_, sonde, start_time) => {
    _ = sonde.post(900, start_time - 9h)
    raised_at = published("cove", "advisory.raised_at")
    expect sonde.post(">100", start_time - 2h).status() == 201
    expect resample_after("cove") == start_time - 2h
    expect published("cove", "advisory.cause") == `"single_sample"`
    expect published("cove", "advisory.raised_at") == raised_at

    for (result, age) in [("10", 8h), ("10", 2h), ("<200", 30m)] {
      expect sonde.post(result, start_time - age).status() == 201
      expect resample_after("cove") == start_time - 2h
    }

    _ = sonde.post(10, start_time - 1h)
    expect published("cove", "status") == `"open"` and mean_at("cove") == "18.4 from 15"
  })
}

test "greater than N holds nothing if it was held too long, or there's no advisory" {
  with_clean_cove((_, sonde, start_time) => {
    _ = sonde.post(900, start_time - 12h)
    held = sonde.post(">100", start_time - 10h, held: 9h)
    expect held.status() == 201 and held.json_at("is_valid") == "false"
    expect resample_after("cove") == start_time - 12h

    _ = sonde.post(10, start_time - 11h)
    expect published("cove", "status") == `"open"` and mean_at("cove") == "15.1 from 11"
    expect sonde.post(">80", start_time - 1h).status() == 201
    expect published("cove", "status") == `"open"`
  })
}

test "a sign is part of the count that tells a repeat from a second bottle" {
  with_cove((_, sonde) => {
    taken_at = now() - 1h
    first = sonde.post("<10", taken_at)
    expect first.status() == 201

    // Some JSON writers escape the sign.
    for again in [sonde.post("<10.0", taken_at), sonde.post(verbatim(`"\u003c10"`), taken_at)] {
      expect again.status() == 200 and again.text_at("id") == first.text_at("id")
    }

    reread = sonde.post("<10", taken_at, held: 30m)
    expect reread.status() == 409 and reread.text_at("error") == "sample_differs"

    others = [sonde.post(10, taken_at), sonde.post(0, taken_at)]
    expect others.all(it => it.status() == 201)
    expect Set.of((others[..] + [first]).map(it => it.text_at("id"))).size == 3
    expect mean_at("cove") == "6.3 from 3"
    expect sonde.post(">10", taken_at).status() == 201
  })
}

test "any other form of a result is refused" {
  with_cove((staff, sonde) => {
    for result in ["<", "<0", "<2.5", "<=10", "10<", ">many", ">-200", ">10000001", ">9.99"] {
      expect sonde.post(result, now() - 1h).status() == 400
    }

    expect staff.get("/beaches/cove/samples").int_at("samples.size") == 0
  })
}

test "results with and without a sign that are each sent twice at the same time count once each" {
  with_cove((_, sonde) => {
    (taken_at, results) = (now() - 1h, ["<20", "20", ">20"])
    statuses = simulate(
      only: [],
      () => tasks.map_index(6, i => sonde.post(results[i / 2], taken_at).status()),
    )
    for i in 0..6 by 2 { expect statuses[i..i + 2].sorted() == [200, 201] }
    expect mean_at("cove") == "15.9 from 3"
  })
}

test "greater than N holds an advisory even once it's void" {
  with_clean_cove((staff, sonde, start_time) => {
    _ = sonde.post(900, start_time - 9h)
    expect published("cove", "status") == `"advisory"`
    expect void(staff, saved_id(sonde.post(">100", start_time - 2h))).status() == 200
    expect resample_after("cove") == start_time - 2h and mean_at("cove") == "15.7 from 10"

    _ = sonde.post(10, start_time - 3h)
    expect published("cove", "status") == `"advisory"`
    _ = sonde.post(10, start_time - 1h)
    expect published("cove", "status") == `"open"` and mean_at("cove") == "14.6 from 12"
  })
}
