import json
import server/scenarios { anonymous, day, move_clock }
import ./scenes { add_sonde, decide, log_in, now, with_cove, with_server }

with scenarios

fn shows(text: Str) -> Bool { anonymous().get("/").body.contains(text) }

test "the page shows a beach's status, and why" {
  with_cove((staff, sonde) => {
    expect shows("cove beach") and shows(">Open<") and shows("No valid samples")

    _ = decide(staff, "open", "All is well")
    expect shows("All is well")

    _ = sonde.post(500, now() - 2h, held: 1h)
    expect shows("swimming is not advised")
      and shows("A sample was over")
      and not shows("All is well")
    expect shows("mean: 500.0 (limit 35.0), from 1 sample.")
      and shows("sampled 2027-03-01 07:00 UTC")

    _ = decide(staff, "closed", "<b>Sewage</b>")
    expect shows("Closed to swimming") and shows("&lt;b&gt;Sewage")
    expect anonymous().get("/live.js").body.contains("EventSource")
  })
}

test "an open page hears of each sample, decision and expiry, and nothing else" {
  with_cove((staff, sonde) => {
    live = anonymous().stream("/events")
    expect live.read_for(1s).size == 1

    _ = sonde.post(500, now() - 2h)
    expect live.next(100ms).contains("changed")

    _ = decide(staff, "closed")
    expect live.next(100ms).contains("changed")

    _ = add_sonde(staff, "cove", "sampler").post(500, now() - 10h, held: 9h)
    expect live.read_for(2s).is_empty()

    move_clock(day * 30)
    expect live.next(5s).contains("changed")
  })
}

test "the page lists beaches by name, whatever its case, and the JSON lists them by id" {
  with_server(() => {
    expect shows("No beaches are listed yet.")

    staff = log_in("admin")
    for (id, name) in [("c", "Mill Bay"), ("a", "Zuma"), ("b", "east Pier")] {
      body = json.object().put("id", id).put("name", name).finish()
      expect staff.post("/beaches", body).status() == 201
    }

    html = anonymous().get("/").body
    cards = html.split_text("<h2>").list()
    expect cards[1..].map(it => it.cut('<').0) == ["east Pier", "Mill Bay", "Zuma"]

    listed = anonymous().get("/beaches")
    ids = List.filled_by(listed.int_at("beaches.size"), i => listed.text_at("beaches.{i}.id"))
    expect ids == ["a", "b", "c"]
  })
}
