import tasks
import server/scenarios { anonymous, kill, start }
import ./scenes { add_beach, decide, log_in, now, published, with_cove, with_server }

with scenarios

test "a beach survives a crash, and its id can't be used again" {
  with_server(() => {
    staff = log_in("admin")
    add_beach(staff, "cove")
    kill()
    start([])
    expect staff.post("/beaches", `{"id":"cove","name":"Another"}`).status() == 409
  })
}

test "a beach has the default limits, apart from those that staff give it" {
  with_server(() => {
    body = `{"id":"lake","name":"Lake","standard":{"single_sample_limit":235}}`
    expect log_in("admin").post("/beaches", body).json_at("standard")
      == `{"single_sample_limit":235.0,"mean_limit":35.0,"holding_minutes":480}`
  })
}

test "only staff add a beach, and it needs a usable id, name and limits" {
  with_server(() => {
    expect anonymous().post("/beaches", `{"id":"cove","name":"Cove"}`).status() == 401

    staff = log_in("admin")
    for body in [
      `{"id":"North Cove","name":"Cove"}`,
      `{"id":"cove","name":" "}`,
      `{"id":"cove","name":"Cove","standard":{"mean_limit":0}}`,
      `{"id":"cove","name":"Cove","standard":{"mean_limit":35.01}}`,
      `{"id":"cove","name":"Cove","standard":{"single_sample_limit":104.01}}`,
      `{"id":"cove","name":"Cove","standard":{"holding_minutes":0}}`,
    ] {
      expect staff.post("/beaches", body).status() == 400
    }
  })
}

test "a decision of staff stands until their next, whatever the samples say" {
  with_cove((staff, sonde) => {
    expect published("cove", "status") == `"open"`
    for i, status in ["closed", "advisory", "open"] {
      expect decide(staff, status).text_at("status") == status
      _ = sonde.post(0, now() - 5h + 1h * i)
      expect published("cove", "status") == "\"{status}\""
    }
  })
}

test "staff can close a beach that's under advisory, but can't lift the advisory" {
  with_cove((staff, sonde) => {
    _ = sonde.post(120, now() - 3h)
    expect decide(staff, "closed").text_at("status") == "closed"
    expect decide(staff, "open").text_at("status") == "advisory"

    _ = sonde.post(0, now() - 2h)
    expect published("cove", "status") == `"open"`
  })
}

test "a decision and a sample that arrive together are both kept" {
  with_cove((staff, sonde) => {
    morning = now() - 3h
    _ = simulate(
      only: [],
      () => tasks.all(() => decide(staff, "closed"), () => sonde.post(500, morning)),
    )
    expect published("cove", "status") == `"closed"` and published("cove", "advisory") != "null"
  })
}

test "only staff decide, and only on a known beach and status" {
  with_cove((staff, sonde) => {
    for client in [anonymous(), sonde.client] { expect decide(client, "open").status() == 401 }
    expect decide(staff, "fine").status() == 400
    expect staff.put("/beaches/dunes/decision", `{"status":"open"}`).status() == 404
  })
}

test "a beach can be removed only while it's open and has never had an instrument" {
  with_cove((staff, sonde) => {
    _ = staff.delete("/instruments/{sonde.id}")
    expect staff.delete("/beaches/cove").status() == 409

    for id in ["dunes", "dnues"] { add_beach(staff, id) }
    _ = staff.put("/beaches/dunes/decision", `{"status":"closed"}`)
    expect staff.delete("/beaches/dunes").status() == 409
    expect anonymous().delete("/beaches/dnues").status() == 401
    expect staff.delete("/beaches/dnues").status() == 204
    expect anonymous().get("/beaches/dnues").status() == 404
  })
}

test "there are at most 1,000 beaches, and the page shows them all" {
  set_time_limit(120s)
  with_server(() => {
    staff = log_in("admin")
    for i in 0..1_000 { add_beach(staff, "b{i}") }
    expect staff.post("/beaches", `{"id":"cove","name":"Cove"}`).status() == 409
    expect anonymous().get("/").body.count("<li ") == 1_000
  })
}
