import server/scenarios { anonymous, kill, start }
import ./scenes { add_beach, log_in, with_server }

with scenarios

test "a beach survives a crash, and its id can't be used again" {
  with_server(() => {
    staff = log_in("admin")
    add_beach(staff, "cove")
    kill()
    start([])
    expect staff.post("/beaches", `{"id":"cove","name":"Another"}`).status() == 409
  })
}

test "a beach has the default limits, apart from those that staff give it" {
  with_server(() => {
    body = `{"id":"lake","name":"Lake","standard":{"single_sample_limit":235}}`
    expect log_in("admin").post("/beaches", body).json_at("standard")
      == `{"single_sample_limit":235.0,"mean_limit":35.0,"holding_minutes":480}`
  })
}

test "only staff add a beach, and it needs a usable id, name and limits" {
  with_server(() => {
    expect anonymous().post("/beaches", `{"id":"cove","name":"Cove"}`).status() == 401

    staff = log_in("admin")
    for body in [
      `{"id":"North Cove","name":"Cove"}`,
      `{"id":"cove","name":" "}`,
      `{"id":"cove","name":"Cove","standard":{"mean_limit":0}}`,
      `{"id":"cove","name":"Cove","standard":{"holding_minutes":0}}`,
    ] {
      expect staff.post("/beaches", body).status() == 400
    }
  })
}
