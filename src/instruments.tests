import server/scenarios { anonymous, count_writes_containing, wait }
import ./scenes { add_beach, add_sonde, log_in, with_server }

with scenarios

const sonde_body = `{"name":"pier","detection_limit":10}`

test "a key is shown once, and is never saved" {
  with_server(() => {
    staff = log_in("admin")
    add_beach(staff, "cove")
    key = staff.post("/beaches/cove/instruments", sonde_body).text_at("key")

    listed = staff.get("/beaches/cove/instruments")
    expect listed.text_at("instruments.0.name") == "pier" and not listed.contains(key)
    expect count_writes_containing(key) == 0
  })
}

test "only staff manage instruments" {
  with_server(() => {
    staff = log_in("admin")
    add_beach(staff, "cove")
    sonde = add_sonde(staff, "cove")
    for client in [anonymous(), sonde.client] {
      expect client.post("/beaches/cove/instruments", sonde_body).status() == 401
      expect client.get("/beaches/cove/instruments").status() == 401
      expect client.delete("/instruments/{sonde.id}").status() == 401
    }
  })
}

test "an old session needs the password to make a key" {
  with_server(() => {
    staff = log_in("admin")
    add_beach(staff, "cove")
    wait(11m, jumps: 2)
    expect staff.post("/beaches/cove/instruments", sonde_body).status() == 403

    body = `{"name":"pier","detection_limit":10,"password":"admin password"}`
    expect staff.post("/beaches/cove/instruments", body).status() == 201
  })
}

test "an instrument needs a beach, and has to be able to detect its limit" {
  with_server(() => {
    staff = log_in("admin")
    expect staff.post("/beaches/cove/instruments", sonde_body).status() == 404

    add_beach(staff, "cove")
    expect staff.post("/beaches/cove/instruments", `{"name":"a","detection_limit":105}`).status()
      == 400
    expect staff.post("/beaches/cove/instruments", `{"name":"a","detection_limit":104}`).status()
      == 201
  })
}

test "a revoked instrument stays listed, and makes room for another" {
  with_server(() => {
    staff = log_in("admin")
    add_beach(staff, "cove")
    sondes = List.filled_by(10, i => add_sonde(staff, "cove", "sonde {i}"))
    expect staff.post("/beaches/cove/instruments", sonde_body).status() == 409

    expect staff.delete("/instruments/{sondes[0].id}").status() == 204
    expect staff.post("/beaches/cove/instruments", sonde_body).status() == 201
    expect staff.get("/beaches/cove/instruments").int_at("instruments.size") == 11
  })
}
