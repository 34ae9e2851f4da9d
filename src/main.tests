// These find each route by themselves, including any that's added later.
import json
import server/access_test { Customer }
import server/request_search
import server/scenarios { anonymous, checkpoint }
import server/two_worlds
import ./scenes { add_beach, add_sonde, hire, log_in, now, void, void_span, with_server }

with scenarios

// All staff share every beach, so a "customer" here is just one beach and those who work on it.
fn set_up_beach(name: Str) -> Customer {
  admin = log_in("admin")
  _ = hire(admin, name)
  password = "{name} password"
  _ = log_in(name).put(
    "/password",
    json.object().put("password", password).put("new_password", password).finish(),
  )
  clerk = log_in(name)
  add_beach(clerk, name)
  add_beach(clerk, "{name}-unused")
  sonde = add_sonde(clerk, name, "{name} sonde")
  _ = sonde.post(120, now() - 3h)
  _ = sonde.post(0, now() - 2h)
  _ = void(clerk, sonde.post(20, now() - 4h).text_at("id"), "{name} typo")
  _ = clerk.put("/beaches/{name}/decision", `{"status":"advisory"}`)

  lost = add_sonde(clerk, name, "{name} lost sonde")
  _ = lost.post(0, now() - 1h)
  _ = clerk.delete("/instruments/{lost.id}")
  _ = void_span(clerk, lost.id, now() - 2h, reason: "{name} lost it")

  public = "/ /live.js /events /healthz /login /beaches /beaches/:id"
  staff_writes = "POST PUT DELETE /beaches/*"
  Customer {
    people: [admin, clerk, sonde.client],
    refused: [
      (sonde.client, "/* except /samples {public}"),
      (sonde.client, staff_writes),
      (lost.client, "/* except {public}"),
      (lost.client, staff_writes),
      (anonymous(), "/* except {public}"),
      (anonymous(), staff_writes),
      (clerk, "/staff/*"),
      (clerk, "/samples"),
    ],
  }
}

test "the public only reads beaches, and a key only posts samples until it's revoked" {
  set_time_limit(5m)
  access_test.run(with_server, set_up_beach, [
    :shared("/*"),
    :shared_reply("GET /"),
    :shared_reply("GET /beaches"),
  ])
}

test "the public and other instruments can't tell that a key was made" {
  set_time_limit(120s)
  two_worlds.run(with_server, worlds => {
    staff = log_in("admin")
    add_beach(staff, "cove")
    other = add_sonde(staff, "cove")
    _ = worlds.secretly(
      owner: staff,
      outsiders: [anonymous(), other.client],
      () => staff.post("/beaches/cove/instruments", `{"name":"spare","detection_limit":10}`),
    )
    _ = other.post(10, now() - 2h)
    _ = other.post(20, now() - 20h, held: 9h)
  })
}

test "no sequence of requests breaks a rule, panics or gets a 500" (seed: request_search.Seed) {
  set_time_limit(120s)
  request_search.run(with_server, seed, set_up_beach)
}
