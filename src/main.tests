// This finds each route by itself, including any that's added later.
import json
import server/access_test { Customer }
import server/request_search
import server/scenarios
import ./scenes { add_beach, add_sonde, hire, log_in, now, with_server }

with scenarios

// All staff share every beach, so a "customer" here is just one beach and those who work on it.
fn set_up_beach(name: Str) -> Customer {
  admin = log_in("admin")
  _ = hire(admin, name)
  password = "{name} password"
  _ = log_in(name).put(
    "/password",
    json.object().put("password", password).put("new_password", password).finish(),
  )
  clerk = log_in(name)
  add_beach(clerk, name)
  add_beach(clerk, "{name}-unused")
  sonde = add_sonde(clerk, name, "{name} sonde")
  _ = sonde.post(120, now() - 3h)
  _ = sonde.post(0, now() - 2h)
  _ = clerk.put("/beaches/{name}/decision", `{"status":"advisory"}`)

  Customer { people: [admin, clerk, sonde.client] }
}

test "no sequence of requests breaks a rule, panics or gets a 500" (seed: request_search.Seed) {
  set_time_limit(120s)
  request_search.run(with_server, seed, set_up_beach)
}
