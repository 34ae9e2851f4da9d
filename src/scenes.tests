// Steps for the tests that run the whole server on a simulated network, disk and clock.
import json
import server/scenarios { TestClient, anonymous, as_user }
import ./main

pub fn with_server(scene: fn()) {
  scenarios.run(main.main, settings: ["ADMIN_NAME=admin", "ADMIN_PASSWORD=admin password"], scene)
}

pub fn log_in(name: Str) -> TestClient {
  as_user(name)
    .with_login(anonymous().post("/login", "name={name}&password={name}+password", :form))
}

// Adds a beach with the default standard.
pub fn add_beach(staff: TestClient, id: Str) {
  body = json.object().put("id", id).put("name", "{id} beach").finish()
  expect staff.post("/beaches", body).status() == 201
}
