// Steps for the tests that run the whole server on a simulated network, disk and clock.
import json { Json }
import server/scenarios { Reply, TestClient, anonymous, as_user, checkpoint, main_host, wait }
import ./main

pub fn with_server(scene: fn()) {
  scenarios.run(main.main, settings: ["ADMIN_NAME=admin", "ADMIN_PASSWORD=admin password"], scene)
}

pub fn log_in(name: Str) -> TestClient {
  as_user(name)
    .with_login(anonymous().post("/login", "name={name}&password={name}+password", :form))
}

// Adds a beach with the default standard.
pub fn add_beach(staff: TestClient, id: Str) {
  body = json.object().put("id", id).put("name", "{id} beach").finish()
  expect staff.post("/beaches", body).status() == 201
}

// An instrument's id and key, and a client that has the key.
pub data Sonde { id: Text, key: Text, client: TestClient }

pub fn add_sonde(
  staff: TestClient,
  beach: Str,
  name: Str = "sonde",
  detection_limit: Int = 10,
) -> Sonde {
  body = json.object().put("name", name).put("detection_limit", detection_limit).finish()
  reply = staff.post("/beaches/{beach}/instruments", body)
  key = reply.text_at("key")
  client = as_user(name).with_header("authorization", "Bearer {key}")
  Sonde { id: reply.text_at("id"), key, client }
}

pub fn now() -> Moment { Moment.from_ms(checkpoint().at) }

// Posts a number, or a result as a lab writes it, such as "<10". It's read when it's taken, unless
// it's `held` for a time.
pub fn Sonde.post<T: Json>(self, count: T, taken_at: Moment, held: Duration = 0s) -> Reply {
  body = json.object().put("count", count).put("taken_at", taken_at).put("read_at", taken_at + held)
  @client.post("/samples", body.finish())
}

// A count for `post` to send as exactly this JSON.
pub fn verbatim(count: Str) -> json.RawJson { json.decode<json.RawJson>(count) }

// The id of a sample that has to be newly saved.
pub fn saved_id(reply: Reply) -> Text {
  expect reply.status() == 201
  reply.text_at("id")
}

// One field of what the public is told about a beach, as JSON.
pub fn published(beach: Str, field: Str) -> Text {
  anonymous().get("/beaches/{beach}").json_at(field)
}

// As in "48.6 from 8".
pub fn mean_at(beach: Str) -> Text {
  "{published(beach, "geometric_mean")} from {published(beach, "samples_in_mean")}"
}

pub fn resample_after(beach: Str) -> Moment {
  json.decode<Moment>(published(beach, "advisory.resample_after"))
}

// Runs a scene in which the beach "cove" has one sonde, and gives it the admin and that sonde.
pub fn with_cove(scene: fn(TestClient, Sonde)) {
  with_server(() => {
    staff = log_in("admin")
    add_beach(staff, "cove")
    scene(staff, add_sonde(staff, "cove"))
  })
}

// Makes a decision about the beach "cove".
pub fn decide(staff: TestClient, status: Str, note: Str = "") -> Reply {
  staff.put(
    "/beaches/cove/decision",
    json.object().put("status", status).put("note", note).finish(),
  )
}

// Has the admin add an account that `log_in` can use, and returns its id.
pub fn hire(admin: TestClient, name: Str) -> Text {
  body = json.object().put("name", name).put("password", "{name} password").finish()
  admin.post("/staff", body).text_at("id")
}

pub fn void(staff: TestClient, sample_id: Str, reason: Str = "Fouled") -> Reply {
  staff.post("/samples/{sample_id}/void", json.object().put("reason", reason).finish())
}

pub fn void_span(
  staff: TestClient,
  instrument_id: Str,
  from: Moment,
  until: Moment? = none,
  reason: Str = "Lost",
) -> Reply {
  var body = json.object().put("reason", reason).put("from", from)
  if until is some(end) { body = body.put("until", end) }
  staff.post("/instruments/{instrument_id}/void", body.finish())
}

// Unlike `set_disk_fault(:full)`, this lets the store use the space that it has in reserve.
pub fn fill_disk() { main_host().edit_disk(disk => disk.free_bytes = 0) }

// A journal that has grown has spare room, so this fills that too, with samples that never count.
// The store gives the room back at its first refusal, and can then take it again.
pub fn fill_store(filler: Sonde) {
  fill_disk()
  var taken_at = now() - 10h
  for _ in 0..3 {
    while filler.post(10, taken_at, held: 9h).status() == 201 { taken_at -= 2h }
    wait(10s)
  }
}

pub fn free_disk() { main_host().edit_disk(disk => disk.free_bytes = 1 << 30) }

// Like `with_cove`, but the sonde has posted a 10 for each of the last nine days. The scene is also
// given the time that it starts.
pub fn with_clean_cove(scene: fn(TestClient, Sonde, Moment)) {
  with_cove((staff, sonde) => {
    start_time = now()
    for days in reverse 1..=9 {
      expect sonde.post(10, start_time - 24h * days).status() == 201
    }

    scene(staff, sonde, start_time)
  })
}
