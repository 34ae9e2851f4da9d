import tasks
import server/scenarios {
  TestClient, anonymous, checkpoint, count_writes_containing, kill, power_loss, send_sigterm,
  set_disk_fault, start, wait, write,
}
import ./scenes {
  Sonde, add_beach, add_sonde, log_in, mean_at, now, published, with_cove, with_server,
}

with scenarios

const sonde_body = `{"name":"pier","detection_limit":10}`

test "a key is shown once, and is never saved" {
  with_server(() => {
    staff = log_in("admin")
    add_beach(staff, "cove")
    key = staff.post("/beaches/cove/instruments", sonde_body).text_at("key")

    listed = staff.get("/beaches/cove/instruments")
    expect listed.text_at("instruments.0.name") == "pier" and not listed.contains(key)
    expect count_writes_containing(key) == 0
  })
}

test "neither a key nor a password is logged, even when a request is refused" {
  with_server(() => {
    since = checkpoint()
    staff = log_in("admin")
    add_beach(staff, "cove")
    sonde = add_sonde(staff, "cove")
    expect sonde.post(10, now() - 2h).status() == 201
    expect sonde.post(10, now() + 2h).status() == 400
    expect staff.post("/beaches/cove/instruments", `{"password":"admin password"}`).status() == 400
    expect staff.delete("/instruments/{sonde.id}").status() == 204
    expect sonde.post(10, now() - 2h).status() == 401

    expect since.places_reached(sonde.id) == [:log]
    expect since.places_reached(sonde.key).is_empty()
    expect since.places_reached("admin password").is_empty()
    expect count_writes_containing("admin password") == 0
  })
}

test "only staff manage instruments" {
  with_server(() => {
    staff = log_in("admin")
    add_beach(staff, "cove")
    sonde = add_sonde(staff, "cove")
    for client in [anonymous(), sonde.client] {
      expect client.post("/beaches/cove/instruments", sonde_body).status() == 401
      expect client.get("/beaches/cove/instruments").status() == 401
      expect client.delete("/instruments/{sonde.id}").status() == 401
    }
  })
}

test "an old session needs the password to make a key" {
  with_server(() => {
    staff = log_in("admin")
    add_beach(staff, "cove")
    wait(11m, jumps: 2)
    expect staff.post("/beaches/cove/instruments", sonde_body).status() == 403

    body = `{"name":"pier","detection_limit":10,"password":"admin password"}`
    expect staff.post("/beaches/cove/instruments", body).status() == 201
  })
}

test "an instrument needs a beach, and has to be able to detect its limit" {
  with_server(() => {
    staff = log_in("admin")
    expect staff.post("/beaches/cove/instruments", sonde_body).status() == 404

    add_beach(staff, "cove")
    expect staff.post("/beaches/cove/instruments", `{"name":"a","detection_limit":105}`).status()
      == 400
    expect staff.post("/beaches/cove/instruments", `{"name":"a","detection_limit":104}`).status()
      == 201
  })
}

test "a revoked instrument stays listed, and makes room for another" {
  with_server(() => {
    staff = log_in("admin")
    add_beach(staff, "cove")
    sondes = List.filled_by(10, i => add_sonde(staff, "cove", "sonde {i}"))
    expect staff.post("/beaches/cove/instruments", sonde_body).status() == 409

    expect staff.delete("/instruments/{sondes[0].id}").status() == 204
    expect staff.post("/beaches/cove/instruments", sonde_body).status() == 201
    expect staff.get("/beaches/cove/instruments").int_at("instruments.size") == 11
  })
}

fn count_samples(staff: TestClient) -> Int {
  staff.get("/beaches/cove/samples").int_at("samples.size")
}

type Stop = not_at_all | sigterm | crash | power_cut

test "a revoked instrument is cut off, and the others aren't, however the server then stops" {
  stop = each(Stop.all)
  with_cove((staff, lost) => {
    (other, morning) = (add_sonde(staff, "cove", "other"), now() - 3h)
    expect lost.post(500, morning).status() == 201
    expect staff.delete("/instruments/{lost.id}").status() == 204

    match stop {
      :not_at_all => {}
      :sigterm => send_sigterm()
      :crash => kill()
      :power_cut => power_loss()
    }

    if stop is not :not_at_all { start([]) }

    expect lost.post(0, morning + 1h).status() == 401
    expect lost.post(500, morning).status() == 401
    expect mean_at("cove") == "500.0 from 1"
    expect other.post(20, morning + 1h).status() == 201
    expect mean_at("cove") == "100.0 from 2"
  })
}

test "a sample that's still arriving when its key is revoked is refused" {
  is_revoked = each(false, true)
  with_cove((staff, sonde) => {
    body = `{"count":500,"taken_at":"2027-03-01T06:00:00Z","read_at":"2027-03-01T07:00:00Z"}`
    head = "POST /samples HTTP/1.1\r\nhost: localhost\r\nauthorization: Bearer {sonde.key}\r\n"
      + "content-type: application/json\r\ncontent-length: {body.size}\r\n\r\n"
    expect write("sonde", head + body[..10], 1s)[0].end is :gave_up

    if is_revoked {
      expect staff.delete("/instruments/{sonde.id}").status() == 204
    }

    expect write("sonde", body[10..], 1s)[0].status() == if is_revoked { 401 } else { 201 }
    expect count_samples(staff) == if is_revoked { 0 } else { 1 }
  })
}

// The key still signs in here, since that only looks at what has reached the disk.
test "a sample that arrives while its key's revocation is being saved is refused" {
  with_cove((staff, lost) => {
    morning = now() - 3h
    set_disk_fault(:slow(2s))
    (revoked, posted) = tasks.all(
      () => staff.delete("/instruments/{lost.id}"),
      () => {
        wait(1s)
        lost.post(500, morning)
      },
    )
    expect revoked.status() == 204 and posted.status() == 401
    expect count_samples(staff) == 0
  })
}

test "a sample that races its key's revocation is saved before that's answered, or not at all" {
  with_cove((staff, lost) => {
    (other, morning) = (add_sonde(staff, "cove", "other"), now() - 3h)
    (saved_by_then, posted) = simulate(
      only: [],
      () => tasks.all(
        () => {
          expect staff.delete("/instruments/{lost.id}").status() == 204
          staff.get("/beaches/cove/samples").contains(lost.id)
        },
        () => tasks.map_index(2, i => [lost, other][i].post(500, morning).status()),
      ),
    )
    expect posted == [if saved_by_then { 201 } else { 401 }, 201]
    expect count_samples(staff) == if saved_by_then { 2 } else { 1 }
  })
}

test "whatever fails, a key is dead if its revocation was answered, and just if it's listed so" {
  with_cove((staff, lost) => {
    morning = now() - 3h
    reply = simulate(() => staff.delete("/instruments/{lost.id}"))

    listed = staff.get("/beaches/cove/instruments").json_at("instruments.0.revoked_at")
    if reply.end is :status(204) { expect listed != "null" }
    expect lost.post(10, morning).status() == if listed == "null" { 201 } else { 401 }

    expect staff.delete("/instruments/{lost.id}").status() == 204
    power_loss()
    start([])
    expect lost.post(10, morning + 1m).status() == 401
  })
}

test "revoking an instrument again changes nothing, and an unknown one isn't found" {
  with_cove((staff, lost) => {
    expect staff.delete("/instruments/{lost.id}").status() == 204
    listed = staff.get("/beaches/cove/instruments")
    expect listed.json_at("instruments.0.revoked_at") != "null"

    wait(1s)
    expect staff.delete("/instruments/{lost.id}").status() == 204
    expect staff.get("/beaches/cove/instruments").body == listed.body
    expect staff.delete("/instruments/nothing").status() == 404
  })
}
