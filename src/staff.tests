import server/scenarios { anonymous }
import ./scenes { add_sonde, decide, hire, now, with_cove, with_server }

with scenarios

test "someone who's removed loses their session, and the keys that they made still work" {
  with_cove((admin, _) => {
    id = hire(admin, "ann")
    ann = scenes.log_in("ann")
    sampler = add_sonde(ann, "cove", "sampler")
    expect decide(ann, "closed").status() == 200
    expect admin.get("/staff").int_at("staff.size") == 2

    expect admin.delete("/staff/{id}").status() == 204
    expect decide(ann, "open").status() == 401
    expect sampler.post(10, now() - 2h).status() == 201
  })
}

test "only an admin manages accounts" {
  with_cove((admin, sonde) => {
    id = hire(admin, "ann")
    for (client, status) in [(scenes.log_in("ann"), 403), (sonde.client, 401), (anonymous(), 401)] {
      expect client.post("/staff", `{"name":"bo","password":"bo password"}`).status() == status
      expect client.get("/staff").status() == status
      expect client.delete("/staff/{id}").status() == status
    }
  })
}

test "staff change their own password, given the old one" {
  with_cove((admin, _) => {
    _ = hire(admin, "ann")
    ann = scenes.log_in("ann")
    expect ann.put("/password", `{"password":"a guess","new_password":"sea and sand"}`).status()
      == 403
    expect ann.put("/password", `{"password":"ann password","new_password":"sea and sand"}`)
        .status()
      == 200
    expect anonymous().post("/login", `{"name":"ann","password":"ann password"}`).status() == 401
    expect anonymous().post("/login", `{"name":"ann","password":"sea and sand"}`).status() == 200
  })
}

test "logging out ends only that session, and an admin can't remove their own account" {
  with_server(() => {
    (first, second) = (scenes.log_in("admin"), scenes.log_in("admin"))
    expect first.post("/logout", "").status() == 204
    expect first.get("/staff").status() == 401

    accounts = second.get("/staff")
    expect accounts.status() == 200
    expect second.delete("/staff/{accounts.text_at("staff.0.id")}").status() == 403
    expect second.get("/staff").status() == 200
  })
}
