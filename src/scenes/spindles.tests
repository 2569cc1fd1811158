import keys { FakeKeys }
import tasks
import server/scenarios { Reply, day, move_clock, wait }
import ./steps {
  add_key, at, curve, curve_count, hired, new_spindle, publish, register, signed_in, with_key,
  with_server,
}

with scenarios
with Keys, KeyChecks = FakeKeys.with_keys([("DATABASE_URL", "".bytes)])

test "only an admin registers a spindle, and only once" {
  with_server(() => {
    root = signed_in("root")
    jo = hired(root, "jo", "joint_engineer")
    expect register(jo, "s1").status() == 403
    expect register(root, "s1").status() == 201 and register(root, "s1").status() == 409
    expect register(root, "s 1").status() == 400
    expect jo.get("/spindles").text_at("items.0.name") == "s1"
  })
}

test "a key takes an admin's password and a registered spindle, and is shown once" {
  with_server(() => {
    root = signed_in("root")
    jo = hired(root, "jo", "joint_engineer")
    expect add_key(root, "s1").status() == 404

    _ = register(root, "s1")
    expect jo.post("/spindles/s1/keys", `{"password":"jo's password"}`).status() == 403
    expect root.post("/spindles/s1/keys", `{"password":"a guess"}`).status() == 403

    added = add_key(root, "s1")
    listed = root.get("/spindles/s1/keys")
    expect listed.int_at("items.size") == 1 and not listed.contains(added.text_at("key"))
  })
}

test "revoking a key that isn't that spindle's is an error" {
  with_server(() => {
    root = signed_in("root")
    _ = (register(root, "s1"), register(root, "s2"))
    id = add_key(root, "s1").text_at("id")
    expect root.delete("/spindles/s2/keys/{id}").status() == 404
    expect root.delete("/spindles/s1/keys/{id}").status() == 204
    expect root.get("/spindles/s1/keys").int_at("items.size") == 0
  })
}

test "a spindle's key has none of the rights of the admin who made it" {
  with_server(() => {
    s1 = new_spindle(signed_in("root"), "s1")
    expect publish(s1, 1).status() == 401 and add_key(s1, "s1").status() == 401
    expect s1.get("/joints").status() == 401
  })
}

test "a key goes on working after the admin who made it has left, until another revokes it" {
  change = each(`{"disabled":true}`, `{"role":"quality_engineer"}`)
  with_server(() => {
    root = signed_in("root")
    ada = hired(root, "ada", "admin")
    _ = register(root, "s1")
    key = add_key(root, "s1")
    s1 = with_key("s1", key)

    expect ada.patch("/people/{ada.get("/people").text_at("items.0.id")}", change).status() == 204
    expect root.get("/people").status() is 401 | 403
    expect s1.post("/spindles/s1/curves", curve(at("08:00"))).status() == 201

    move_clock(day * 3650)
    expect s1.post("/spindles/s1/curves", curve(at("08:01"))).status() == 201

    expect signed_in("ada").delete("/spindles/s1/keys/{key.text_at("id")}").status() == 204
    expect s1.post("/spindles/s1/curves", curve(at("08:02"))).status() == 401
  })
}

test "a curve that's still arriving when its key is revoked isn't filed" {
  with_server(() => {
    root = signed_in("root")
    _ = register(root, "s1")
    key = add_key(root, "s1")
    (filed, revoked) = tasks.all(
      () => with_key("s1", key).with_slow_body(5s).post("/spindles/s1/curves", curve(at("08:00"))),
      () => {
        wait(2s)
        root.delete("/spindles/s1/keys/{key.text_at("id")}")
      },
    )

    expect revoked.status() == 204 and filed.status() == 401 and curve_count() == 0
  })
}

data TimedCall { sent: Moment, status: Int, answered: Moment }

fn timed(call: fn() -> Reply) -> TimedCall {
  sent = Clock.now()
  status = call().status()
  TimedCall { sent, status, answered: Clock.now() }
}

test "when a filing races the revoking of its key, it's saved before that's answered or not at all" {
  set_time_limit(5m)

  // How far the filing starts ahead of the revoking, so that they meet at every stage.
  lead = 20ms * each(-6..=6)
  with_server(() => {
    root = signed_in("root")
    _ = register(root, "s1")
    key = add_key(root, "s1")

    (filing, (revoking, on_file_when_revoked)) = simulate(
      only: [],
      () => tasks.all(
        () => {
          wait(120ms - lead)
          timed(() => with_key("s1", key).post("/spindles/s1/curves", curve(at("08:00"))))
        },
        () => {
          wait(120ms)
          (timed(() => root.delete("/spindles/s1/keys/{key.text_at("id")}")), curve_count())
        },
      ),
    )

    expect revoking.status == 204
    expect (filing.status, on_file_when_revoked, curve_count()) is (201, 1, 1) | (401, 0, 0)

    // The simulator can hold either call up, so the lead alone doesn't say which has to win.
    if filing.answered < revoking.sent { expect filing.status == 201 }
    if revoking.answered < filing.sent { expect filing.status == 401 }
  })
}
