import keys { FakeKeys }
import server/scenarios
import ./steps { add_key, hired, new_spindle, publish, register, signed_in, with_server }

with scenarios
with Keys, KeyChecks = FakeKeys.with_keys([("DATABASE_URL", "".bytes)])

test "only an admin registers a spindle, and only once" {
  with_server(() => {
    root = signed_in("root")
    jo = hired(root, "jo", "joint_engineer")
    expect register(jo, "s1").status() == 403
    expect register(root, "s1").status() == 201 and register(root, "s1").status() == 409
    expect register(root, "s 1").status() == 400
    expect jo.get("/spindles").text_at("items.0.name") == "s1"
  })
}

test "a key takes an admin's password and a registered spindle, and is shown once" {
  with_server(() => {
    root = signed_in("root")
    jo = hired(root, "jo", "joint_engineer")
    expect add_key(root, "s1").status() == 404

    _ = register(root, "s1")
    expect jo.post("/spindles/s1/keys", `{"password":"jo's password"}`).status() == 403
    expect root.post("/spindles/s1/keys", `{"password":"a guess"}`).status() == 403

    added = add_key(root, "s1")
    listed = root.get("/spindles/s1/keys")
    expect listed.int_at("items.size") == 1 and not listed.contains(added.text_at("key"))
  })
}

test "revoking a key that isn't that spindle's is an error" {
  with_server(() => {
    root = signed_in("root")
    _ = (register(root, "s1"), register(root, "s2"))
    id = add_key(root, "s1").text_at("id")
    expect root.delete("/spindles/s2/keys/{id}").status() == 404
    expect root.delete("/spindles/s1/keys/{id}").status() == 204
    expect root.get("/spindles/s1/keys").int_at("items.size") == 0
  })
}

test "a spindle's key has none of the rights of the admin who made it" {
  with_server(() => {
    s1 = new_spindle(signed_in("root"), "s1")
    expect publish(s1, 1).status() == 401 and add_key(s1, "s1").status() == 401
    expect s1.get("/joints").status() == 401
  })
}
