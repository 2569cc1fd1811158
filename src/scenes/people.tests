import keys { FakeKeys }
import tasks
import server/scenarios { anonymous, as_user }
import ./steps { add_person, hired, log_in, signed_in, with_server }

with scenarios
with Keys, KeyChecks = FakeKeys.with_keys([("DATABASE_URL", "".bytes)])

test "the first admin logs in with the password from the settings" {
  with_server(() => {
    expect log_in("root", "root's password").status() == 200
    expect log_in("root", "a guess").status() == 401
  })
}

test "only an admin adds and lists people" {
  with_server(() => {
    root = signed_in("root")
    jo = hired(root, "jo", "joint_engineer")
    expect add_person(jo, "mal", "admin").status() == 403
    expect add_person(anonymous(), "mal", "admin").status() == 401
    expect add_person(root, "jo", "admin").status() == 409
    expect jo.get("/people").status() == 403

    people = root.get("/people")
    expect people.int_at("items.size") == 2 and people.text_at("items.1.role") == "joint_engineer"
  })
}

test "an admin disables someone, lets them back in and changes their role" {
  with_server(() => {
    root = signed_in("root")
    path = "/people/{add_person(root, "jo", "joint_engineer").text_at("id")}"
    jo = signed_in("jo")
    expect jo.patch(path, `{"role":"admin"}`).status() == 403

    expect root.patch(path, `{"disabled":true}`).status() == 204
    expect jo.get("/people").status() == 401 and log_in("jo", "jo's password").status() == 403

    expect root.patch(path, `{"disabled":false,"role":"admin"}`).status() == 204
    expect signed_in("jo").get("/people").status() == 200
  })
}

test "a new password or a logout ends a session" {
  with_server(() => {
    root = signed_in("root")
    guess = `{"password":"a guess","new_password":"another password"}`
    expect root.put("/password", guess).status() == 403

    changed = root.put("/password", guess.replace("a guess", "root's password"))
    expect root.get("/people").status() == 401
    expect log_in("root", "another password").status() == 200

    renewed = as_user("root").with_login(changed)
    expect renewed.post("/logout", "").status() == 204 and renewed.get("/people").status() == 401
  })
}

test "an admin can disable another, but one is always left" {
  with_server(() => {
    root = signed_in("root")
    admins = [root, hired(root, "ada", "admin")]
    paths = [0, 1].map(i => "/people/{root.get("/people").text_at("items.{i}.id")}")
    expect root.patch(paths[0], `{"disabled":true}`).status() == 403

    replies = tasks.map_index(2, i => admins[i].patch(paths[1 - i], `{"disabled":true}`))
    expect replies.count(reply => reply.status() == 204) == 1
    expect admins.count(admin => admin.get("/people").status() == 200) == 1
  })
}
