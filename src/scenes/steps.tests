// Helpers for the tests that run the real server beside an empty database, on a simulated network
// and clock. The clock starts just after 09:00 UTC on 2027-03-01.
import json
import server/db { Schema }
import server/scenarios { Reply, TestClient, anonymous, as_user }
import server/test_db
import ../database
import ../main

pub fn with_server(scene: fn()) {
  test_db.run(
    main.main,
    database.Migrations.steps,
    settings: ["ADMIN_NAME=root", "ADMIN_PASSWORD=root's password"],
    scene,
  )
}

pub fn log_in(name: Str, password: Str) -> Reply {
  anonymous().post("/login", json.object().put("name", name).put("password", password).finish())
}

pub fn signed_in(name: Str) -> TestClient {
  as_user(name).with_login(log_in(name, "{name}'s password"))
}

pub fn add_person(admin: TestClient, name: Str, role: Str) -> Reply {
  person = json.object().put("name", name).put("role", role).put("password", "{name}'s password")
  admin.post("/people", person.finish())
}

pub fn hired(admin: TestClient, name: Str, role: Str) -> TestClient {
  expect add_person(admin, name, role).status() == 201
  signed_in(name)
}

// The time of day `hh:mm` or `hh:mm:ss` on the scene's first day.
pub fn at(time: Str) -> Text {
  "2027-03-01T{time}{if time.size == 5 { ":00" } else { "" }}Z"
}

// A version that allows from `min_torque` to 50 Nm, and from 80 to 100 degrees.
pub fn window(min_torque: Int, effective_at: Str? = none) -> Text {
  limits = json.object()
    .put("min_torque", min_torque)
    .put("max_torque", 50)
    .put("min_angle", 80)
    .put("max_angle", 100)
  version = json.object().object("limits", limits)
  if effective_at is some(start) { return version.put("effective_at", start).finish() }
  version.finish()
}

pub fn publish(engineer: TestClient, min_torque: Int, effective_at: Str? = none) -> Reply {
  engineer.post("/joints/hub/versions", window(min_torque, effective_at))
}

pub fn register(admin: TestClient, spindle: Str) -> Reply {
  admin.post("/spindles", json.object().put("name", spindle).finish())
}

pub fn add_key(root: TestClient, spindle: Str) -> Reply {
  root.post("/spindles/{spindle}/keys", `{"password":"root's password"}`)
}

pub fn with_key(spindle: Str, added: Reply) -> TestClient {
  as_user(spindle).with_header("authorization", "Bearer {added.text_at("key")}")
}

pub fn new_spindle(root: TestClient, name: Str) -> TestClient {
  expect register(root, name).status() == 201
  with_key(name, add_key(root, name))
}

// A curve that peaks at 60 Nm, and ends at `torque` and 90 degrees.
pub fn curve(tightened_at: Str, torque: Str = "45", joint: Str = "hub") -> Text {
  samples = `[{"torque":0,"angle":0},{"torque":60,"angle":70},{"torque":` + torque + `,"angle":90}]`
  `{"joint":"` + joint + `","tightened_at":"` + tightened_at + `","samples":` + samples + "}"
}
