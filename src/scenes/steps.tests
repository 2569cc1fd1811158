// Helpers for the tests that run the real server beside an empty database, on a simulated network
// and clock. The clock starts just after 09:00 UTC on 2027-03-01.
import json
import random { Rng }
import time
import server/db { Schema }
import server/scenarios { Reply, TestClient, anonymous, as_user, wait }
import server/test_db
import ../database
import ../main

pub fn with_server(scene: fn()) {
  test_db.run(
    main.main,
    database.Migrations.steps,
    settings: ["ADMIN_NAME=root", "ADMIN_PASSWORD=root's password"],
    scene,
  )
}

pub fn log_in(name: Str, password: Str) -> Reply {
  anonymous().post("/login", json.object().put("name", name).put("password", password).finish())
}

pub fn signed_in(name: Str) -> TestClient {
  as_user(name).with_login(log_in(name, "{name}'s password"))
}

pub fn add_person(admin: TestClient, name: Str, role: Str) -> Reply {
  person = json.object().put("name", name).put("role", role).put("password", "{name}'s password")
  admin.post("/people", person.finish())
}

pub fn hired(admin: TestClient, name: Str, role: Str) -> TestClient {
  expect add_person(admin, name, role).status() == 201
  signed_in(name)
}

// The time of day `hh:mm` or `hh:mm:ss` on the scene's first day.
pub fn at(time: Str) -> Text {
  "2027-03-01T{time}{if time.size == 5 { ":00" } else { "" }}Z"
}

pub fn moment_at(time_of_day: Str) -> Moment {
  time.parse(at(time_of_day)) else panic("it's a time")
}

// A version's body. It allows from 80 to 100 degrees.
pub fn window(
  min_torque: Int,
  effective_at: Str? = none,
  bolts: Int? = none,
  max_torque: Int = 50,
) -> Text {
  limits = json.object()
    .put("min_torque", min_torque)
    .put("max_torque", max_torque)
    .put("min_angle", 80)
    .put("max_angle", 100)
  var version = json.object().object("limits", limits)
  if effective_at is some(start) { version = version.put("effective_at", start) }
  if bolts is some(count) { version = version.put("bolts", count) }
  version.finish()
}

pub fn publish(
  engineer: TestClient,
  min_torque: Int,
  effective_at: Str? = none,
  joint: Str = "hub",
  bolts: Int? = none,
  max_torque: Int = 50,
) -> Reply {
  engineer.post("/joints/{joint}/versions", window(min_torque, effective_at, bolts, max_torque))
}

pub fn withdraw(engineer: TestClient, number: Int, joint: Str = "hub") -> Reply {
  engineer.post("/joints/{joint}/versions/{number}/withdraw", "")
}

pub fn register(admin: TestClient, spindle: Str) -> Reply {
  admin.post("/spindles", json.object().put("name", spindle).finish())
}

pub fn add_key(root: TestClient, spindle: Str) -> Reply {
  root.post("/spindles/{spindle}/keys", `{"password":"root's password"}`)
}

pub fn with_key(spindle: Str, added: Reply) -> TestClient {
  as_user(spindle).with_header("authorization", "Bearer {added.text_at("key")}")
}

pub fn new_spindle(root: TestClient, name: Str) -> TestClient {
  expect register(root, name).status() == 201
  with_key(name, add_key(root, name))
}

// Returns the reply's status.
pub fn save_search(engineer: TestClient, name: Str, filter: Str, sort: Str = "") -> Int {
  search = json.object().put("filter", filter).put("sort", sort).finish()
  engineer.put("/searches/{name}", search).status()
}

// Each sample is a torque and an angle, as they're written in JSON.
pub fn curve_of(tightened_at: Str, samples: [(Str, Str)], joint: Str = "hub") -> Text {
  items = samples.map(((torque, angle)) => `{"torque":` + torque + `,"angle":` + angle + "}")
  json.object()
    .put("joint", joint)
    .put("tightened_at", tightened_at)
    .raw_list("samples", items)
    .finish()
}

// A curve that peaks at 60 Nm, and ends at `torque` and `angle`.
pub fn curve(tightened_at: Str, torque: Str = "45", joint: Str = "hub", angle: Str = "90") -> Text {
  curve_of(tightened_at, [("0", "0"), ("60", "70"), (torque, angle)], joint)
}

// Adds a field to a body. `value` is JSON.
pub fn with_field(body: Str, name: Str, value: Str) -> Text { "\{\"{name}\":{value},{body[1..]}" }

pub fn on_part(curve: Str, part: Str, position: Int) -> Text {
  with_field(with_field(curve, "part", json.quote(part)), "position", "{position}")
}

// Runs `scene` on a ledger whose hub has allowed 40 to 50 Nm since 10:00, and gives it the admin.
// The curves arrive in this order, so these are their ids:
//
//     1  s1  hub   12:00  45 Nm  ok
//     2  s2  hub   11:00  39 Nm  failed
//     3  s1  hub   09:30  45 Nm  unjudged
//     4  s2  axle  11:00  45 Nm  unjudged
//     5  s2  hub   13:00  48 Nm  ok
pub fn with_results(scene: fn(TestClient)) {
  with_server(() => {
    root = signed_in("root")
    (s1, s2) = (new_spindle(root, "s1"), new_spindle(root, "s2"))
    _ = publish(root, 40, at("10:00"))
    wait(5h)

    _ = s1.post("/spindles/s1/curves", curve(at("12:00")))
    _ = s2.post("/spindles/s2/curves", curve(at("11:00"), torque: "39"))
    _ = s1.post("/spindles/s1/curves", curve(at("09:30")))
    _ = s2.post("/spindles/s2/curves", curve(at("11:00"), joint: "axle"))
    _ = s2.post("/spindles/s2/curves", curve(at("13:00"), torque: "48"))
    scene(root)
  })
}

pub fn judged(result: Reply) -> Text {
  "{result.text_at("verdict")} by {result.json_at("version")}"
}

pub fn curve_count() -> Int { test_db.rows("select id from curve").size }

pub fn pick<T: Copy>(edit rng: Rng, choices: [T]) -> T {
  rng.choice(choices) else panic("there's a choice")
}
