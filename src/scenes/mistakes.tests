// An engineer publishes versions by mistake, and withdraws them. Each step goes on from the last.
import json
import keys { FakeKeys }
import server/scenarios { Reply, TestClient, day, wait }
import ./steps { curve, hired, judged, new_spindle, publish, signed_in, with_server, withdraw }

with scenarios
with Keys, KeyChecks = FakeKeys.with_keys([("DATABASE_URL", "".bytes)])

data Plant { root: TestClient, jo: TestClient, spindle: TestClient }

fn Plant.tighten(self, joint: Str, torque: Int) -> Text {
  judged(@spindle.post("/spindles/s1/curves", curve("{Clock.now()}", "{torque}", joint)))
}

fn withdraw_next_years(plant: Plant) -> Reply {
  published =
    publish(plant.jo, 4, "{Clock.now() + day * 365}", joint: "cap", bolts: 9, max_torque: 5)
  withdrawn = withdraw(plant.jo, 2, "cap")
  expect withdrawn.status() == 200 and withdrawn.json_at("withdrawn_at") != "null"
  expect withdrawn.text_at("withdrawn_by") == published.text_at("published_by")
  for field in ["number", "limits", "bolts", "effective_at"] {
    expect withdrawn.json_at(field) == published.json_at(field)
  }

  listed = plant.jo.get("/joints/cap/versions")
  expect listed.int_at("items.size") == 2 and listed.json_at("items.1") == withdrawn.body
  expect listed.json_at("items.0.withdrawn_at") == "null"
  expect listed.json_at("items.0.withdrawn_by") == "null"
  expect plant.jo.get("/joints").json_at("items") == `[{"name":"cap","versions":2}]`
  withdrawn
}

fn withdraw_the_one_in_force(plant: Plant) {
  published = publish(plant.jo, 46, joint: "cap")
  expect published.int_at("number") == 3 and published.int_at("bolts") == 2
  _ = withdraw(plant.jo, 3, "cap")
  wait(1s)
  expect plant.tighten("cap", 45) == "ok by 1"
}

fn withdraw_one_that_is_about_to_start(plant: Plant) {
  _ = (publish(plant.jo, 46, "{Clock.now() + 3s}", joint: "cap"), withdraw(plant.jo, 4, "cap"))
  wait(4s)
  expect plant.tighten("cap", 45) == "ok by 1"
}

fn withdraw_the_later_of_a_tie(plant: Plant) {
  start = Clock.now() + 3s
  _ = (
    publish(plant.jo, 42, "{start}", joint: "cap"),
    publish(plant.jo, 46, "{start}", joint: "cap"),
  )
  _ = withdraw(plant.jo, 6, "cap")
  wait(4s)
  expect plant.tighten("cap", 45) == "ok by 5" and plant.tighten("cap", 41) == "failed by 5"
}

fn rejudge_by_a_withdrawn_one(plant: Plant) {
  page = plant.jo.get("/joints/cap/versions/3/rejudged")
  expect page.int_at("items.size") == 4
  for i in 0..4 {
    expect page.text_at("items.{i}.rejudged.verdict") == "failed"
  }
}

fn withdraw_the_only_one(plant: Plant) {
  _ = (publish(plant.jo, 40, joint: "lid", bolts: 3), withdraw(plant.jo, 1, "lid"))
  wait(1s)
  expect plant.tighten("lid", 45) == "unjudged by null"
  again = publish(plant.jo, 40, joint: "lid")
  expect again.int_at("number") == 2 and again.json_at("bolts") == "null"
}

fn change_nothing(plant: Plant, first: Reply) {
  again = withdraw(plant.root, 2, "cap")
  expect again.status() == 200 and again.body == first.body
  expect withdraw(plant.jo, 99, "cap").status() == 404
  expect withdraw(plant.jo, 1, "axle").status() == 404
  expect withdraw(hired(plant.root, "quinn", "quality_engineer"), 5, "cap").status() == 403
  expect withdraw(plant.spindle, 5, "cap").status() == 401
  expect plant.jo.get("/joints/cap/versions").json_at("items.4.withdrawn_at") == "null"
}

test "once a mistake is withdrawn, its joint goes by its other versions" {
  with_server(() => {
    root = signed_in("root")
    plant = Plant {
      root,
      jo: hired(root, "jo", "joint_engineer"),
      spindle: new_spindle(root, "s1"),
    }

    _ = publish(plant.jo, 40, joint: "cap", bolts: 2)

    first = withdraw_next_years(plant)
    withdraw_the_one_in_force(plant)
    withdraw_one_that_is_about_to_start(plant)
    withdraw_the_later_of_a_tie(plant)
    rejudge_by_a_withdrawn_one(plant)
    withdraw_the_only_one(plant)
    change_nothing(plant, first)
  })
}
