import json
import keys { FakeKeys }
import tasks
import server/scenarios { anonymous, day }
import ./lists { values_in }
import ./steps {
  at, curve, hired, new_spindle, on_part, publish, signed_in, window, with_field, with_server,
  withdraw,
}

with scenarios
with Keys, KeyChecks = FakeKeys.with_keys([("DATABASE_URL", "".bytes)])

test "a joint engineer publishes versions, which a quality engineer can only read" {
  with_server(() => {
    root = signed_in("root")
    (jo, quinn) = (hired(root, "jo", "joint_engineer"), hired(root, "quinn", "quality_engineer"))
    expect publish(jo, 40).status() == 201
    expect publish(jo, 46, at("12:00")).int_at("number") == 2
    expect publish(jo, 40, joint: "axle").int_at("number") == 1
    expect publish(quinn, 1).status() == 403 and publish(anonymous(), 1).status() == 401

    versions = quinn.get("/joints/hub/versions")
    expect versions.int_at("items.size") == 2
    expect versions.text_at("items.0.effective_at") == versions.text_at("items.0.published_at")
    expect versions.text_at("items.1.effective_at") == "2027-03-01T12:00:00.000Z"
    expect versions.json_at("items.1.limits")
      == `{"min_torque":46.000,"max_torque":50.000,"min_angle":80.000,"max_angle":100.000}`
    expect quinn.get("/joints").json_at("items")
      == `[{"name":"axle","versions":1},{"name":"hub","versions":2}]`
  })
}

test "a version is refused if it's backdated, or if nothing could pass it" {
  with_server(() => {
    root = signed_in("root")
    expect publish(root, 40, at("08:59")).text_at("code") == "backdated"
    expect publish(root, 51).text_at("code") == "empty_window"
    no_angle = window(40).replace("80", "101")
    expect root.post("/joints/hub/versions", no_angle).text_at("code") == "empty_window"
    expect root.get("/joints/hub/versions").int_at("items.size") == 0
    expect publish(root, 50, "9999-12-31T23:59:59Z").status() == 201
  })
}

test "a version's bolts are from 1 to 999, and left out they're those of the one that it replaces" {
  with_server(() => {
    root = signed_in("root")
    path = "/joints/hub/versions"
    expect publish(root, 40).json_at("bolts") == "null"
    for wrong in ["0", "1000", "2.5"] {
      expect root.post(path, with_field(window(40), "bolts", wrong)).status() == 400
    }

    // The last one published isn't the last to take effect, nor the one in force.
    expect publish(root, 40, at("12:00"), bolts: 999).status() == 201
    expect publish(root, 40, at("11:00"), bolts: 1).status() == 201
    expect publish(root, 41).json_at("bolts") == "null"
    expect publish(root, 41, at("11:59:59.999999")).int_at("bolts") == 1
    expect root.post(path, with_field(window(40, at("12:00")), "bolts", "null")).int_at("bolts")
      == 999
    expect publish(root, 40, joint: "axle").json_at("bolts") == "null"

    expect values_in(root.get(path), "bolts") == ["null", "999", "1", "null", "1", "999"]
  })
}

test "next year's bolts aren't used today" {
  with_server(() => {
    root = signed_in("root")
    next_year = Clock.now() + day * 365
    _ = (
      publish(root, 40, joint: "cap", bolts: 4),
      publish(root, 40, "{next_year}", joint: "cap", bolts: 1),
    )
    expect publish(root, 40, joint: "cap").int_at("bolts") == 4

    s1 = new_spindle(root, "s1")
    _ = s1.post("/spindles/s1/curves", on_part(curve("{Clock.now()}", joint: "cap"), "C1", 1))
    listed = root.get("/parts")
    expect listed.text_at("items.0.standing") == "incomplete"
      and listed.int_at("items.0.missing") == 3

    expect publish(root, 40, "{next_year + day * 365}", joint: "cap").int_at("bolts") == 1

    // With none in force, it's the last that was published.
    _ = publish(root, 40, "{next_year}", joint: "lid", bolts: 3)
    expect publish(root, 40, joint: "lid").int_at("bolts") == 3
  })
}

test "bolts come from the version's own start, even if a fast clock has put that off" {
  with_server(() => {
    root = signed_in("root")
    soon = Clock.now() + 1m
    _ = (
      publish(root, 40, bolts: 4),
      publish(root, 40, "{soon}", bolts: 2),
      publish(root, 40, "{soon + 1m}", bolts: 9),
    )
    _ = new_spindle(root, "s1").post("/spindles/s1/curves", curve("{soon + 2m}"))
    _ = withdraw(root, 3)
    expect publish(root, 40).int_at("bolts") == 2
  })
}

test "a version whose time is in the URL is refused, and doesn't take effect at once" {
  with_server(() => {
    root = signed_in("root")
    _ = publish(root, 40)
    misread = root.post("/joints/hub/versions?effective_at=2028-01-01T00:00:00Z", window(46))
    expect misread.status() == 400 and misread.text_at("code") == "unknown_parameter"
    expect root.get("/joints/hub/versions").int_at("items.size") == 1

    // No curve should be lost over a parameter.
    filed = new_spindle(root, "s1").post("/spindles/s1/curves?try=2", curve(at("09:01")))
    expect filed.status() == 201 and filed.text_at("verdict") == "ok"
  })
}

test "versions that are published at once each get a number of their own" {
  with_server(() => {
    root = signed_in("root")
    numbers = tasks.map_index(4, i => publish(root, 40 + i).int_at("number"))
    expect numbers.sorted() == [1, 2, 3, 4]
  })
}

test "a retry under an idempotency key doesn't publish twice" {
  with_server(() => {
    root = signed_in("root").with_header("idempotency-key", "k")
    _ = simulate(only: [:lost_reply], () => publish(root, 40))
    expect publish(root, 40).int_at("number") == 1
    expect root.get("/joints/hub/versions").int_at("items.size") == 1
  })
}
