import keys { FakeKeys }
import tasks
import server/scenarios { anonymous, becomes_true, day, kill, start, wait }
import ./steps {
  add_key, at, curve, curve_count, judged, new_spindle, publish, register, signed_in, with_key,
  with_server,
}

with scenarios
with Keys, KeyChecks = FakeKeys.with_keys([("DATABASE_URL", "".bytes)])

const path: Str = "/spindles/s1/curves"

test "a late curve is judged by the version in force when it was tightened" {
  with_server(() => {
    root = signed_in("root")
    s1 = new_spindle(root, "s1")
    _ = (publish(root, 40, at("10:00")), publish(root, 46, at("11:00")))
    wait(6h)

    expect judged(s1.post(path, curve(at("11:00")))) == "failed by 2"
    expect judged(s1.post(path, curve(at("10:59:59.999999")))) == "ok by 1"
    expect judged(s1.post(path, curve("2027-03-01T12:00:00+02:00"))) == "ok by 1"
    expect judged(s1.post(path, curve(at("09:59:59.999999")))) == "unjudged by null"
    expect judged(s1.post(path, curve(at("11:30"), torque: "46"))) == "ok by 2"
    expect judged(s1.post(path, curve(at("11:31"), torque: "50.001"))) == "failed by 2"
    expect judged(s1.post(path, curve(at("11:32"), joint: "axle"))) == "unjudged by null"
  })
}

test "an engineer reads a curve as it was filed, whatever is published later" {
  with_server(() => {
    root = signed_in("root")
    s1 = new_spindle(root, "s1")
    _ = publish(root, 40, at("09:10"))
    wait(1h)
    id = s1.post(path, curve(at("09:30"), torque: "45.125")).int_at("id")
    expect publish(root, 46).status() == 201

    shown = root.get("/curves/{id}")
    expect judged(shown) == "ok by 1" and shown.text_at("spindle") == "s1"
    expect shown.json_at("final_torque") == "45.125" and shown.int_at("samples.size") == 3
    expect shown.json_at("samples.1") == `{"torque":60.000,"angle":70.000}`
    expect root.get("/curves/{id + 1}").status() == 404 and s1.get("/curves/{id}").status() == 401
  })
}

test "only a spindle's own live key files its curves" {
  with_server(() => {
    root = signed_in("root")
    (s2, _) = (new_spindle(root, "s2"), register(root, "s1"))
    (old_key, new_key) = (add_key(root, "s1"), add_key(root, "s1"))
    body = curve(at("08:00"))
    expect s2.post(path, body).text_at("code") == "wrong_spindle"
    expect root.post(path, body).status() == 401 and anonymous().post(path, body).status() == 401

    expect root.delete("/spindles/s1/keys/{old_key.text_at("id")}").status() == 204
    expect with_key("s1", old_key).post(path, body).status() == 401
    expect curve_count() == 0
    expect with_key("s1", new_key).post(path, body).status() == 201
  })
}

test "a curve that's sent again is filed once, even days later or twice at once" {
  with_server(() => {
    s1 = new_spindle(signed_in("root"), "s1")
    replies = tasks.map_index(3, _ => s1.post(path, curve(at("08:00"))))
    expect replies.map(reply => reply.status()).sorted() == [200, 200, 201]

    kill()
    wait(day * 5)
    start([])
    expect s1.post(path, curve(at("08:00"), torque: "45.000")).body == replies[0].body
    expect curve_count() == 1
  })
}

test "curves that differ are all kept, even at the same moment" {
  with_server(() => {
    root = signed_in("root")
    (s1, s2, body) = (new_spindle(root, "s1"), new_spindle(root, "s2"), curve(at("08:00")))
    for different in [copy body, body.replace("70", "71"), body.replace("hub", "axle")] {
      expect s1.post(path, different).status() == 201
    }

    expect s2.post("/spindles/s2/curves", body).status() == 201
  })
}

test "a curve that can't be judged exactly is refused" {
  with_server(() => {
    s1 = new_spindle(signed_in("root"), "s1")
    empty = `{"joint":"hub","tightened_at":"2027-03-01T08:00:00Z","samples":[]}`
    expect s1.post(path, empty).status() == 400
    expect s1.post(path, curve(at("08:00"), torque: "50.{"0".repeat(40)}4")).status() == 400
    expect s1.post(path, curve("2027-03-01T08:00:00")).status() == 400
    expect curve_count() == 0
  })
}

test "the oldest times and the largest readings are kept exactly" {
  with_server(() => {
    root = signed_in("root")
    body = curve("0000-01-01T00:00:00Z", torque: "-9223372036854775.807")
    shown = root.get("/curves/{new_spindle(root, "s1").post(path, body).int_at("id")}")
    expect shown.text_at("tightened_at") == "0000-01-01T00:00:00.000Z"
    expect shown.json_at("samples.2.torque") == "-9223372036854775.807"
  })
}

test "a time finer than a microsecond isn't rounded up into the next version" {
  with_server(() => {
    root = signed_in("root")
    s1 = new_spindle(root, "s1")
    _ = publish(root, 40, at("09:01"))
    expect judged(s1.post(path, curve(at("09:00:59.9999999")))) == "unjudged by null"
    expect s1.post(path, curve(at("09:00:59.999999"))).status() == 200
  })
}

test "an acknowledged curve is kept, and filed once, whatever fails" {
  set_time_limit(5m)
  with_server(() => {
    s1 = new_spindle(signed_in("root"), "s1")
    first = simulate(() => s1.post(path, curve(at("08:00"))))
    if first.end is :status(201) { expect curve_count() == 1 }
    expect becomes_true(2m, () => s1.post(path, curve(at("08:00"))).end is :status(200))
    expect curve_count() == 1
  })
}

test "a spindle's clock may be five minutes fast, and new versions wait for its curves" {
  with_server(() => {
    root = signed_in("root")
    s1 = new_spindle(root, "s1")
    _ = publish(root, 40)
    expect s1.post(path, curve(at("09:06"))).text_at("code") == "in_the_future"
    expect s1.post(path, curve("9999-01-01T00:00:00Z")).status() == 422
    expect judged(s1.post(path, curve(at("09:05")))) == "ok by 1"

    expect publish(root, 46, at("09:05")).text_at("code") == "backdated"
    expect publish(root, 46).text_at("effective_at") == at("09:05:00.000001")
    expect judged(s1.post(path, curve(at("09:05"), torque: "44"))) == "ok by 1"
    expect publish(root, 40, at("09:02"), joint: "axle").status() == 201
  })
}

test "when a version races curves that it would cover, it's refused or it judges them all" {
  set_time_limit(5m)
  with_server(() => {
    root = signed_in("root")
    spindles = [new_spindle(root, "s0"), new_spindle(root, "s1")]
    _ = publish(root, 40)

    publisher = each(0..3)
    replies = tasks.map_index(3, i => {
      if i == publisher { return publish(root, 46, at("09:02")) }
      n = if i > publisher { i - 1 } else { i }
      spindles[n].post("/spindles/s{n}/curves", curve(at("09:03")))
    })

    expect replies[publisher].status() is 201 | 409
    expected = if replies[publisher].status() == 201 { "failed by 2" } else { "ok by 1" }
    for i, reply in replies {
      if i != publisher { expect judged(reply) == expected }
    }
  })
}
