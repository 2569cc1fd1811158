import json
import keys { FakeKeys }
import tasks
import time
import server/scenarios { Reply, TestClient, anonymous, becomes_true, day, wait }
import ./lists { rows_in, values_in }
import ./steps {
  at, curve, hired, judged, new_spindle, publish, signed_in, window, with_field, with_server,
  withdraw,
}

with scenarios
with Keys, KeyChecks = FakeKeys.with_keys([("DATABASE_URL", "".bytes)])

const path: Str = "/spindles/s1/curves"

fn tighten(s1: TestClient, torque: Str) -> Text {
  judged(s1.post(path, curve("{Clock.now()}", torque)))
}

fn expect_as_published(withdrawn: Reply, published: Reply) {
  for field in ["id", "number", "limits", "bolts", "effective_at", "published_at", "published_by"] {
    expect withdrawn.json_at(field) == published.json_at(field)
  }
}

test "a withdrawn version is listed as it was published, with who withdrew it and when" {
  with_server(() => {
    root = signed_in("root")
    jo = hired(root, "jo", "joint_engineer")
    published = publish(root, 40)
    jo_id = publish(jo, 40, joint: "axle").text_at("published_by")
    expect published.json_at("withdrawn_at") == "null"
    expect published.json_at("withdrawn_by") == "null"
    wait(1h)

    before = Clock.now()
    withdrawn = withdraw(jo, 1)
    expect withdrawn.status() == 200 and withdrawn.text_at("withdrawn_by") == jo_id
    expect time.parse(withdrawn.text_at("withdrawn_at")) is some(end)
      and before <= end <= Clock.now()
    expect_as_published(withdrawn, published)

    expect root.get("/joints/hub/versions").json_at("items") == "[{withdrawn.body}]"
    expect root.get("/joints/axle/versions").json_at("items.0.withdrawn_at") == "null"
  })
}

test "a withdrawn version keeps its number and is still counted, but passes on no bolts" {
  with_server(() => {
    root = signed_in("root")
    jo = hired(root, "jo", "joint_engineer")
    _ = publish(jo, 40, bolts: 2)
    mistake = publish(jo, 4, "{Clock.now() + day * 365}", bolts: 9, max_torque: 5)
    withdrawn = withdraw(jo, 2)
    expect withdrawn.status() == 200 and withdrawn.json_at("withdrawn_at") != "null"
    expect withdrawn.text_at("withdrawn_by") == mistake.text_at("published_by")
    expect_as_published(withdrawn, mistake)

    listed = jo.get("/joints/hub/versions")
    expect listed.int_at("items.size") == 2 and listed.json_at("items.1") == withdrawn.body
    expect rows_in(listed, ["withdrawn_at", "withdrawn_by"])[0] == "null,null"
    expect jo.get("/joints").json_at("items") == `[{"name":"hub","versions":2}]`

    next = publish(jo, 46)
    expect next.int_at("number") == 3 and next.int_at("bolts") == 2

    wait(10s)
    again = withdraw(root, 2)
    expect again.status() == 200 and again.body == withdrawn.body
  })
}

test "once a version is withdrawn, its joint goes by the others, though it can still re-judge" {
  with_server(() => {
    root = signed_in("root")
    s1 = new_spindle(root, "s1")

    // This one was in force.
    _ = (publish(root, 40), publish(root, 46), withdraw(root, 2))
    wait(1s)
    expect tighten(s1, "45") == "ok by 1"

    // This one was about to start.
    _ = (publish(root, 46, "{Clock.now() + 3s}"), withdraw(root, 3))
    wait(4s)
    expect tighten(s1, "45") == "ok by 1"

    // This one was the later of a tie.
    start = "{Clock.now() + 3s}"
    _ = (publish(root, 42, start), publish(root, 46, start), withdraw(root, 5))
    wait(4s)
    expect tighten(s1, "45") == "ok by 4" and tighten(s1, "41") == "failed by 4"

    expect rows_in(root.get("/joints/hub/versions/2/rejudged"), ["rejudged.verdict"])
      == ["failed", "failed", "failed", "failed"]
  })
}

test "once a joint's only version is withdrawn, its curves are unjudged and it has no bolts" {
  with_server(() => {
    root = signed_in("root")
    s1 = new_spindle(root, "s1")
    _ = (publish(root, 40, bolts: 3), withdraw(root, 1))
    wait(1s)
    expect tighten(s1, "45") == "unjudged by null"

    next = publish(root, 40)
    expect next.int_at("number") == 2 and next.json_at("bolts") == "null"
  })
}

test "only a joint engineer withdraws, and only a version that exists" {
  with_server(() => {
    root = signed_in("root")
    (quinn, s1) = (hired(root, "quinn", "quality_engineer"), new_spindle(root, "s1"))
    _ = publish(root, 40)
    expect [anonymous(), s1, quinn].map(caller => withdraw(caller, 1).status()) == [401, 401, 403]
    expect withdraw(quinn, 2).status() == 403
    for number in [-1, 0, 2, Int.max_value()] { expect withdraw(root, number).status() == 404 }
    expect withdraw(root, 1, "Hub").status() == 404
    expect root.get("/joints/hub/versions").json_at("items.0.withdrawn_at") == "null"
    expect root.post("/joints/hub/versions/1/withdraw", `{}`).status() == 200
  })
}

test "a withdrawal ignores its body, so it can't be put off" {
  with_server(() => {
    root = signed_in("root")
    s1 = new_spindle(root, "s1")
    _ = publish(root, 40)
    next_year = json.object().put("effective_at", "{Clock.now() + day * 365}").finish()
    expect root.post("/joints/hub/versions/1/withdraw", next_year).status() == 200
    wait(1s)
    expect tighten(s1, "45") == "unjudged by null"
  })
}

test "a late curve is judged by a withdrawn version if that was in force when it was tightened" {
  with_server(() => {
    root = signed_in("root")
    s1 = new_spindle(root, "s1")
    _ = (publish(root, 40, at("10:00")), publish(root, 46, at("11:00")))
    wait(3h)
    filed = s1.post(path, curve(at("11:30")))
    end = time.parse(withdraw(root, 2).text_at("withdrawn_at")) else panic("it's a time")
    wait(3h)

    expect judged(s1.post(path, curve(at("10:59")))) == "ok by 1"
    expect judged(s1.post(path, curve(at("11:00")))) == "failed by 2"
    expect judged(s1.post(path, curve("{end - 1us}"))) == "failed by 2"
    expect judged(s1.post(path, curve("{end}"))) == "ok by 1"

    // A stored verdict stays, and a repeat gets it.
    expect judged(root.get("/curves/{filed.int_at("id")}")) == "failed by 2"
    expect s1.post(path, curve(at("11:30"))).body == filed.body
  })
}

test "a withdrawal waits for a curve from a fast clock, but only if its version judged that" {
  with_server(() => {
    root = signed_in("root")
    s1 = new_spindle(root, "s1")
    _ = (publish(root, 40), publish(root, 41, at("09:01")), publish(root, 46, at("09:03")))
    _ = publish(root, 40, joint: "axle")
    _ = (publish(root, 40, joint: "axle"), s1.post(path, curve(at("09:05"), joint: "axle")))
    expect judged(s1.post(path, curve(at("09:04")))) == "failed by 3"
    expect judged(s1.post(path, curve(at("09:03:30")))) == "failed by 3"

    expect withdraw(root, 2).text_at("withdrawn_at") < at("09:01")
    expect judged(s1.post(path, curve(at("09:02")))) == "ok by 1"

    expect withdraw(root, 3).text_at("withdrawn_at") == at("09:04:00.000001")
    expect judged(s1.post(path, curve(at("09:04"), torque: "44"))) == "failed by 3"
    expect judged(s1.post(path, curve(at("09:04:00.000001")))) == "ok by 1"

    // It counts as withdrawn while it waits.
    jo = hired(root, "jo", "joint_engineer")
    expect withdraw(jo, 3).body == withdraw(root, 3).body
  })
}

test "left out, bolts come from the version in force, even if only withdrawn ones have any" {
  with_server(() => {
    root = signed_in("root")
    versions = "/joints/hub/versions"
    _ = (publish(root, 40), publish(root, 40, bolts: 2))
    _ = publish(root, 40, bolts: 9)
    _ = (publish(root, 40), withdraw(root, 3))
    _ = (publish(root, 40), withdraw(root, 4), withdraw(root, 5))
    _ = root.post(versions, with_field(window(40), "bolts", "null"))
    _ = (withdraw(root, 2), withdraw(root, 6), publish(root, 40))

    expect values_in(root.get(versions), "bolts") == ["null", "2", "9", "9", "9", "2", "null"]
  })
}

test "engineers who withdraw a version at once are all told of the one withdrawal" {
  with_server(() => {
    root = signed_in("root")
    engineers = [
      hired(root, "jo", "joint_engineer"),
      hired(root, "al", "joint_engineer"),
      copy root,
    ]
    _ = publish(root, 40)
    replies = tasks.map_index(3, i => withdraw(engineers[i], 1))
    listed = root.get("/joints/hub/versions").json_at("items.0")
    for reply in replies { expect reply.status() == 200 and reply.body == listed }
  })
}

test "when a withdrawal races curves, those that were tightened together get the same version" {
  set_time_limit(5m)
  with_server(() => {
    root = signed_in("root")
    spindles = [new_spindle(root, "s0"), new_spindle(root, "s1")]
    _ = (publish(root, 40), publish(root, 46))

    withdrawer = each(0..3)
    replies = tasks.map_index(3, i => {
      if i == withdrawer { return withdraw(root, 2) }
      n = if i > withdrawer { i - 1 } else { i }
      spindles[n].post("/spindles/s{n}/curves", curve(at("09:03")))
    })

    has_waited = replies[withdrawer].text_at("withdrawn_at") == at("09:03:00.000001")
    for i, reply in replies {
      if i != withdrawer {
        expect judged(reply) == if has_waited { "failed by 2" } else { "ok by 1" }
      }
    }
  })
}

test "an acknowledged withdrawal is kept as it was answered, whatever fails" {
  set_time_limit(5m)
  with_server(() => {
    root = signed_in("root")
    _ = publish(root, 40)
    first = simulate(() => withdraw(root, 1))
    expect becomes_true(2m, () => withdraw(root, 1).end is :status(200))
    if first.end is :status(200) { expect withdraw(root, 1).body == first.body }
  })
}
