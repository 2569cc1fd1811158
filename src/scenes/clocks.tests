// Bolts that are retightened by spindles whose clocks are wrong.
import keys { FakeKeys }
import server/scenarios { Reply, TestClient, day, wait }
import ./lists { rows_in }
import ./plain_sql { CurveRow }
import ./steps { curve, new_spindle, on_part, publish, signed_in, with_server }

with scenarios
with Keys, KeyChecks = FakeKeys.with_keys([("DATABASE_URL", "".bytes)])

data Line { root: TestClient, a: TestClient, b: TestClient }

// The hub has allowed 40 to 50 Nm for a minute, and needs one bolt.
fn with_line(scene: fn(Line)) {
  with_server(() => {
    root = signed_in("root")
    line = Line { root, a: new_spindle(root, "A"), b: new_spindle(root, "B") }
    _ = publish(root, 40, bolts: 1)
    wait(1m)
    scene(line)
  })
}

// Files a curve, and lets a second pass.
fn Line.tighten(self, spindle: Str, part: Str, torque: Int, dated: Moment) -> Reply {
  client = if spindle == "A" { @a } else { @b }
  filed = client.post("/spindles/{spindle}/curves", on_part(curve("{dated}", "{torque}"), part, 1))
  expect filed.status() == 201
  wait(1s)
  filed
}

fn superseded_at(reply: Reply, path: Str) -> List<Text> {
  rows = rows_in(reply, ["final_torque", "superseded"], list: path)
  rows.filter_map(row => row.strip_suffix(",true").map(torque => copy torque))
}

// Checks the part by itself, in a list and in a search. `superseded` has the torques of the results
// that are, by their dates.
fn Line.expect_part(self, part: Str, standing: Str, superseded: List<Text>) {
  shown = @root.get("/parts/{part}")
  expect shown.text_at("standing") == standing
  expect superseded_at(shown, "bolts.0.attempts") == superseded

  filter = "filter={"part = '{part}'".percent_encode()}"
  expect @root.get("/parts?standing={standing}&{filter}").int_at("items.size") == 1
  expect superseded_at(@root.get("/results?{filter}"), "items") == superseded
}

test "a good attempt from a fast clock doesn't hide a failed retightening" {
  with_line(line => {
    _ = line.tighten("B", "F1", 45, Clock.now() + 120s)
    _ = line.tighten("A", "F1", 10, Clock.now())
    line.expect_part("F1", "failed", superseded: [])

    _ = line.tighten("A", "F1", 45, Clock.now())
    line.expect_part("F1", "ok", superseded: ["10.000"])
  })
}

test "a retightening from a clock that was reset isn't taken for the earlier attempt" {
  with_line(line => {
    _ = line.tighten("A", "F2", 45, Clock.now())
    expect line.tighten("A", "F2", 10, Moment.epoch() + 2m).text_at("verdict") == "unjudged"
    line.expect_part("F2", "incomplete", superseded: [])
    rejudged = line.root.get("/joints/hub/versions/1/rejudged/parts")
    expect rejudged.text_at("items.0.rejudged_standing") == "failed"

    _ = line.tighten("A", "F2", 45, Clock.now())
    line.expect_part("F2", "ok", superseded: ["10.000", "45.000"])
  })
}

test "a fast clock supersedes its own earlier attempt, and a late curve is still the earlier one" {
  with_line(line => {
    for torque in [10, 45] { _ = line.tighten("B", "F3", torque, Clock.now() + 120s) }
    line.expect_part("F3", "ok", superseded: ["10.000"])

    _ = line.tighten("A", "F4", 45, Clock.now())
    _ = line.tighten("A", "F4", 10, Clock.now() - 30s)
    line.expect_part("F4", "ok", superseded: ["10.000"])
  })
}

// Only another program can choose a curve's `received_at`. One from before the hub's version is
// unjudged.
fn add_curve(part: Str, torque: Int, verdict: Str, dated: Moment, received: Moment) {
  row = CurveRow {
    spindle: "A",
    tightened_at: dated,
    received_at: received,
    final_torque: "{torque}",
    verdict,
    version: if verdict == "unjudged" { none } else { 1 },
    part,
    position: 1,
  }

  expect row.is_accepted()
}

test "each comparison of two times is exact to the microsecond" {
  with_line(line => {
    now = Clock.now()
    for (part, dated, received, is_superseded) in [
      ("tightened-just-before", now - 1us, now + 1s, true),
      ("tightened-as-it-arrived", now, now + 1s, false),
      ("fast-and-filed-just-before", now + 1s, now - 1us, true),
      ("fast-and-filed-with-it", now + 1s, now, false),
      ("a-year-late", now + 1s - day * 365, now + 1s, true),
      ("over-a-year-late", now + 1s - day * 365 - 1us, now + 1s, false),
    ] {
      (verdict, standing) = if dated < now - 1m {
        ("unjudged", "incomplete")
      } else {
        ("failed", "failed")
      }

      add_curve(part, 10, verdict, dated, received)
      add_curve(part, 45, "ok", dated: now + 2m, received: now)
      if is_superseded {
        line.expect_part(part, "ok", superseded: ["10.000"])
      } else {
        line.expect_part(part, standing, superseded: [])
      }
    }
  })
}
