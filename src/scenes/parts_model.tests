// Compares the parts of a drawn ledger with a plain reading of NOTES.md. The server decides a
// standing in Stet for one part and in SQL for a list, and this model uses the code of neither.
import json
import keys { FakeKeys }
import random { Rng }
import time
import server/scenarios { TestClient, day, move_clock }
import ./lists { all_pages, ids_in, rows_in }
import ./steps {
  at, curve, moment_at, new_spindle, on_part, pick, signed_in, with_field, with_server, withdraw,
}

with scenarios
with Keys, KeyChecks = FakeKeys.with_keys([("DATABASE_URL", "".bytes)])

// ## The ledger

// Both are in ASCII order, which isn't that of a dictionary.
const parts: List<Text> = ["1", "A-2", "A1", "B", "Z", "a", "a.csv", "b"]
const joints: List<Text> = ["Wheel", "axle", "hub"]

const last_position = 3

// It takes effect at `hour`, and allows from `low` to `high`, in both torque and angle. `bolts` is
// 0 if it has none. It's withdrawn soon after the tightenings of `last_hour`.
data Window {
  joint: Text,
  number: Int,
  hour: Int,
  low: Int,
  high: Int,
  bolts: Int,
  last_hour: Int? = none,
}

data Curve {
  id: Int = 0,
  spindle: Int,
  part: Text,
  joint: Text,
  position: Int,
  dated: Moment,
  received: Moment = Moment.epoch(),
  torque: Int,
  angle: Int,
  judge: Window?,
}

fn Window.withdraw(edit self, root: TestClient, last_hour: Int) {
  expect withdraw(root, @number, @joint).status() == 200
  @last_hour = last_hour
}

// Wheel has none. The others' may take effect in any order.
fn publish_windows(edit rng: Rng, root: TestClient) -> List<Window> {
  var windows = List<Window>()
  for joint in joints[1..] {
    for number in 1..=4 {
      hour = if number == 1 { 10 } else { rng.between(10, 12) }
      kept = windows.filter(window => window.joint == joint and window.last_hour is none)
      begun = kept.filter(window => window.hour <= hour).sorted_by(window => window.hour)
      var bolts = (begun.last() else kept.last())?.bolts else 0
      (low, high) = (rng.between(40, 41), rng.between(49, 50))
      limits = json.object()
        .put("min_torque", low)
        .put("max_torque", high)
        .put("min_angle", low)
        .put("max_angle", high)
      var body =
        json.object().object("limits", limits).put("effective_at", at("{hour}:00")).finish()
      if rng.chance(0.6) {
        bolts = rng.between(1, last_position)
        body = with_field(body, "bolts", "{bolts}")
      }

      published = root.post("/joints/{joint}/versions", body)
      expect published.status() == 201
      expect published.json_at("bolts") == if bolts == 0 { "null" } else { "{bolts}" }
      var window = Window { joint, number, hour, low, high, bolts }
      if rng.chance(0.2) { window.withdraw(root, last_hour: 9) }
      windows.push(window)
    }
  }

  for hour in 10..=11 {
    move_clock(1h)
    for edit window in windows {
      if window.last_hour is none and rng.chance(0.15) { window.withdraw(root, last_hour: hour) }
    }
  }

  windows
}

fn draw_reading(edit rng: Rng) -> Int {
  if rng.chance(0.6) { 45 } else { pick(edit rng, [39, 40, 41, 49, 50, 51]) }
}

fn moment(hour: Int) -> Moment { moment_at("{hour.zero_pad(2)}:00") }

// Curves are filed from 13:00 to about 13:03, so a date in those minutes may be ahead or behind.
fn draw_date(edit rng: Rng) -> Moment {
  match rng.below(10) {
    0 => moment(9)
    1 => Moment.epoch() + 1m * rng.below(2)
    2 => moment(13) - day * 365 + 1m * rng.below(4)
    3..=5 => moment(13) + 1m * rng.below(4)
    else => moment(rng.between(10, 12))
  }
}

// There are few dates and positions, so attempts often tie, and they arrive in any order.
fn file_curves(edit rng: Rng, root: TestClient, windows: [Window]) -> List<Curve> {
  spindles = [new_spindle(root, "s0"), new_spindle(root, "s1")]
  move_clock(2h)

  var curves = List<Curve>()
  for _ in 0..40 {
    joint = if rng.chance(0.7) { joints[2] } else { pick(edit rng, joints) }
    dated = draw_date(edit rng)
    begun = windows.filter(window => window.joint == joint and moment(window.hour) <= dated)
    kept = begun.filter(window => not (window.last_hour is some(last) and moment(last) < dated))
    var drawn = Curve {
      spindle: rng.below(2),
      part: pick(edit rng, parts),
      joint,
      position: pick(edit rng, [1, 1, 1, 2, 2, last_position]),
      dated,
      torque: draw_reading(edit rng),
      angle: draw_reading(edit rng),
      judge: kept.sorted_by(window => window.hour).last(),
    }

    body = curve("{dated}", "{drawn.torque}", joint, "{drawn.angle}")
    path = "/spindles/s{drawn.spindle}/curves"
    filed = spindles[drawn.spindle].post(path, on_part(body, drawn.part, drawn.position))
    drawn.id = filed.int_at("id")
    drawn.received = time.parse(filed.text_at("received_at")) else panic("it's a time")
    curves.push_unique(drawn)
    move_clock(5s)
  }

  curves
}

// ## The rules

fn Curve.verdict(self) -> Text {
  window = @judge else return "unjudged"
  if [@torque, @angle].all(reading => window.low <= reading <= window.high) {
    "ok"
  } else {
    "failed"
  }
}

fn Curve.is_superseded(self, curves: [Curve]) -> Bool {
  is_clock_wrong = @dated > @received or @dated + day * 365 < @received
  curves.any(other => {
    (other.part, other.joint, other.position) == (@part, @joint, @position)
      and other.dated > @dated
      and other.received > if is_clock_wrong { @received } else { @dated }
  })
}

data Bolt { joint: Text, position: Int, verdict: Text, attempts: List<Curve> }

fn bolts_of(part: Str, curves: [Curve]) -> List<Bolt> {
  var bolts = List<Bolt>()
  for joint in joints {
    on_joint = curves
      .filter(each => each.part == part and each.joint == joint)
      .sorted_by(each => (each.dated, each.id))
    latest = on_joint.last() else continue

    for position in 1..=last_position {
      attempts = on_joint.filter(each => each.position == position)
      if attempts.is_empty() and position > (latest.judge?.bolts else 0) { continue }

      left = attempts.filter(each => not each.is_superseded(curves)).map(each => each.verdict())
      worst_first: List<Text> = ["failed", "unjudged", "ok"]
      verdict = worst_first.first_where(each => left.has(each)) else "missing"
      bolts.push(Bolt { joint, position, verdict, attempts })
    }
  }

  bolts
}

fn standing_of(part: Str, curves: [Curve]) -> Text {
  verdicts = bolts_of(part, curves).map(bolt => bolt.verdict)
  if verdicts.has("failed") { return "failed" }
  if verdicts.has("unjudged") or verdicts.has("missing") { "incomplete" } else { "ok" }
}

// ## The comparison

fn check_part(root: TestClient, part: Str, curves: [Curve]) {
  shown = root.get("/parts/{part}")
  bolts = bolts_of(part, curves)
  if bolts.is_empty() {
    expect shown.status() == 404
    return
  }

  expect shown.text_at("standing") == standing_of(part, curves)
  expect rows_in(shown, ["joint", "position", "verdict"], list: "bolts")
    == bolts.map(bolt => "{bolt.joint},{bolt.position},{bolt.verdict}")
  for i, bolt in bolts {
    expect rows_in(shown, ["id", "verdict", "superseded"], list: "bolts.{i}.attempts")
      == bolt.attempts.map(each => "{each.id},{each.verdict()},{each.is_superseded(curves)}")
  }
}

// Returns a filter, and the curves that it picks.
fn draw_filter(edit rng: Rng, curves: [Curve]) -> (Text, List<Curve>) {
  like = pick(edit rng, curves)
  match rng.below(7) {
    0 => ("verdict = '{like.verdict()}'", curves.filter(each => each.verdict() == like.verdict()))
    1 => ("spindle = 's{like.spindle}'", curves.filter(each => each.spindle == like.spindle))
    2 => ("part >= '{like.part}'", curves.filter(each => each.part >= like.part))
    3 => ("superseded", curves.filter(each => each.is_superseded(curves)))
    4 => (
      "id = {like.id} or joint = 'axle'",
      curves.filter(each => each == like or each.joint == "axle"),
    )
    else => ("", copy curves)
  }
}

fn check_drawn_list(edit rng: Rng, root: TestClient, windows: [Window], curves: [Curve]) {
  standings: List<Text> = ["ok", "incomplete", "failed"]
  (filter, matching) = draw_filter(edit rng, curves)
  var path = "/parts", query = "filter={filter.percent_encode()}"
  var columns: List<Text> = ["part", "standing", "failed", "unjudged", "missing"]

  var rows = parts.filter(part => matching.any(each => each.part == part)).map(part => {
    bolts = bolts_of(part, curves)
    counts = columns[2..].map(verdict => "{bolts.count(bolt => bolt.verdict == verdict)}")
    [part, standing_of(part, curves)] + counts
  })

  if rng.chance(0.4) {
    wanted = pick(edit rng, standings)
    query += "&standing={wanted}"
    rows.retain(row => row[1] == wanted)
  }

  if rng.chance(0.6) {
    window = pick(edit rng, windows)
    path = "/joints/{window.joint}/versions/{window.number}/rejudged/parts"
    columns.push("rejudged_standing")
    rows.retain(row => matching.any(each => each.part == row[0] and each.joint == window.joint))

    rejudged = curves.map(each => if each.joint == window.joint {
      Curve { ..each, judge: window }
    } else {
      each
    })

    for edit row in rows { row.push(standing_of(row[0], rejudged)) }
    if rng.chance(0.4) {
      wanted = pick(edit rng, standings)
      query += "&rejudged={wanted}"
      rows.retain(row => row[5] == wanted)
    }
  }

  request = "{path}?{query}"  // so that a failure shows it
  lines = rows.map(row => row.join(","))
  expect (request, root.get("{path}.csv?{query}").body.lines().join("\n"))
    == (request, ([columns.join(",")] + lines).join("\n"))

  pages = all_pages(root, request, () => pick(edit rng, [1, 3]))
  expect (request, pages.flat_map(page => rows_in(page, columns))) == (request, lines)
}

test "parts and lists of them are as a plain reading says, in any order of arrival" (seed: Int) {
  set_time_limit(5m)
  with_server(() => {
    var rng = random.new(seed)
    root = signed_in("root")
    windows = publish_windows(edit rng, root)
    curves = file_curves(edit rng, root, windows)

    for part in parts { check_part(root, part, curves) }
    expect ids_in(root.get("/results?filter=superseded&sort=id"))
      == curves.filter(each => each.is_superseded(curves)).map(each => each.id)
    for _ in 0..15 { check_drawn_list(edit rng, root, windows, curves) }
  })
}
