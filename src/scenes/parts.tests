// Six parts, from their first curves to a recall. Each test goes on from `with_six_parts`.
import keys { FakeKeys }
import server/scenarios { Reply, TestClient, wait }
import ./lists { ids_in, rows_in }
import ./plain_sql { insert_series, is_accepted }
import ./steps {
  at, curve, hired, moment_at, new_spindle, on_part, publish, signed_in, with_server,
}

with scenarios
with Keys, KeyChecks = FakeKeys.with_keys([("DATABASE_URL", "".bytes)])

data Line { root: TestClient, quinn: TestClient, spindles: List<TestClient> }

// `second` is counted from 09:01, when the hub's first version takes effect.
fn Line.file(
  self,
  part: Str,
  position: Int,
  torque: Int,
  second: Int,
  joint: Str = "hub",
  spindle: Int = 1,
) -> Reply {
  time = at("09:{(1 + second / 60).zero_pad(2)}:{(second % 60).zero_pad(2)}")
  body = on_part(curve(time, "{torque}", joint), part, position)
  @spindles[spindle - 1].post("/spindles/SP-{spindle}/curves", body)
}

fn Line.standing(self, part: Str) -> Text { @quinn.get("/parts/{part}").text_at("standing") }

fn Line.bolts(self, part: Str) -> List<Text> {
  rows_in(@quinn.get("/parts/{part}"), ["joint", "position", "verdict"], list: "bolts")
}

fn Line.attempts(self, part: Str, bolt: Int) -> List<Text> {
  shown = @quinn.get("/parts/{part}")
  rows_in(shown, ["final_torque", "verdict", "superseded"], list: "bolts.{bolt}.attempts")
}

fn retighten_a(line: Line) {
  _ = line.file("A", 1, 45, 1)
  expect line.standing("A") == "incomplete" and line.bolts("A") == ["hub,1,ok", "hub,2,missing"]
  expect line.attempts("A", bolt: 1) == []
  _ = line.file("A", 2, 38, 2)
  expect line.standing("A") == "failed"
  _ = line.file("A", 2, 47, 4, spindle: 2)
  expect line.standing("A") == "ok"
  _ = line.file("A", 2, 55, 3)
  expect line.standing("A") == "ok"
  expect line.attempts("A", bolt: 1)
    == ["38.000,failed,true", "55.000,failed,true", "47.000,ok,false"]
}

fn fail_b_and_c(line: Line) {
  _ = (line.file("B", 2, 55, 7), line.file("B", 1, 47, 5), line.file("B", 2, 47, 6))
  expect line.standing("B") == "failed"
  _ = (line.file("C", 1, 47, 8), line.file("C", 2, 55, 9), line.file("C", 2, 47, 9))
  expect line.standing("C") == "failed"
  expect line.attempts("C", bolt: 0) + line.attempts("C", bolt: 1)
    == ["47.000,ok,false", "55.000,failed,false", "47.000,ok,false"]
}

fn add_bolts_that_are_not_needed(line: Line) {
  _ = (line.file("007", 1, 47, 10), line.file("007", 2, 47, 11))
  expect line.standing("007") == "ok"
  _ = line.file("007", 1, 47, 12, joint: "axle")
  expect line.standing("007") == "incomplete"
  expect line.bolts("007") == ["axle,1,unjudged", "hub,1,ok", "hub,2,ok"]

  _ = (line.file("D", 1, 42, 13), line.file("D", 1, 47, 14))
  _ = (line.file("D", 2, 47, 15), line.file("D", 3, 47, 16))
  expect line.standing("D") == "ok" and line.bolts("D") == ["hub,1,ok", "hub,2,ok", "hub,3,ok"]
}

// The hub allows 40 to 50 Nm, and needs two bolts. The axle has no version. There's also one curve
// that has no part.
fn with_six_parts(scene: fn(Line)) {
  with_server(() => {
    root = signed_in("root")
    spindles = [new_spindle(root, "SP-1"), new_spindle(root, "SP-2")]
    line = Line { root, quinn: hired(root, "quinn", "quality_engineer"), spindles }
    _ = publish(root, 40, at("09:01"), bolts: 2)
    _ = spindles[0].post("/spindles/SP-1/curves", curve(at("08:00"), joint: "axle"))
    wait(2m)

    retighten_a(line)
    fail_b_and_c(line)
    add_bolts_that_are_not_needed(line)

    again = line.file("A", 1, 45, 1)
    expect again.status() == 200 and again.int_at("id") == 2
    expect line.file("E", 1, 45, 1).status() == 201
    scene(line)
  })
}

fn filter(text: Str) -> Text { "filter={text.percent_encode()}" }

test "a search tells the failures that were left from those that were retightened" {
  with_six_parts(line => {
    expect ids_in(line.quinn.get("/results?{filter(`verdict = "failed"`)}")).size == 4
    left = line.quinn.get("/results?{filter(`verdict = "failed" and superseded = false`)}")
    expect rows_in(left, ["part", "final_torque"]) == ["B,55.000", "C,55.000"]
  })
}

test "a part shows its results as a search does, and isn't found without a curve" {
  with_six_parts(line => {
    shown = line.quinn.get("/parts/E")
    searched = line.quinn.get("/results?{filter(`part = "E"`)}")
    expect shown.text_at("part") == "E"
      and shown.json_at("bolts.0.attempts") == searched.json_at("items")
    for unknown in ["Z", "a", "-"] { expect line.quinn.get("/parts/{unknown}").status() == 404 }
    expect line.spindles[0].get("/parts/A").status() == 401
  })
}

fn Line.listed(self, path: Str) -> List<Text> { rows_in(@quinn.get(path), ["part", "standing"]) }

test "a list has each part with a matching result once, and its standing from all of its curves" {
  with_six_parts(line => {
    failed = filter(`verdict = "failed"`)
    expect line.listed("/parts?{failed}") == ["A,ok", "B,failed", "C,failed"]
    expect line.listed("/parts?{failed}&standing=failed") == ["B,failed", "C,failed"]
    expect line.quinn.get("/parts?{filter(`part = "007" and joint = "hub"`)}").json_at("items")
      == `[{"part":"007","standing":"incomplete","failed":0,"unjudged":1,"missing":0}]`

    _ = line.quinn.put("/searches/late", `{"filter":"position = 2","sort":"-part"}`)
    expect line.listed("/parts?saved=late&standing=ok") == ["A,ok", "D,ok"]
  })
}

fn parts_found(engineer: TestClient, text: Str) -> List<Text> {
  page = engineer.get("/parts?{filter(text)}")
  expect page.status() == 200
  rows_in(page, ["part"])
}

test "a pattern ignores case though = doesn't, and a filter can compare two fields" {
  with_server(() => {
    root = signed_in("root")
    s1 = new_spindle(root, "s1")
    _ = publish(root, 40)
    for part in ["ab1", "AB2", "b3"] {
      _ = s1.post("/spindles/s1/curves", on_part(curve("{Clock.now()}"), part, 1))
    }

    expect parts_found(root, `part like "ab%"`) == ["AB2", "ab1"]
    expect parts_found(root, `not part starts_with "ab"`) == ["b3"]
    expect parts_found(root, `part = "ab2"`) == []
    expect parts_found(root, `verdict contains "nok"`) == []

    _ = s1.post("/spindles/s1/curves", on_part(curve("{Clock.now() + 120s}"), "FAST", 1))
    expect parts_found(root, "tightened_at > received_at") == ["FAST"]
  })
}

test "parts come in pages, in ASCII order" {
  with_six_parts(line => {
    var after = ""
    for part in ["007", "A", "B", "C", "D", "E"] {
      page = line.quinn.get("/parts?limit=1&after={after}")
      expect rows_in(page, ["part"]) == [part] and page.contains("next") == (part != "E")
      if part != "E" { after = page.text_at("next") }
    }
  })
}

test "a list of parts refuses what it wouldn't read" {
  with_six_parts(line => {
    for query in [
      "standing=good", "standing=", "sort=part", "sort=", "rejudged=ok", "part=A", "saved=",
    ] {
      expect (query, line.quinn.get("/parts?{query}").status()) == (query, 400)
    }

    after = line.quinn.get("/parts?standing=failed&limit=1").text_at("next")
    expect line.quinn.get("/parts?limit=1&after={after}").text_at("code") == "wrong_search"
    expect line.listed("/parts?standing=failed&after={after}") == ["C,failed"]
    expect line.spindles[0].get("/parts").status() == 401
  })
}

test "an export has a row for each part, and puts a ' before a name such as 007" {
  with_six_parts(line => {
    file = line.quinn.get("/parts.csv")
    expect file.header("content-disposition").contains("parts.csv")
    expect file.body.lines() == [
      "part,standing,failed,unjudged,missing",
      "'007,incomplete,0,1,0",
      "A,ok,0,0,0",
      "B,failed,1,0,0",
      "C,failed,1,0,0",
      "D,ok,0,0,0",
      "E,incomplete,0,0,1",
    ]

    expect line.quinn.get("/parts.csv?standing=ok&filter=superseded").body.lines()[1..]
      == ["A,ok,0,0,0", "D,ok,0,0,0"]
    expect line.quinn.get("/parts.csv?filter=false").body.lines().size == 1
    for query in ["standing=", "sort=part", "limit=1", "after=A"] {
      expect line.quinn.get("/parts.csv?{query}").status() == 400
    }

    expect line.spindles[0].get("/parts.csv").status() == 401
  })
}

fn Line.rejudged(self, version: Int, query: Str) -> List<Text> {
  page = @quinn.get("/joints/hub/versions/{version}/rejudged/parts?{query}")
  rows_in(page, ["part", "rejudged_standing"])
}

test "tighter limits find the parts that passed then and would fail now" {
  with_six_parts(line => {
    expect publish(line.root, 46).int_at("bolts") == 2
    expect line.rejudged(2, "standing=ok&rejudged=failed") == ["A,failed"]
    expect line.rejudged(2, "rejudged=ok") == ["D,ok"]
    expect line.rejudged(2, "rejudged=failed") == ["A,failed", "B,failed", "C,failed", "E,failed"]

    file = line.quinn.get("/joints/hub/versions/2/rejudged/parts.csv?rejudged=failed")
    expect file.body.lines()[..2]
      == ["part,standing,failed,unjudged,missing,rejudged_standing", "A,ok,0,0,0,failed"]
    expect line.standing("A") == "ok"
  })
}

test "a version that needs another bolt changes a part's own standing only once it judges a curve" {
  with_six_parts(line => {
    _ = publish(line.root, 46)
    expect publish(line.root, 40, at("09:10"), bolts: 3, max_torque: 60).int_at("number") == 3
    expect line.rejudged(3, "")
      == ["007,incomplete", "A,incomplete", "B,incomplete", "C,incomplete", "D,ok", "E,incomplete"]

    wait(10m)
    expect line.standing("A") == "ok"
    expect line.file("A", 1, 47, 600).int_at("version") == 3
    expect line.standing("A") == "incomplete"
      and line.bolts("A") == ["hub,1,ok", "hub,2,ok", "hub,3,missing"]
    expect line.listed("/parts?{filter(`part = "A"`)}") == ["A,incomplete"]
  })
}

test "a version with fewer bolts, or with none, can pass a part that has bolts missing" {
  with_server(() => {
    root = signed_in("root")
    s1 = new_spindle(root, "s1")
    _ = publish(root, 40, joint: "cap")
    _ = publish(root, 40, joint: "cap", bolts: 4)
    for position in [1, 2] {
      body = on_part(curve("{Clock.now()}", joint: "cap"), "C", position)
      _ = s1.post("/spindles/s1/curves", body)
    }

    rejudged = root.get("/joints/cap/versions/1/rejudged/parts")
    expect rows_in(rejudged, ["part", "standing", "missing", "rejudged_standing"])
      == ["C,incomplete,2,ok"]

    _ = publish(root, 40, joint: "cap", bolts: 2)
    expect root.get("/parts/C").text_at("standing") == "incomplete"
    _ = s1.post("/spindles/s1/curves", on_part(curve("{Clock.now()}", joint: "cap"), "C", 1))
    expect root.get("/parts/C").text_at("standing") == "ok"
  })
}

test "a re-judging of parts needs its version, and refuses what it wouldn't read" {
  path = "/joints/hub/versions/1/rejudged/{each("parts", "parts.csv")}"
  with_six_parts(line => {
    for query in ["rejudged=", "rejudged=unjudged", "standing=", "sort=part", "part=A"] {
      expect (query, line.quinn.get("{path}?{query}").status()) == (query, 400)
    }

    expect line.quinn.get(path.replace("hub", "axle")).status() == 404
    expect line.spindles[0].get(path).status() == 401
  })
}

test "a part with more than 10,000 curves isn't looked up, but is filed, listed and exported" {
  set_time_limit(5m)
  with_server(() => {
    root = signed_in("root")
    s1 = new_spindle(root, "s1")
    expect is_accepted(insert_series(10_000, moment_at("06:00"), _ => "STUCK"))
    expect root.get("/parts/STUCK").int_at("bolts.0.attempts.size") == 10_000

    expect s1.post("/spindles/s1/curves", on_part(curve(at("09:00")), "STUCK", 1)).status() == 201
    refused = root.get("/parts/STUCK")
    expect refused.status() == 422 and refused.text_at("code") == "too_many_curves"
    expect refused.text_at("error").contains("/results")

    expect rows_in(root.get("/parts"), ["part"]) == ["STUCK"]
    expect root.get("/results.csv").body.lines()[1..].size == 10_001
  })
}
