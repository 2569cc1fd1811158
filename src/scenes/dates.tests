// In a filter, a date by itself is that whole day in UTC.
import json
import keys { FakeKeys }
import server/scenarios { Reply, TestClient }
import ./lists { rows_in }
import ./steps { curve, new_spindle, on_part, save_search, signed_in, with_server }

with scenarios
with Keys, KeyChecks = FakeKeys.with_keys([("DATABASE_URL", "".bytes)])

// Parts D1 to D4 have a curve each, on either side of the two ends of 2026-03-07.
fn with_four_parts(scene: fn(TestClient)) {
  with_server(() => {
    root = signed_in("root")
    s1 = new_spindle(root, "s1")
    for i, time in [
      "2026-03-06T23:59:59.999999Z",
      "2026-03-07T00:00:00Z",
      "2026-03-07T23:59:59.999999Z",
      "2026-03-08T00:00:00Z",
    ] {
      _ = s1.post("/spindles/s1/curves", on_part(curve(time, joint: "day"), "D{i + 1}", 1))
    }

    scene(root)
  })
}

fn parts_in_file(file: Reply) -> Text {
  rows = file.body.lines()
  column = rows[0].split(',').list().find("part") else panic("an export names each part")
  rows[1..].filter_map(row => row.split(',').get(column)).join(" ")
}

// The results, the parts and their exports all have to agree, whether or not `filter` is saved.
fn expect_found(root: TestClient, filter: Str, parts: Str) {
  expect save_search(root, "mine", filter) == 204
  for query in ["filter={filter.percent_encode()}", "saved=mine"] {
    for path in ["/results", "/parts"] {
      expect (filter, rows_in(root.get("{path}?{query}"), ["part"]).join(" ")) == (filter, parts)
      expect (filter, parts_in_file(root.get("{path}.csv?{query}"))) == (filter, parts)
    }
  }
}

test "a date is its whole day, from the first microsecond to the last" {
  with_four_parts(root => {
    expect_found(root, "tightened_at < 2026-03-07", "D1")
    expect_found(root, "tightened_at <= 2026-03-07", "D1 D2 D3")
    expect_found(root, "tightened_at = 2026-03-07", "D2 D3")
    expect_found(root, "tightened_at != 2026-03-07", "D1 D4")
    expect_found(root, "tightened_at >= 2026-03-07", "D2 D3 D4")
    expect_found(root, "tightened_at > 2026-03-07", "D4")
  })
}

test "a date is a day on either side, in a list and for either field, and a time is a moment" {
  with_four_parts(root => {
    expect_found(root, "2026-03-07 >= tightened_at", "D1 D2 D3")
    expect_found(root, "tightened_at in (2026-03-06, 2026-03-08)", "D1 D4")
    expect_found(root, "tightened_at in (2026-03-06, 2026-03-07T00:00:00Z)", "D1 D2")
    expect_found(root, "tightened_at <= 2026-03-07T00:00:00Z", "D1 D2")
    expect_found(root, "tightened_at <= 9999-12-31", "D1 D2 D3 D4")
    expect_found(root, "tightened_at > 0001-01-01", "D1 D2 D3 D4")
    expect_found(root, "received_at = 2027-03-01", "D1 D2 D3 D4")
  })
}

test "a date that's compared with a time, or with another date, is a day too" {
  with_four_parts(root => {
    expect_found(root, "2026-03-07 in (2026-03-07T12:00:00Z) and id = 1", "D1")
    expect_found(root, "2026-03-07 = 2026-03-07 and id = 1", "D1")
    expect_found(root, "2026-03-07 < 2026-03-07 or 2026-03-07 < 2026-03-07T12:00:00Z", "")
  })
}

fn days(count: Size) -> Text {
  List.filled_by(count, _ => "tightened_at = 2026-03-07").join(" or ")
}

fn listed(count: Size) -> Text {
  "tightened_at in ({List.filled_by(count, _ => "2026-03-07").join(",")})"
}

fn nested(depth: Size) -> Text {
  innermost = "tightened_at in (2026-03-07, 2026-03-08)"
  "id = 0 or (id > 0 and (".repeat(depth) + innermost + "))".repeat(depth)
}

test "a date counts once toward the limits on a filter's size and depth" {
  with_four_parts(root => {
    expect_found(root, days(499), "D2 D3")
    expect save_search(root, "mine", days(500)) == 400

    expect_found(root, listed(498), "D2 D3")
    expect save_search(root, "mine", listed(499)) == 400

    expect_found(root, nested(24), "D2 D3 D4")
    expect save_search(root, "mine", nested(26)) == 400
  })
}
