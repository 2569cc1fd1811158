// Curves that say which bolt they tightened.
import keys { FakeKeys }
import server/db { Schema }
import server/scenarios
import server/test_db
import ../database
import ../main
import ./lists { ids_in }
import ./plain_sql { CurveRow, insert_curves }
import ./steps {
  add_key, at, curve, curve_count, curve_of, moment_at, new_spindle, on_part, publish, signed_in,
  with_field, with_key, with_server,
}

with scenarios
with Keys, KeyChecks = FakeKeys.with_keys([("DATABASE_URL", "".bytes)])

const path: Str = "/spindles/s1/curves"

test "a curve has both a part and a position, or neither" {
  with_server(() => {
    s1 = new_spindle(signed_in("root"), "s1")
    body = curve(at("08:00"))
    for (part, position) in [
      (`"A"`, "null"),
      ("null", "1"),
      (`"A"`, "0"),
      (`"A"`, "1000"),
      (`"A"`, "1.5"),
      (`""`, "1"),
      (`"A 1"`, "1"),
      ("7", "1"),
    ] {
      sent = with_field(with_field(body, "part", part), "position", position)
      expect (sent, s1.post(path, sent).status()) == (sent, 400)
    }

    expect s1.post(path, with_field(body, "part", `"A"`)).status() == 400
    expect s1.post(path, with_field(body, "position", "1")).status() == 400
    expect curve_count() == 0

    filed = s1.post(path, on_part(body, "A", 999))
    expect filed.text_at("part") == "A" and filed.int_at("position") == 999

    neither = s1.post(path, with_field(with_field(body, "part", "null"), "position", "null"))
    expect neither.json_at("part") == "null" and neither.json_at("position") == "null"
    expect neither.status() == 201 and s1.post(path, body).body == neither.body
  })
}

test "a repeat has to match in its part and its position" {
  with_server(() => {
    s1 = new_spindle(signed_in("root"), "s1")
    body = curve(at("08:00"))
    places = [("A", 1), ("a", 1), ("A", 2), ("A", 11), ("A1", 1)]
    curves = places.map(((part, position)) => on_part(body, part, position)) + [body]

    filed = curves.map(sent => s1.post(path, sent))
    for i, sent in curves {
      again = s1.post(path, sent)
      expect filed[i].status() == 201 and again.status() == 200 and again.body == filed[i].body
    }
  })
}

test "a curve from before there were parts has none, and is known when it's sent again" {
  on_file = CurveRow {
    joint: "axle",
    tightened_at: moment_at("08:00"),
    torques: `{5,44.5}`,
    angles: `{0,91}`,
    digest: `\xcf998e10d7c96072b2d25532d4e59f1605c229ebfad86bebbe5c30bb83c54074`,
    final_torque: "44.5",
    final_angle: "91",
  }

  test_db.run(
    main.main,
    database.Migrations.steps[..19],
    settings: ["ADMIN_NAME=root", "ADMIN_PASSWORD=root's password"],
    inserts: ["insert into spindle (name) values ('s1')", insert_curves([on_file])],
    () => {
      root = signed_in("root")
      body = curve_of(at("08:00"), [("5", "0"), ("44.5", "91")], joint: "axle")
      again = with_key("s1", add_key(root, "s1")).post(path, body)
      expect again.status() == 200 and again.int_at("id") == 1

      shown = root.get("/curves/1")
      expect shown.json_at("part") == "null" and shown.json_at("position") == "null"
      expect shown.json_at("superseded") == "false"
    },
  )
}

test "an attempt is superseded by a later one at its own bolt, whichever arrived first" {
  with_server(() => {
    root = signed_in("root")
    (s1, s2) = (new_spindle(root, "s1"), new_spindle(root, "s2"))
    first = on_part(curve(at("08:00")), "A", 1)
    filed = s1.post(path, first)
    for other in [
      on_part(curve(at("08:00"), torque: "46"), "A", 1),
      on_part(curve(at("08:30")), "A", 2),
      on_part(curve(at("08:30")), "a", 1),
      on_part(curve(at("08:30"), joint: "axle"), "A", 1),
      curve(at("07:00")),
      curve(at("08:30")),
    ] {
      expect s1.post(path, other).status() == 201
    }

    expect ids_in(root.get("/results?filter=superseded")) == []
    late = s1.post(path, on_part(curve(at("07:59:59.999999")), "A", 1)).int_at("id")
    expect ids_in(root.get("/results?filter=superseded")) == [late]

    _ = s2.post("/spindles/s2/curves", on_part(curve(at("08:00:00.000001")), "A", 1))
    expect ids_in(root.get("/results?filter=superseded")) == [late, 1, 2]
    expect root.get("/curves/1").json_at("superseded") == "true"

    // The reply to filing has only what never changes.
    expect not filed.contains("superseded") and s1.post(path, first).body == filed.body
  })
}

test "both exports end with the bolt's columns, and put a ' before a part such as 007" {
  with_server(() => {
    root = signed_in("root")
    _ = new_spindle(root, "s1").post(path, on_part(curve(at("08:00")), "007", 12))
    _ = publish(root, 40)
    for export in ["/results.csv", "/joints/hub/versions/1/rejudged.csv"] {
      [header, row] = root.get(export).body.replace(`"`, "").lines() else panic("one row matches")
      expect header.ends_with("max_angle,part,position,superseded")
        and row.ends_with(",'007,12,false")
    }
  })
}
