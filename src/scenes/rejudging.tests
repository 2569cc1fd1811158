import keys { FakeKeys }
import server/scenarios
import ./lists { ids_in }
import ./steps { at, curve, hired, new_spindle, publish, signed_in, with_results, with_server }

with scenarios
with Keys, KeyChecks = FakeKeys.with_keys([("DATABASE_URL", "".bytes)])

const report: Str = "/joints/hub/versions/2/rejudged"

test "a re-judging is reported beside the original verdict, which stays" {
  with_results(root => {
    before = root.get("/results.csv").body
    _ = publish(root, 48)

    page = hired(root, "quinn", "quality_engineer").get(report)
    expect ids_in(page) == [3, 2, 1, 5]
    expect page.text_at("items.2.verdict") == "ok" and page.int_at("items.2.version") == 1
    expect page.json_at("items.2.rejudged") == `{"verdict":"failed","version":2}`
    expect page.text_at("items.3.rejudged.verdict") == "ok"
    expect page.text_at("items.0.verdict") == "unjudged"
    expect root.get("/results.csv").body == before
  })
}

test "a recall finds the bolts that passed then and would fail now" {
  with_results(root => {
    _ = publish(root, 48)
    expect ids_in(root.get("{report}?rejudged=ok")) == [5]
    expect ids_in(root.get("{report}?rejudged=failed")) == [3, 2, 1]

    recall = "rejudged=failed&filter={`verdict = "ok"`.percent_encode()}"
    expect ids_in(root.get("{report}?{recall}")) == [1]

    [header, row] = root.get("{report}.csv?{recall}").body.lines() else panic("one row matches")
    expect header.split(',').count() == row.split(',').count()
    expect header.contains(",max_angle,rejudged_verdict,rejudged_version,")
    expect row.ends_with(
      ",ok,1,40.000,50.000,80.000,100.000,failed,2,48.000,50.000,80.000,100.000,,,false"
    )
  })
}

test "a version re-judges only its own joint's curves, and has to exist" {
  with_results(root => {
    expect root.get(report).status() == 404 and root.get("{report}.csv").status() == 404
    _ = publish(root, 48)
    expect ids_in(root.get("{report}?filter={`joint = "axle" or id = 1`.percent_encode()}")) == [1]
    expect root.get("/joints/axle/versions/1/rejudged").status() == 404
  })
}

test "the database selects a new verdict exactly, on and around each limit" {
  // Each has a reading just under its minimum, its minimum, its maximum, and one just over that.
  (torques, angles) = each(
    (["39.999", "40", "50", "50.001"], ["79.999", "80", "100", "100.001"]),
    (["-10.001", "-10", "-0.001", "0"], ["-0.001", "0", "9.999", "10"]),
    (
      ["9007199254740.992", "9007199254740.993", "9007199254740.995", "9007199254740.996"],
      ["-720.501", "-720.5", "-90.25", "-90.249"],
    ),
  )

  with_server(() => {
    root = signed_in("root")
    s1 = new_spindle(root, "s1")
    var ok = List<Int>(), failed = List<Int>()
    for i, torque in torques {
      for j, angle in angles {
        id = s1.post("/spindles/s1/curves", curve(at("08:00"), torque, angle: angle)).int_at("id")
        if i is 1 | 2 and j is 1 | 2 { ok.push(id) } else { failed.push(id) }
      }
    }

    _ = publish(root, 0)
    expect root.post(
      "/joints/hub/versions",
      """
        \{"limits": \{
          "min_torque": {torques[1]}, "max_torque": {torques[2]},
          "min_angle": {angles[1]}, "max_angle": {angles[2]}}}
        """,
    ).status() == 201

    for (verdict, ids) in [("ok", ok), ("failed", failed)] {
      page = root.get("{report}?rejudged={verdict}")
      expect ids_in(page) == ids
      for i in 0..ids.size { expect page.text_at("items.{i}.rejudged.verdict") == verdict }
    }
  })
}
