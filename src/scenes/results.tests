import keys { FakeKeys }
import server/scenarios { Reply, TestClient, anonymous }
import ./lists { ids_in, values_in }
import ./steps { at, curve, hired, new_spindle, signed_in, with_results, with_server }

with scenarios
with Keys, KeyChecks = FakeKeys.with_keys([("DATABASE_URL", "".bytes)])

fn search(engineer: TestClient, filter: Str) -> Reply {
  engineer.get("/results?filter={filter.percent_encode()}")
}

test "a quality engineer searches by joint, spindle, verdict and time" {
  with_results(root => {
    quinn = hired(root, "quinn", "quality_engineer")
    expect ids_in(search(quinn, "")) == [3, 2, 4, 1, 5]
    expect ids_in(search(quinn, `joint = "axle"`)) == [4]
    expect ids_in(search(quinn, `spindle = "s1"`)) == [3, 1]
    expect ids_in(search(quinn, `verdict = "failed"`)) == [2]
    expect ids_in(search(quinn, `verdict != "ok" and joint = "hub"`)) == [3, 2]
    expect ids_in(search(quinn, "tightened_at >= {at("11:00")} and tightened_at < {at("13:00")}"))
      == [2, 4, 1]
    expect ids_in(search(quinn, "final_torque > 47.999 or version = null")) == [3, 4, 5]
    expect anonymous().get("/results").status() == 401
  })
}

test "pages have every result once, even where the sort order ties" {
  with_results(root => {
    first = root.get("/results?sort=-final_torque&limit=2")
    second = root.get("/results?sort=-final_torque&limit=2&after={first.text_at("next")}")
    third = root.get("/results?sort=-final_torque&limit=2&after={second.text_at("next")}")
    expect ids_in(first)[0] == 5 and ids_in(third) == [2]
    expect (ids_in(first) + ids_in(second)).sorted() == [1, 3, 4, 5]
  })
}

test "a curve that's filed between two pages makes no result repeat or go missing" {
  with_results(root => {
    first = root.get("/results?limit=2")
    s3 = new_spindle(root, "s3")
    for time in ["08:00", "12:30"] { _ = s3.post("/spindles/s3/curves", curve(at(time))) }

    // The first of those belongs on a page that has been read already.
    expect ids_in(first) == [3, 2]
    expect ids_in(root.get("/results?after={first.text_at("next")}")) == [4, 1, 7, 5]
  })
}

test "a second page that leaves out the sort or the filter is refused" {
  with_server(() => {
    root = signed_in("root")
    s1 = new_spindle(root, "s1")
    for n in 0..6 {
      _ = s1.post("/spindles/s1/curves", curve(at("0{n}:00"), "{n}", joint: "axle"))
    }

    (filter, sort) = ("filter={`joint = "axle"`.percent_encode()}", "sort=-tightened_at")
    first = root.get("/results?{filter}&{sort}&limit=2")
    expect values_in(first, "final_torque") == ["5.000", "4.000"]

    after = "after={first.text_at("next")}"
    expect root.get("/results?{filter}&limit=2&{after}").status() == 400
    expect root.get("/results?{sort}&limit=2&{after}").status() == 400
    expect values_in(root.get("/results?{filter}&{sort}&limit=10&{after}"), "final_torque")
      == ["3.000", "2.000", "1.000", "0.000"]
  })
}

test "a mistake in a search is an error, and not an empty result" {
  with_results(root => {
    for mistake in [`verdict = "NOK"`, `jiont = "hub"`, "joint = ", `tightened_at > "noon"`] {
      expect search(root, mistake).status() == 400
    }

    expect search(root, "version < null").status() == 400
    expect search(root, "(".repeat(3000) + "true" + ")".repeat(3000)).status() == 400
    expect root.get("/results?sort=digest").status() == 400
  })
}

test "a condition that a search wouldn't read is refused, and never dropped" {
  with_results(root => {
    _ = root.put("/searches/hub", `{"filter":"joint = 'hub'"}`)
    report = "/joints/hub/versions/1/rejudged"
    for path in ["/results", "/results.csv", copy report, "{report}.csv"] {
      for unknown in ["joint=axle&verdict=failed", "filtr=id%3D1", "sort=id&Filter=false", "hub"] {
        expect root.get("{path}?{unknown}").text_at("code") == "unknown_parameter"
      }

      for unclear in ["saved=", "rejudged=", "filter=false&filter=true", "saved=hub&saved=hub"] {
        expect root.get("{path}?{unclear}").status() == 400
      }

      expect root.call("GET", path, "filter=false", :form).text_at("code") == "unknown_parameter"
      expect root.get("{path}?%66ilter=true&sort=id&saved=hub&").status() == 200
    }

    // Each of these is a parameter of another route.
    for path in [
      "/results?rejudged=failed",
      "/results.csv?rejudged=failed",
      "/results.csv?limit=1",
      "{report}.csv?after={root.get("{report}?limit=1").text_at("next")}",
    ] {
      expect root.get(path).text_at("code") == "unknown_parameter"
    }
  })
}

test "an export has each matching result, with the limits that it was judged by" {
  with_results(root => {
    _ = root.put("/searches/hub", `{"filter":"joint = 'hub'"}`)
    file = root.get("/results.csv?saved=hub&filter=id%3C4")
    expect file.header("content-type") == "text/csv; charset=utf-8"
    expect file.header("content-disposition").contains("results.csv")

    received = ["3", "2", "1"].map(id => root.get("/curves/{id}").text_at("received_at"))
    expect file.body.lines() == [
      "id,spindle,joint,tightened_at,received_at,final_torque,final_angle,verdict,version,min_torque,max_torque,min_angle,max_angle,part,position,superseded",
      "3,s1,hub,{at("09:30:00.000")},{received[0]},45.000,90.000,unjudged,,,,,,,,false",
      "2,s2,hub,{at("11:00:00.000")},{received[1]},39.000,90.000,failed,1,40.000,50.000,80.000,100.000,,,false",
      "1,s1,hub,{at("12:00:00.000")},{received[2]},45.000,90.000,ok,1,40.000,50.000,80.000,100.000,,,false",
    ]
  })
}

test "an export of nothing is a header, and one that can't be made is an error" {
  with_results(root => {
    expect root.get("/results.csv?filter=false").body.lines().size == 1
    expect root.get("/results.csv?filter=jiont").status() == 400
    expect anonymous().get("/results.csv").status() == 401
  })
}

test "an export that ends as a success is whole, whatever fails" {
  set_time_limit(5m)
  with_results(root => {
    file = simulate(() => root.get("/results.csv"))
    if file.end is :status(200) { expect file.body.lines().size == 6 }
  })
}
