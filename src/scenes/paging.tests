// Following `next` gives the rest of the same search, or a refusal.
import json
import keys { FakeKeys }
import server/scenarios { Reply, TestClient, kill, start, wait }
import ./lists { ids_in }
import ./plain_sql { CurveRow }
import ./steps {
  at, curve, hired, moment_at, new_spindle, on_part, publish, save_search, signed_in, with_server,
}

with scenarios
with Keys, KeyChecks = FakeKeys.with_keys([("DATABASE_URL", "".bytes)])

// Each joint has two versions, and two curves that they'd pass and two that they'd fail. The admin
// has saved two searches, which match every curve.
fn with_ledger(scene: fn(TestClient)) {
  with_server(() => {
    root = signed_in("root")
    s1 = new_spindle(root, "s1")
    for joint in ["hub", "axle"] {
      for i, torque in ["45", "30", "46", "31"] {
        _ = s1.post("/spindles/s1/curves", curve(at("0{i}:00"), torque, joint))
      }

      for _ in 0..2 { _ = publish(root, 40, joint: joint) }
    }

    for name in ["a", "b"] { expect save_search(root, name, "id > 0") == 204 }
    scene(root)
  })
}

fn is_refused(reply: Reply) -> Bool {
  reply.status() == 400 and reply.text_at("code") == "wrong_search"
}

test "an after gives the rest of its own search, and is refused by every other" {
  set_time_limit(5m)

  // Many of these find the same results in the same order, so only the search tells them apart.
  var searches = List<Text>()
  for (path, has_verdicts) in [
    ("/results", false),
    ("/joints/hub/versions/1/rejudged", true),
    ("/joints/hub/versions/2/rejudged", false),
    ("/joints/axle/versions/1/rejudged", false),
  ] {
    searches += ["{path}?", "{path}?filter=id%3E0&sort=-id&saved=a"]
    if has_verdicts { searches += ["{path}?rejudged=ok", "{path}?rejudged=failed"] }
  }

  for query in [
    "filter=id%3E0", "filter=id%3E1", "sort=-tightened_at", "sort=received_at", "sort=id",
    "sort=-id", "saved=a", "saved=b", "saved=a&sort=-id", "saved=a&filter=id%3E0",
    "filter=id%3E0&sort=-id", "sort=superseded", "sort=-superseded",
  ] {
    searches.push("/results?{query}")
  }

  with_ledger(root => {
    for own in searches {
      after = root.get("{own}&limit=1").text_at("next")
      expect ids_in(root.get("{own}&after={after}")) == ids_in(root.get(own))[1..]
      expect (own, searches.filter(search => not is_refused(root.get("{search}&after={after}"))))
        == (own, [copy own])
    }
  })
}

test "an after is refused while its saved search isn't as it was" {
  search =
    each("/results?saved=a", "/results?saved=a&sort=id", "/joints/hub/versions/1/rejudged?saved=a")
  with_ledger(root => {
    second_page = "{search}&after={root.get("{search}&limit=1").text_at("next")}"
    rest = root.get(second_page).body

    expect save_search(root, "a", "id > 2") == 204
    expect is_refused(root.get(second_page))
    expect save_search(root, "a", "id > 0", sort: "-tightened_at") == 204
    expect is_refused(root.get(second_page))
    _ = root.delete("/searches/a")
    expect root.get(second_page).status() == 404

    expect save_search(root, "a", "id > 0") == 204
    expect root.get(second_page).body == rest

    // Someone else's search of that name is another search, unless it says the same.
    quinn = hired(root, "quinn", "quality_engineer")
    expect save_search(quinn, "a", "id > 2") == 204
    expect is_refused(quinn.get(second_page))
  })
}

test "an after works after a restart, and with the parameters in any order" {
  with_ledger(root => {
    after = root.get("/results?filter=id%3C5&sort=-id&limit=1").text_at("next")
    kill()
    start([])
    expect ids_in(root.get("/results?limit=2&after={after}&sort=-id&filter=id%3c5")) == [3, 2]
  })
}

// A client may hold an `after` while the server is upgraded, so these came from an earlier release.
test "each form of after stays as it was given" {
  with_server(() => {
    root = signed_in("root")
    s1 = new_spindle(root, "s1")
    _ = publish(root, 40)
    wait(1h)
    for i, part in ["A", "B", "C"] {
      _ = s1.post("/spindles/s1/curves", on_part(curve(at("09:1{i}")), part, 1))
    }

    // TEMP
    for (search, after) in [
      (
        "/results?",
        "g3x4h6u87GLB2PNWMjAyNy0wMy0wMSAwOToxMDowMCswMMHY80ExG0fE0ygA.5a1f42a2e70cf9e4b1d364d71a9a0b34",
      ),
      (
        "/results?sort=superseded&",
        "3.g3x4h6u87GLB2PNBZsHY80ExGz5bcU0A.899bb3b350020d06e1a282a63305fb3b",
      ),
      ("/parts?", "A.5884d8c038937904969af4aee5f033b1"),
    ] {
      expect root.get("{search}limit=1").text_at("next") == after
      rest = root.get("{search}after={after}")
      expect rest.int_at("items.size") == 2
      expect rest.text_at("items.0.part") == "B" and rest.text_at("items.1.part") == "C"
    }
  })
}

test "an after that was damaged, or came from another list, is refused" {
  with_ledger(root => {
    after = root.get("/results?limit=1").text_at("next")
    for wrong in [
      "1",
      ".",
      copy after[1..],
      copy after[..after.size - 1],
      "{after}0",
      root.get("/joints?limit=1").text_at("next"),
    ] {
      expect is_refused(root.get("/results?after={wrong}"))
    }
  })
}

// Curves 1 to 4 are each on a part of their own, P1 to P4.
fn with_parts(scene: fn(TestClient, TestClient)) {
  with_server(() => {
    root = signed_in("root")
    s1 = new_spindle(root, "s1")
    for n in 1..=4 {
      _ = s1.post("/spindles/s1/curves", on_part(curve(at("07:00")), "P{n}", 1))
    }

    _ = publish(root, 40)
    expect save_search(root, "a", "", sort: "-superseded") == 204
    scene(root, s1)
  })
}

test "a retightening between pages sorted by superseded makes no result repeat or go missing" {
  search = each(
    "/results?sort=superseded",
    "/results?sort=joint,-superseded",
    "/joints/hub/versions/1/rejudged?saved=a",
  )

  with_parts((root, s1) => {
    whole = ids_in(root.get(search))
    first = root.get("{search}&limit=2")

    // One of these has been read, and the other hasn't.
    for part in ["P1", "P4"] {
      _ = s1.post("/spindles/s1/curves", on_part(curve(at("08:00")), part, 1))
    }

    second = root.get("{search}&limit=1&after={first.text_at("next")}")
    third = root.get("{search}&after={second.text_at("next")}")
    expect ids_in(first) + ids_in(second) + ids_in(third) == whole
    expect ids_in(root.get(search)).size == 6
  })
}

test "such a search is refused if a curve that was being saved at its first page could reorder it" {
  with_parts((root, _) => {
    after = root.get("/results?saved=a&limit=2").text_at("next")
    expect is_refused(root.get("/results?saved=a&after=1{after}"))

    // A curve gets its id before it's committed, so it can turn up behind one that's been read.
    expect CurveRow {
      id: 0,
      tightened_at: moment_at("08:00"),
      part: "P4",
      position: 1,
    }.is_accepted()

    expect is_refused(root.get("/results?saved=a&after={after}"))
  })
}

test "an after gives the rest of its own list of parts, and is refused by every other" {
  set_time_limit(5m)
  rejudged = "/joints/hub/versions/1/rejudged/parts"
  var searches: List<Text> = ["/results?", "{rejudged}?rejudged=ok"]
  for path in ["/parts", rejudged] {
    searches += ["{path}?", "{path}?standing=incomplete", "{path}?filter=id%3E0", "{path}?saved=a"]
  }

  with_parts((root, _) => {
    for own in searches {
      after = root.get("{own}&limit=1").text_at("next")
      expect root.get("{own}&after={after}").json_at("items.0") == root.get(own).json_at("items.1")
      expect (own, searches.filter(search => not is_refused(root.get("{search}&after={after}"))))
        == (own, [copy own])
    }
  })
}
