// These find each route by themselves, so they also cover any that's added later.
import keys { FakeKeys }
import server/access_test { Customer }
import server/request_search
import server/scenarios
import server/test_db
import ./steps { at, curve, hired, new_spindle, on_part, publish, signed_in, with_server, withdraw }

with scenarios
with Keys, KeyChecks = FakeKeys.with_keys([("DATABASE_URL", "".bytes)])

// The whole plant shares one ledger, so what matters is what each kind of caller may do.
fn set_up(name: Str) -> Customer {
  root = signed_in("root")
  jo = hired(root, "{name}-jo", "joint_engineer")
  quinn = hired(root, "{name}-quinn", "quality_engineer")
  spindle = new_spindle(root, name)

  version = publish(jo, 40, bolts: 2)
  (version_id, jo_id) = (version.int_at("id"), version.text_at("published_by"))
  _ = withdraw(jo, publish(jo, 4).int_at("number"))
  body = on_part(curve(at("08:00")), name, 1)
  _ = new_spindle(root, "{name}-2").post("/spindles/{name}-2/curves", body)
  id = spindle.post("/spindles/{name}/curves", body).int_at("id")
  _ = (quinn.get("/curves/{id}"), quinn.get("/parts/{name}"))

  for saved in ["{name}-1", "{name}-2"] {
    _ = jo.put("/searches/{saved}", `{"filter":"verdict = 'unjudged'","sort":"id"}`)
  }

  _ = spindle.post("/spindles/{name}/curves", on_part(curve(at("08:00")), "{name}-2", 1))
  rejudged_parts = "/joints/hub/versions/1/rejudged/parts"
  for path in ["/parts", "/parts.csv", rejudged_parts, "{rejudged_parts}.csv"] {
    _ = jo.get("{path}?saved={name}-1&standing=incomplete")
  }

  for path in ["/results", "/joints/hub/versions/1/rejudged"] {
    _ = (jo.get("{path}?saved={name}-1&sort=id"), jo.get("{path}.csv?saved={name}-1&sort=id"))
  }

  for path in [
    "/searches",
    "/spindles",
    "/results",
    "/parts",
    rejudged_parts,
    "/joints/hub/versions/1/rejudged",
  ] {
    _ = jo.get("{path}?after={jo.get("{path}?limit=1").text_at("next")}")
  }

  Customer {
    people: [jo, quinn, spindle],
    staff: [root],
    staff_only: ["/people/*", "POST /spindles", "/spindles/:spindle/keys/*"],
    refused: [
      (quinn, "POST /joints/*"),
      (spindle, "/* except /spindles/:spindle/curves /login /healthz"),
    ],
    never_changes: [
      ([jo, quinn], "select id, verdict, version from curve"),
      // The test itself publishes as Jo while it watches the others, so Jo's later rows are left
      // out.
      (
        [quinn, spindle],
        "select * from window_version where (id = {version_id} or published_by <> {jo_id})",
      ),
      ([spindle], "select id from curve where spindle <> {name}"),
    ],
  }
}

test "each route keeps to its callers' rights" {
  set_time_limit(10m)
  access_test.run(
    with_server,
    set_up,
    [
      :shared("/joints/*"),
      :shared("/results"),
      :shared("/results.csv"),
      :shared("/curves/*"),
      :shared("/parts/*"),
      :shared("/parts.csv"),
      :shared_reply("GET /spindles"),
    ],
    read_rows: test_db.rows,
  )
}

test "no request makes the server panic or fail" (seed: request_search.Seed) {
  set_time_limit(10m)
  request_search.run(with_server, seed, set_up, requests: 250)
}
