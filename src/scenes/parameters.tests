// No route that saves reads a parameter in its URL, so it would do something other than was asked.
import keys { FakeKeys }
import server/scenarios { Reply, TestClient, anonymous, served_routes }
import server/test_db
import ./steps {
  add_key, add_person, at, curve, hired, new_spindle, on_part, signed_in, window, with_server,
}

with scenarios
with Keys, KeyChecks = FakeKeys.with_keys([("DATABASE_URL", "".bytes)])

// A request for `route` that succeeds as it is.
data Change { route: Text, path: Text, body: Text = "" }

fn Change.send(self, caller: TestClient, query: Str) -> Reply {
  caller.call(@route.cut(' ').0, "{@path}{query}", @body)
}

// They're in an order in which an admin can make them all.
fn changes(root: TestClient) -> List<Change> {
  _ = new_spindle(root, "s1")
  key = add_key(root, "s1").text_at("id")
  jo = add_person(root, "jo", "joint_engineer").text_at("id")
  [
    Change {
      route: "POST /joints/:joint/versions",
      path: "/joints/hub/versions",
      body: window(40),
    },
    Change {
      route: "POST /joints/:joint/versions/:number/withdraw",
      path: "/joints/hub/versions/1/withdraw",
    },
    Change { route: "POST /spindles", path: "/spindles", body: `{"name":"s2"}` },
    Change {
      route: "POST /spindles/:spindle/keys",
      path: "/spindles/s1/keys",
      body: `{"password":"root's password"}`,
    },
    Change { route: "DELETE /spindles/:spindle/keys/:id", path: "/spindles/s1/keys/{key}" },
    Change { route: "PUT /searches/:name", path: "/searches/mine", body: `{"filter":"id = 1"}` },
    Change { route: "DELETE /searches/:name", path: "/searches/mine" },
    Change {
      route: "POST /people",
      path: "/people",
      body: `{"name":"al","role":"admin","password":"al's password"}`,
    },
    Change { route: "PATCH /people/:id", path: "/people/{jo}", body: `{"disabled":true}` },
    Change {
      route: "PUT /password",
      path: "/password",
      body: `{"password":"root's password","new_password":"root's new password"}`,
    },
  ]
}

const routes_that_ignore: List<Text> = [
  "POST /spindles/:spindle/curves",
  "POST /login",
  "POST /logout",
]

test "a change that has a parameter is refused and saves nothing, on every route" {
  with_server(() => {
    root = signed_in("root")
    all = changes(root)

    // A route that's added later has to be added here too.
    served = served_routes().filter(((method, _)) => method is not "GET" | "HEAD")
    expect served.map(((method, pattern)) => "{method} {pattern}").sorted()
      == (all.map(change => change.route) + routes_that_ignore).sorted()

    for change in all {
      before = test_db.read_rows()
      for query in ["?dry_run=true", "?limit=1", "?name=", "?x", "?=1", "?&x=1", "?%FF=%"] {
        refusal = change.send(root, query)
        expect (change.route, query, refusal.status()) == (change.route, query, 400)
        expect refusal.text_at("code") == "unknown_parameter"
      }

      expect test_db.read_rows() == before
      expect change.send(root, "?").status() < 300  // That has no parameter.
      expect test_db.read_rows() != before
    }
  })
}

test "a caller who may not make a change is told so, whatever its parameters" {
  with_server(() => {
    root = signed_in("root")
    (quinn, s1) = (hired(root, "quinn", "quality_engineer"), new_spindle(root, "s1"))
    for path in ["/joints/hub/versions?x=1", "/spindles?x=1"] {
      expect [anonymous(), s1, quinn].map(caller => caller.post(path, window(40)).status())
        == [401, 401, 403]
    }

    expect root.post("/nowhere?x=1", "").status() == 404
      and root.post("/joints?x=1", "").status() == 405
  })
}

test "filing, logging in and out, and reads that aren't searches ignore a parameter" {
  with_server(() => {
    root = signed_in("root")
    s1 = new_spindle(root, "s1")
    expect s1.post("/spindles/s1/curves?joint=axle", on_part(curve(at("08:00")), "A", 1))
        .text_at("joint")
      == "hub"
    for path in [
      "/curves/1", "/joints", "/joints/hub/versions", "/spindles", "/spindles/s1/keys", "/people",
      "/searches", "/healthz", "/parts/A",
    ] {
      expect root.get("{path}?x=1").status() == 200
    }

    expect anonymous().post("/login?x=1", `{"name":"root","password":"root's password"}`).status()
      == 200
    expect root.post("/logout?x=1", "").status() < 300 and root.get("/people").status() == 401
  })
}
