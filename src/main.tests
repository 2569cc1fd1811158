// These tests run the real server beside an empty database, on a simulated network and clock. The
// clock starts just after 09:00 UTC on 2027-03-01.
import json
import keys { FakeKeys }
import server/db { Schema }
import server/scenarios { Reply, TestClient, anonymous, as_user }
import server/test_db

with scenarios

// The test database accepts any client, so its password is empty.
with Keys, KeyChecks = FakeKeys.with_keys([("DATABASE_URL", "".bytes)])

fn with_server(scene: fn()) {
  test_db.run(
    main,
    database.Migrations.steps,
    settings: ["ADMIN_NAME=root", "ADMIN_PASSWORD=root's password"],
    scene,
  )
}

fn log_in(name: Str, password: Str) -> Reply {
  anonymous().post("/login", json.object().put("name", name).put("password", password).finish())
}

test "the first admin logs in with the password from the settings" {
  with_server(() => {
    expect log_in("root", "root's password").status() == 200
    expect log_in("root", "a guess").status() == 401
  })
}
