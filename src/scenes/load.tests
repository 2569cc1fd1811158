// Slow searches, beside everyone else's work.
import keys { FakeKeys }
import sql
import tasks
import server/db
import server/scenarios { TestClient, wait }
import server/test_db
import ./steps { at, curve, is_accepted, new_spindle, publish, signed_in, with_server }

with scenarios
with Keys, KeyChecks = FakeKeys.with_keys([("DATABASE_URL", "".bytes)])

// A statement takes none of a scene's time. So to stand for a search of a large ledger, the axle
// has a curve that can't be read while `slow_down_axle` holds a lock.
fn with_ledger(scene: fn(TestClient, TestClient)) {
  with_server(() => {
    root = signed_in("root")
    s1 = new_spindle(root, "s1")
    expect s1.post("/spindles/s1/curves", curve(at("08:00"), joint: "axle")).status() == 201
    expect is_accepted("alter table curve enable row level security, force row level security")
    expect is_accepted("""
      create policy slow on curve
      using (joint <> 'axle' or pg_advisory_xact_lock_shared(7)::text = '')
      """)

    scene(root, s1)
  })
}

fn slow_down_axle(duration: Duration) {
  var nothing = ()
  with db.Pool = db.new_pool(), db.Db = test_db.of_scene() {
    db.long_snapshot(edit nothing, (tx, _) => {
      _ = tx.one<Text>("select pg_advisory_xact_lock(7)::text")
      wait(duration)
    })
  }
}

test "an engineer's sixteen slow searches don't hold up a spindle" {
  with_ledger((root, s1) => {
    (_, searches, _) = tasks.all(
      () => slow_down_axle(10s),
      () => {
        wait(1s)
        tasks.map_index(16, _ => root.get("/results"))
      },
      () => {
        wait(2s)
        sent = Clock.now()
        expect s1.post("/spindles/s1/curves", curve(at("08:00"))).status() == 201
        expect Clock.now() - sent < 1s
      },
    )

    expect searches.all(page => page.status() == 200)
  })
}
