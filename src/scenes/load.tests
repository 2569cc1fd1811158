// Slow searches, beside everyone else's work.
import keys { FakeKeys }
import tasks
import server/db
import server/scenarios { Reply, TestClient, wait }
import server/test_db
import ./plain_sql { is_accepted }
import ./steps { at, curve, hired, new_spindle, on_part, publish, register, signed_in, with_server }

with scenarios
with Keys, KeyChecks = FakeKeys.with_keys([("DATABASE_URL", "".bytes)])

// A statement takes none of a scene's time. So to stand for a search of a large ledger, the axle
// has a curve that can't be read while `slow_down_axle` holds a lock. The database's rules
// don't run on a table that has such a policy, so no version can be published afterward.
fn with_ledger(scene: fn(TestClient, TestClient)) {
  with_server(() => {
    root = signed_in("root")
    s1 = new_spindle(root, "s1")
    slow = on_part(curve(at("08:00"), joint: "axle"), "by-s1", 1)
    expect s1.post("/spindles/s1/curves", slow).status() == 201
    expect publish(root, 40, joint: "axle").status() == 201
    expect is_accepted("alter table curve enable row level security, force row level security")
    expect is_accepted("""
      create policy slow on curve
      using (joint <> 'axle' or pg_advisory_xact_lock_shared(7)::text = '')
      """)

    scene(root, s1)
  })
}

fn slow_down_axle(duration: Duration) {
  var nothing = ()
  with db.Pool = db.new_pool(), db.Db = test_db.of_scene() {
    db.long_snapshot(edit nothing, (tx, _) => {
      _ = tx.one<Text>("select pg_advisory_xact_lock(7)::text")
      wait(duration)
    })
  }
}

const searching_routes: List<Text> = [
  "/results",
  "/results.csv",
  "/parts",
  "/parts.csv",
  "/parts/by-s1",
  "/joints/axle/versions/1/rejudged",
  "/joints/axle/versions/1/rejudged.csv",
  "/joints/axle/versions/1/rejudged/parts",
  "/joints/axle/versions/1/rejudged/parts.csv",
]

// Has each of `people` engineers send `count` slow searches to each of `paths` at once, and returns
// their replies. `other_work` runs meanwhile, and has to end within a second.
fn beside_slow_searches(
  root: TestClient,
  people: Int,
  count: Int,
  paths: [Text],
  other_work: concurrent fn(),
) -> List<Reply> {
  engineers = List.filled_by(people, n => hired(root, "quinn{n}", "quality_engineer"))
  searches = engineers.flat_map(engineer => paths.map(path => (engineer, path)))

  (_, replies, _) = tasks.all(
    () => slow_down_axle(10s),
    () => {
      wait(1s)
      tasks.map_index(searches.size * count, i => searches[i / count].0.get(searches[i / count].1))
    },
    () => {
      wait(2s)
      began = Clock.now()
      other_work()
      expect Clock.now() - began < 1s
    },
  )

  replies
}

fn has_the_axle(reply: Reply) -> Bool { reply.status() == 200 and reply.body.contains("s1") }

test "an engineer's sixteen slow searches, or twenty slow lookups, don't hold up a spindle" {
  (path, count) = each(("/results", 16), ("/parts/by-s1", 20))
  with_ledger((root, s1) => {
    replies = beside_slow_searches(root, people: 1, count, [path], () => {
      expect s1.post("/spindles/s1/curves", curve(at("08:00"))).status() == 201
    })

    expect replies.all(has_the_axle)
  })
}

test "whoever searches, and by whichever route, filing and other writes go on" {
  set_time_limit(5m)
  people = each(2, 9)
  path = each(searching_routes)
  with_ledger((root, s1) => {
    replies = beside_slow_searches(root, people, count: 8, [path], () => {
      expect register(root, "s2").status() == 201
      expect s1.post("/spindles/s1/curves", curve(at("08:00"))).status() == 201
    })

    expect replies.all(has_the_axle)
  })
}

test "one engineer's slow searches don't hold up another's" {
  set_time_limit(5m)
  with_ledger((root, _) => {
    replies = beside_slow_searches(root, people: 1, count: 8, searching_routes, () => {
      for path in ["/results", "/results.csv"] {
        expect root.get("{path}?filter={`joint = "hub"`.percent_encode()}").status() == 200
      }
    })

    expect replies.all(has_the_axle)
  })
}

test "a search that gets no turn in twenty seconds is refused, and isn't taken for an empty one" {
  // Each has one search too many, for one person or for the server.
  (people, count, refusal) = each((1, 3, 429), (5, 9, 503))
  with_ledger((root, _) => {
    engineers = List.filled_by(people, n => hired(root, "quinn{n}", "quality_engineer"))
    (_, replies) = tasks.all(
      () => slow_down_axle(25s),
      () => {
        wait(1s)
        tasks.map_index(count, i => engineers[i % people].get("/results"))
      },
    )

    expect replies.filter(reply => not has_the_axle(reply)).map(reply => reply.status())
      == [refusal]
  })
}
