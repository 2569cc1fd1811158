// Lists of parts on a ledger that takes longer to read than a page may.
import json
import keys { FakeKeys }
import random { Rng }
import tasks
import server/db
import server/scenarios { TestClient, wait }
import server/test_db
import ./lists { all_pages, rows_in }
import ./plain_sql { CurveRow, insert_curves, is_accepted }
import ./steps { at, moment_at, pick, publish, register, signed_in, with_server }

with scenarios
with Keys, KeyChecks = FakeKeys.with_keys([("DATABASE_URL", "".bytes)])

const curve_count = 8_000
const curves_each_second = 500  // as in the policy below

// Each hub has two bolts, so the first of a part's three curves is superseded.
fn nth_curve(n: Int, is_failed: Bool) -> CurveRow {
  made = moment_at("09:01") + 1ms * n
  CurveRow {
    id: n,
    tightened_at: made,
    received_at: made,
    final_torque: if is_failed { "10" } else { "45" },
    verdict: if is_failed { "failed" } else { "ok" },
    version: 1,
    part: "P{(n / 3).zero_pad(4)}",
    position: 1 + n % 3 / 2,
  }
}

// A statement takes none of a scene's time. So to stand for a large ledger, a policy has each curve
// wait for a lock, and `reading_slowly` lets go of those in order. It says `is not null` so that
// Postgres expects every curve to pass, and plans as it would without the policy.
//
// The curves that `failing` has are failed. The hub's second version would fail them all.
fn with_ledger(failing: [Int], scene: fn(TestClient)) {
  with_server(() => {
    root = signed_in("root")
    _ = register(root, "s1")
    _ = publish(root, 40, at("09:01"))
    _ = publish(root, 46, at("10:00"))
    expect is_accepted("alter table curve disable trigger user")
    expect is_accepted(
      insert_curves(List.filled_by(curve_count, n => nth_curve(n, failing.has(n))))
    )
    expect is_accepted("analyze curve")
    expect is_accepted("alter table curve enable row level security, force row level security")
    expect is_accepted("""
      create policy slow on curve using (pg_advisory_xact_lock_shared(id / 500)::text is not null)
      """)

    scene(root)
  })
}

// Runs `work` while the ledger's curves become readable one stretch after another.
fn reading_slowly(work: concurrent fn()) {
  seconds = curve_count / curves_each_second
  var nothing = ()
  _ = tasks.all(
    () => {
      with db.Pool = db.new_pool(), db.Db = test_db.of_scene() {
        db.long_snapshot(edit nothing, (tx, _) => {
          _ = tx.all<Text>(
            "select pg_advisory_lock(n)::text from generate_series(0, {seconds} - 1) n"
          )
          for second in 0..seconds {
            wait(1s)
            _ = tx.one<Bool>("select pg_advisory_unlock({second})")
          }
        })
      }
    },
    () => {
      wait(100ms)
      work()
    },
  )
}

fn paged_rows(root: TestClient, list: Str, limit: Int) -> List<Text> {
  all_pages(root, list, () => limit).flat_map(page => rows_in(page))
}

test "a list with a rare standing, or one that no part has, comes in pages that are in time" {
  with_ledger(failing: [4, 7_001], root => {
    reading_slowly(() => {
      expect paged_rows(root, "/parts?standing=failed", limit: 1_000)
        == ["P0001,failed,1,0,0", "P2333,failed,1,0,0"]
    })

    reading_slowly(() => {
      expect paged_rows(root, "/parts?standing=incomplete", limit: 1) == []
    })
  })
}

// Returns a list's path and its query.
fn draw_list(edit rng: Rng) -> (Text, Text) {
  filters: List<Text> = [
    "",
    "",
    "verdict = 'failed'",
    "superseded",
    "final_torque > 99",
    "part like '%77'",
    "part > 'P0600' and position = 2",
  ]
  var query = "filter={pick(edit rng, filters).percent_encode()}"
  if rng.chance(0.6) {
    query += "&standing={pick(edit rng, ["ok", "incomplete", "failed"])}"
  }

  if rng.chance(0.6) { return ("/parts", query) }

  if rng.chance(0.6) { query += "&rejudged={pick(edit rng, ["ok", "failed"])}" }
  ("/joints/hub/versions/{rng.between(1, 2)}/rejudged/parts", query)
}

test "whatever the list, its pages are in time, and together have just the rows of its export" {
  set_time_limit(5m)
  var rng = random.new(each(0..6))
  failing = List.filled_by(pick(edit rng, [3, 10, 300]), _ => rng.below(curve_count))
  with_ledger(failing, root => {
    for _ in 0..6 {
      (path, query) = draw_list(edit rng)
      rows = root.get("{path}.csv?{query}").body.lines()[1..].map(row => copy row)
      limit = min(1 + rows.size / pick(edit rng, [1, 2, 5]), 1_000)
      reading_slowly(() => {
        expect (path, query, paged_rows(root, "{path}?{query}", limit)) == (path, query, rows)
      })
    }
  })
}
