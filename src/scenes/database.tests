// No route should be able to break the database's rules, so these send it plain statements.
import keys { FakeKeys }
import sql
import server/scenarios { wait }
import server/test_db
import ./plain_sql { CurveRow, is_accepted }
import ./steps {
  add_person, at, curve, moment_at, new_spindle, publish, register, signed_in, with_server,
}

with scenarios
with Keys, KeyChecks = FakeKeys.with_keys([("DATABASE_URL", "".bytes)])

// Versions 1 and 2 both allow 45 Nm, from 10:00 and 11:00, and a curve is on file at 11:30.
fn with_ledger(scene: fn()) {
  with_server(() => {
    root = signed_in("root")
    _ = (publish(root, 40, at("10:00")), publish(root, 41, at("11:00")))
    wait(3h)
    expect new_spindle(root, "s1").post("/spindles/s1/curves", curve(at("11:30"))).status() == 201
    scene()
  })
}

fn row(time: Str, torque: Str, verdict: Str, version: Int?) -> CurveRow {
  CurveRow { tightened_at: moment_at(time), final_torque: torque, verdict, version }
}

// It's the hub's third, and was published just after 09:00.
fn add_version(time: Str, min_torque: Int = 0, min_angle: Int = 0) -> Sql {
  """
    insert into window_version (
      joint, number, effective_at, min_torque, max_torque, min_angle, max_angle,
      published_at, published_by)
    select joint, 3, {at(time)}::timestamptz, {min_torque}, 50, {min_angle}, 100,
      published_at, published_by
    from window_version where number = 1
    """
}

fn withdraw_version(number: Int, time: Str, also: Sql = "id = id") -> Sql {
  """
    update window_version
    set withdrawn_at = {at(time)}::timestamptz, withdrawn_by = published_by, {also}
    where number = {number}
    """
}

test "the database refuses to change or delete a curve or a version" {
  with_ledger(() => {
    expect not is_accepted("update curve set verdict = 'failed'")
    expect not is_accepted("delete from curve") and not is_accepted("truncate curve")
    expect not is_accepted("update window_version set max_torque = 99")
    expect not is_accepted("delete from window_version where number = 1")
    expect is_accepted("update spindle set registered_at = now()")
  })
}

test "the database refuses a wrong verdict or version" {
  with_ledger(() => {
    expect not row("11:00", "45", "ok", 1).is_accepted()
    expect not row("11:00", "45", "unjudged", none).is_accepted()
    expect not row("11:00", "45", "failed", 2).is_accepted()
    expect not row("11:00", "51", "ok", 2).is_accepted()
    expect row("11:00", "45", "ok", 2).is_accepted()
  })
}

test "the database refuses a version that reaches back to a filed curve" {
  with_ledger(() => {
    expect not is_accepted(add_version("11:30"))
    expect is_accepted(add_version("11:31"))
  })
}

test "the database accepts only the right verdict, on and around each limit" {
  with_ledger(() => {
    for (torque, angle, verdict) in [
      ("40.999", "90", "failed"),
      ("50.001", "90", "failed"),
      ("45", "79.999", "failed"),
      ("45", "100.001", "failed"),
      ("41", "100", "ok"),
      ("50", "80", "ok"),
    ] {
      for sent in ["ok", "failed", "unjudged"] {
        expect CurveRow { ..row("11:00", torque, sent, 2), final_angle: angle }.is_accepted()
          == (sent == verdict)
      }
    }
  })
}

test "the database refuses a verdict on a curve from before the first version" {
  with_ledger(() => {
    for verdict in ["ok", "failed"] {
      expect not row("09:59:59.999999", "45", verdict, 1).is_accepted()
      expect not row("09:59:59.999999", "45", verdict, none).is_accepted()
    }

    expect row("09:59:59.999999", "45", "unjudged", none).is_accepted()
  })
}

test "the database refuses the earlier of two versions that take effect together" {
  with_server(() => {
    root = signed_in("root")
    _ = register(root, "s1")
    _ = (publish(root, 40, at("11:00")), publish(root, 41, at("11:00")))
    _ = publish(root, 42, at("10:00"))  // This is the last published, but not the last in force.
    for version in 1..=3 {
      expect row("11:00", "45", "ok", version).is_accepted() == (version == 2)
    }
  })
}

test "the database refuses final values that aren't the last sample's" {
  with_ledger(() => {
    good = CurveRow { ..row("11:00", "45", "ok", 2), torques: `{60,45}`, angles: `{70,90}` }
    expect good.is_accepted()
    for (torques, angles) in [
      (`{45,60}`, `{70,90}`),
      (`{60,45}`, `{90,70}`),
      (`{45}`, `{70,90}`),
      (`{}`, `{}`),
      (`{45,null}`, `{70,90}`),
      (`{60,45}`, `{90,null}`),
      (`[0:1]={45,60}`, `{70,90}`),
      (`{60,45}`, `[0:1]={90,70}`),
      (`{{45,60}}`, `{70,90}`),
      (`{60,45}`, `{{90,70}}`),
    ] {
      expect not CurveRow { ..good, torques, angles }.is_accepted()
    }
  })
}

test "the database refuses a part without a position, and a position without a part" {
  with_ledger(() => {
    places: List<(Text?, Int?)> = [("A", none), (none, 1), ("A", 0), ("A", 1000), ("A", 999)]
    for (part, position) in places {
      placed = CurveRow { joint: "axle", tightened_at: Clock.now(), part, position }
      expect placed.is_accepted() == (position == 999)
    }
  })
}

test "the database refuses a version that's backdated, or that nothing could pass" {
  with_server(() => {
    _ = publish(signed_in("root"), 40, at("10:00"))
    expect not is_accepted(add_version("08:59:59"))
    expect not is_accepted(add_version("09:30", min_torque: 51))
    expect not is_accepted(add_version("09:30", min_angle: 101))
    expect is_accepted(add_version("09:30", min_torque: 50, min_angle: 100))
  })
}

test "the database lets a version be withdrawn only once, and only by someone" {
  with_ledger(() => {
    expect not is_accepted("update window_version set withdrawn_at = now()")
    expect not is_accepted("update window_version set withdrawn_by = published_by")
    expect not is_accepted(
      "update window_version set withdrawn_at = now(), withdrawn_by = 'nobody'"
    )

    expect is_accepted(withdraw_version(1, "12:00"))
    expect not is_accepted(withdraw_version(1, "12:01"))
    expect not is_accepted(
      "update window_version set withdrawn_at = null, withdrawn_by = null where number = 1"
    )
    expect not is_accepted("update window_version set max_torque = 99 where number = 1")
    expect not is_accepted("delete from window_version where number = 1")
  })
}

test "the database refuses a withdrawal that changes anything else" {
  with_ledger(() => {
    _ = add_person(signed_in("root"), "jo", "joint_engineer")
    changes: List<Sql> = [
      "id = 7",
      "joint = 'axle'",
      "number = 7",
      "effective_at = effective_at + interval '1 microsecond'",
      "min_torque = 41",
      "max_torque = 51",
      "min_angle = 81",
      "max_angle = 101",
      "published_at = published_at - interval '1 microsecond'",
      "published_by = (select id from st_member where id <> published_by)",
      "bolts = 3",
    ]

    // A column that's added later has to be added here, and to the rule.
    expect changes.size
      == test_db.rows("""
        select column_name from information_schema.columns
        where table_name = 'window_version' and column_name not like 'withdrawn%'
        """).size

    for change in changes {
      expect not is_accepted(withdraw_version(1, "12:00", also: change))
    }

    expect is_accepted(withdraw_version(1, "12:00"))
  })
}

test "the database refuses a withdrawal that reaches back to a curve that the version judged" {
  with_ledger(() => {
    expect not is_accepted(withdraw_version(2, "11:30"))
    expect is_accepted(withdraw_version(2, "11:30:00.000001"))
    expect is_accepted(withdraw_version(1, "11:30"))
  })
}

test "the database accepts a withdrawn version's verdict only on a bolt from before that" {
  with_ledger(() => {
    expect is_accepted(withdraw_version(2, "12:00")) and is_accepted(withdraw_version(1, "13:00"))
    versions: List<Int?> = [none, 1, 2]
    rights: List<(Str, Int?)> = [("11:59:59.999999", 2), ("12:00", 1), ("13:00", none)]
    for (time, right) in rights {
      for version in versions {
        verdict = if version is none { "unjudged" } else { "ok" }
        expect row(time, "45", verdict, version).is_accepted() == (version == right)
      }
    }
  })
}
