// No route should be able to break the database's rules, so these send it plain statements.
import keys { FakeKeys }
import sql
import server/scenarios { wait }
import ./steps { at, curve, is_accepted, new_spindle, publish, signed_in, with_server }

with scenarios
with Keys, KeyChecks = FakeKeys.with_keys([("DATABASE_URL", "".bytes)])

// Versions 1 and 2 both allow 45 Nm, from 10:00 and 11:00, and a curve is on file at 11:30.
fn with_ledger(scene: fn()) {
  with_server(() => {
    root = signed_in("root")
    _ = (publish(root, 40, at("10:00")), publish(root, 41, at("11:00")))
    wait(3h)
    expect new_spindle(root, "s1").post("/spindles/s1/curves", curve(at("11:30"))).status() == 201
    scene()
  })
}

fn add_curve(time: Str, torque: Int, verdict: Str, version: Int?) -> Sql {
  """
    insert into curve (
      spindle, joint, tightened_at, received_at, torques, angles, digest,
      final_torque, final_angle, verdict, version)
    values (
      's1', 'hub', {at(time)}::timestamptz, now(), array[{torque}::numeric], array[90], '',
      {torque}, 90, {verdict}, {version})
    """
}

fn add_version(time: Str) -> Sql {
  """
    insert into window_version (
      joint, number, effective_at, min_torque, max_torque, min_angle, max_angle,
      published_at, published_by)
    select joint, 3, {at(time)}::timestamptz, 0, 1, 0, 1, published_at, published_by
    from window_version where number = 1
    """
}

test "the database refuses to change or delete a curve or a version" {
  with_ledger(() => {
    expect not is_accepted("update curve set verdict = 'failed'")
    expect not is_accepted("delete from curve")
    expect not is_accepted("update window_version set max_torque = 99")
    expect not is_accepted("delete from window_version where number = 1")
    expect is_accepted("update spindle set registered_at = now()")
  })
}

test "the database refuses a wrong verdict or version" {
  with_ledger(() => {
    expect not is_accepted(add_curve("11:00", 45, "ok", 1))
    expect not is_accepted(add_curve("11:00", 45, "unjudged", none))
    expect not is_accepted(add_curve("11:00", 45, "failed", 2))
    expect not is_accepted(add_curve("11:00", 51, "ok", 2))
    expect is_accepted(add_curve("11:00", 45, "ok", 2))
  })
}

test "the database refuses a version that reaches back to a filed curve" {
  with_ledger(() => {
    expect not is_accepted(add_version("11:30"))
    expect is_accepted(add_version("11:31"))
  })
}
