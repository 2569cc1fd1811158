// Joint engineers publish each joint's acceptance window, as a series of versions, and withdraw one
// that was a mistake. Filing and re-judging get their versions from here too.
import error
import json { Json }
import sql { Row }
import server/db { Page, Tx }
import server/http { Created }
import server/owned
import server/row
import server/row_ids { Id }
import server/verbs { Verbs }
import ./access { Engineer, JointEngineer, Versions }
import ./bolts { BoltCount }
import ./judging { Limits, Version }
import ./names { Name }
import ./timing

pub fn add_routes(edit router: http.Router<Text>) {
  router.change("POST /joints/:joint/versions", publish)
  router.change("POST /joints/:joint/versions/:number/withdraw", withdraw)
  router.read("GET /joints/:joint/versions", list_versions)
  router.read("GET /joints", list_joints)
}

data NewVersion is Json { limits: Limits, bolts: BoltCount? = none, effective_at: Moment? = none }

data Published is Row {
  id: Id<Versions>,
  joint: Text,
  number: Int,
  effective_at: Moment,
  limits: Limits,
  published_at: Moment,
  published_by: Text,
  bolts: Int? = none,
  withdrawn_at: Moment? = none,
  withdrawn_by: Text? = none,
}

Published is Json { writes_null = true }

fn publish(
  engineer: JointEngineer,
  edit tx: Tx,
  joint: Name,
  new: NewVersion,
) -> Created<Published> {
  claim before save(_, _, for_joint, limits, bolts, effective_at, _) {
    for_joint == joint
      and limits == new.limits
      and if new.bolts is some(count) {
        bolts == some(count)
      } else {
        any versions_of(_, of_joint) returned versions {
          of_joint == joint and bolts == judging.inherited_bolts(versions, effective_at)
        }
      }
  }

  // It takes effect when `start_of_version` says, given the clock and its joint's last curve.
  claim before save(_, _, _, _, _, effective_at, published_at) {
    Clock.now returned published_at and any last_curve_of(_, _, of_joint) returned last_curve {
      of_joint == joint
        and timing.start_of_version(new.effective_at, published_at, last_curve)
          == some(effective_at)
    }
  }

  claim if succeeds { save returned _ }

  // Only an empty window, a start that's too early or the database can have it refused.
  claim if fails {
    new.limits.min_torque > new.limits.max_torque
      or new.limits.min_angle > new.limits.max_angle
      or last_curve_of failed _
      or versions_of failed _
      or save failed _
      or any last_curve_of(_, _, of_joint) returned last_curve {
        of_joint == joint
          and any Clock.now returned now {
            timing.start_of_version(new.effective_at, now, last_curve) is none
          }
      }
  }

  Limits { min_torque, max_torque, min_angle, max_angle } = new.limits
  error.check(min_torque <= max_torque, "min_torque is above max_torque", code: "empty_window")
  error.check(min_angle <= max_angle, "min_angle is above max_angle", code: "empty_window")

  now = Clock.now()
  last_curve = last_curve_of(edit tx, engineer.caller, joint)
  effective_at = timing.start_of_version(new.effective_at, now, last_curve)
    else fail error.conflict(
      "a version can't take effect in the past, or at or before a tightening that's on file",
      code: "backdated",
    )

  bolts: Int? = new.bolts else judging.inherited_bolts(versions_of(edit tx, joint), effective_at)
  Created(save(edit tx, engineer, joint, new.limits, bolts, effective_at, published_at: now))
}

fn withdraw(engineer: JointEngineer, edit tx: Tx, joint: Name, number: Int) -> Published {
  // The version that's named is withdrawn by the caller, and only if it hadn't been.
  claim before save_withdrawal(_, by, for_joint, for_number, _) {
    identical(by, engineer)
      and for_joint == joint
      and for_number == number
      and any find(_, of_joint, of_number) returned found {
        of_joint == joint and of_number == number and found.withdrawn_at is none
      }
  }

  // That's as soon as it may be, given the clock and the last curve that the version judged.
  claim before save_withdrawal(_, _, _, _, withdrawn_at) {
    any last_judged_by(_, _, of_joint, of_number, now) returned last_curve {
      of_joint == joint
        and of_number == number
        and Clock.now returned now
        and withdrawn_at == timing.first_open_moment(now, last_curve)
    }
  }

  claim if succeeds {
    save_withdrawal returned result or (find returned result and result.withdrawn_at is not none)
  }

  // Only an unknown version or the database can have it refused.
  claim if fails {
    find failed _ or last_judged_by failed _ or save_withdrawal failed _
  }

  version = find(edit tx, joint, number)
  if version.withdrawn_at is not none { return version }

  now = Clock.now()
  last_curve = last_judged_by(edit tx, engineer.caller, joint, number, since: now)
  save_withdrawal(edit tx, engineer, joint, number, timing.first_open_moment(now, last_curve))
}

fn list_versions(_: Engineer, joint: Name, paging: owned.Wanted<100>) -> Page<Published> {
  db.page<Published>(access.versions().where("joint = {joint}"), "number", paging.page())
}

data Joint is Json, Row { name: Text, versions: Int }

// A joint needs no setting up, so these are the ones that have a window.
fn list_joints(_: Engineer, paging: owned.Wanted<100>) -> Page<Joint> {
  joints: sql.Rows<Joint> =
    "select joint as name, count(*) as versions from {access.versions()} group by joint"
  db.page<Joint>(joints, "name", paging.page())
}

// ## Statements

// A proof can't see what a statement does. So `publish` and `withdraw` leave theirs to these
// functions, which decide nothing but a new version's number.

pub fn versions_of(edit tx: Tx, joint: Str) -> List<Version> {
  tx.all<Version>("select * from {access.versions()} where joint = {joint}")
}

fn select_version<R: Row>(joint: Str, number: Int) -> sql.Statement<R> {
  "select * from {access.versions()} where joint = {joint} and number = {number}"
}

fn find(edit tx: Tx, joint: Str, number: Int) -> Published {
  error.found(tx.one<Published>(select_version<Published>(joint, number)))
}

// For a route that has no transaction.
pub fn find_version(joint: Str, number: Int) -> Version {
  error.found(db.one<Version>(select_version<Version>(joint, number)))
}

fn last_curve_of(edit tx: Tx, engineer: Engineer, joint: Str) -> Moment? {
  tx.one<Moment>("""
    select tightened_at from {access.curves(engineer)} where joint = {joint}
    order by tightened_at desc limit 1
    """)
}

fn save(
  edit tx: Tx,
  engineer: JointEngineer,
  joint: Str,
  limits: Limits,
  bolts: Int?,
  effective_at: Moment,
  published_at: Moment,
) -> Published {
  versions = access.versions_to_publish(engineer)
  last =
    tx.one<Version>("select * from {versions} where joint = {joint} order by number desc limit 1")
  number = (last?.number else 0) + 1

  Limits { min_torque, max_torque, min_angle, max_angle } = limits
  row.required(tx.execute_one<Published>("""
    insert into {versions} (
      joint, number, effective_at, min_torque, max_torque, min_angle, max_angle,
      published_at, published_by, bolts)
    values (
      {joint}, {number}, {effective_at}, {min_torque}, {max_torque}, {min_angle}, {max_angle},
      {published_at}, {engineer.caller.id}, {bolts})
    returning *
    """))
}

// Only a curve from a fast clock can hold a withdrawal back, so `since` leaves the others unread.
fn last_judged_by(
  edit tx: Tx,
  engineer: Engineer,
  joint: Str,
  number: Int,
  since: Moment,
) -> Moment? {
  tx.one<Moment>("""
    select tightened_at from {access.curves(engineer)}
    where joint = {joint} and version = {number} and tightened_at >= {since}
    order by tightened_at desc limit 1
    """)
}

fn save_withdrawal(
  edit tx: Tx,
  engineer: JointEngineer,
  joint: Str,
  number: Int,
  withdrawn_at: Moment,
) -> Published {
  row.required(tx.execute_one<Published>("""
    update {access.versions_to_withdraw(engineer)}
    set withdrawn_at = {withdrawn_at}, withdrawn_by = {engineer.caller.id}
    where joint = {joint} and number = {number}
    returning *
    """))
}
