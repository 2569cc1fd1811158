// The tables, and the rules that the database keeps about their rows.
import server/api_keys_sql
import server/db
import server/db_rules
import server/idempotency_sql
import server/members_sql
import server/session_sql

pub type Migrations {}

// At startup the server runs any of these that it hasn't run before. To change a table, add a step
// at the end, and never edit one that has run.
pub Migrations is db.Schema {
  steps = [
    db.app_id("ab66873150b14dea"),
    idempotency_sql.create_table,
    members_sql.create_table,
    session_sql.create_table,
    db.step(
      "create_window_version",
      """
        create table window_version (
          id bigserial primary key,
          joint text not null,
          number bigint not null,
          effective_at timestamptz not null,
          min_torque numeric not null,
          max_torque numeric not null,
          min_angle numeric not null,
          max_angle numeric not null,
          published_at timestamptz not null,
          published_by text not null references st_member,
          unique (joint, number),
          constraint window_is_not_empty check (min_torque <= max_torque and min_angle <= max_angle),
          constraint version_is_not_backdated check (effective_at >= published_at))
        """,
    ),
    db_rules.on_update("version_is_never_changed", "window_version", "false"),
    db_rules.on_delete("version_is_never_deleted", "window_version", "false"),
    api_keys_sql.create_table,
    db.step(
      "create_spindle",
      "create table spindle (name text primary key, registered_at timestamptz not null default now())",
    ),
    db.step(
      "create_curve",
      """
        create table curve (
          id bigserial primary key,
          spindle text not null references spindle,
          joint text not null,
          tightened_at timestamptz not null,
          received_at timestamptz not null,
          torques numeric[] not null,
          angles numeric[] not null,
          digest bytea not null,
          final_torque numeric not null,
          final_angle numeric not null,
          verdict text not null check (verdict in ('ok', 'failed', 'unjudged')),
          version bigint,
          foreign key (joint, version) references window_version (joint, number),
          constraint curve_is_filed_once unique (spindle, tightened_at, joint, digest),
          constraint verdict_has_version check ((verdict = 'unjudged') = (version is null)),
          constraint final_is_last_sample check (
            cardinality(torques) > 0 and cardinality(torques) = cardinality(angles)
            and final_torque = torques[cardinality(torques)]
            and final_angle = angles[cardinality(angles)]))
        """,
    ),
    db_rules.on_update("curve_is_never_changed", "curve", "false"),
    db_rules.on_delete("curve_is_never_deleted", "curve", "false"),
    db.step(
      "index_curve_by_joint",
      "create index curve_by_joint on curve (joint, tightened_at, id)",
    ),

    // These three say again what judging.stet and timing.stet decide. So a slip in the code that
    // feeds those, or a write by another program, can't save a wrong verdict.
    db_rules.on_insert(
      "curve_has_version_in_force",
      "curve",
      """
        new.version is not distinct from (
          select number from window_version
          where joint = new.joint and effective_at <= new.tightened_at
          order by effective_at desc, number desc limit 1)
        """,
    ),
    db_rules.on_insert(
      "verdict_follows_limits",
      "curve",
      """
        (new.verdict = 'ok') = exists (
          select 1 from window_version
          where joint = new.joint and number = new.version
            and new.final_torque between min_torque and max_torque
            and new.final_angle between min_angle and max_angle)
        """,
    ),
    db_rules.on_insert(
      "version_follows_filed_curves",
      "window_version",
      "not exists (select 1 from curve where joint = new.joint and tightened_at >= new.effective_at)",
    ),
    db.step(
      "index_curve_for_searches",
      """
        create index curve_by_time on curve (tightened_at, id);
        create index curve_by_verdict on curve (verdict, tightened_at, id)
        """,
    ),
    db.step(
      "create_saved_search",
      """
        create table saved_search (
          owner_id text not null references st_member,
          name text not null,
          filter text not null,
          sort text not null,
          primary key (owner_id, name))
        """,
    ),

    // A check passes on a null, so `final_is_last_sample` alone lets in any final values if the
    // last sample is null or isn't where it looks. `not valid` skips the stored rows, which can't
    // change.
    db.step(
      "samples_are_plain_lists",
      """
        alter table curve add constraint samples_are_plain_lists check (
          array_ndims(torques) = 1 and array_lower(torques, 1) = 1
          and array_ndims(angles) = 1 and array_lower(angles, 1) = 1
          and array_position(torques, null) is null and array_position(angles, null) is null)
        not valid
        """,
    ).ignorable(),

    // Parts are listed in ASCII order, whatever the database's locale is.
    db.step(
      "add_curve_part",
      """
        alter table curve add column part text collate "C", add column position bigint,
        add constraint part_has_position check (
          (part is null) = (position is null) and position between 1 and 999)
        not valid
        """,
    ),
    db.step(
      "index_curve_by_bolt",
      """
        create index concurrently if not exists curve_by_bolt
        on curve (part, joint, position, tightened_at) where part is not null
        """,
    ),
    db.step(
      "add_version_bolts",
      "alter table window_version add column bolts bigint check (bolts between 1 and 999)",
    ),
    db.step(
      "add_version_withdrawal",
      """
        alter table window_version
        add column withdrawn_at timestamptz, add column withdrawn_by text references st_member,
        add constraint withdrawal_has_author check ((withdrawn_at is null) = (withdrawn_by is null))
        """,
    ),

    // Each step commits by itself, so a rule is added before the one that it replaces is dropped.
    db_rules.on_insert(
      "curve_has_live_version_in_force",
      "curve",
      """
        new.version is not distinct from (
          select number from window_version
          where joint = new.joint and effective_at <= new.tightened_at
            and (withdrawn_at is null or withdrawn_at > new.tightened_at)
          order by effective_at desc, number desc limit 1)
        """,
    ),
    db_rules.drop("curve_has_version_in_force"),
    db_rules.on_update(
      "version_is_only_withdrawn",
      "window_version",
      """
        old.withdrawn_at is null and new.withdrawn_at is not null
        and (new.id, new.joint, new.number, new.effective_at, new.published_at, new.published_by)
          = (old.id, old.joint, old.number, old.effective_at, old.published_at, old.published_by)
        and (new.min_torque, new.max_torque, new.min_angle, new.max_angle)
          = (old.min_torque, old.max_torque, old.min_angle, old.max_angle)
        and new.bolts is not distinct from old.bolts
        """,
    ),
    db_rules.on_update(
      "withdrawal_follows_filed_curves",
      "window_version",
      """
        not exists (
          select 1 from curve
          where joint = new.joint and version = new.number and tightened_at >= new.withdrawn_at)
        """,
    ),
    db_rules.drop("version_is_never_changed"),
  ]
}
