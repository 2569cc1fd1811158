// The tables, and the rules that the database keeps about their rows.
import server/api_keys_sql
import server/db
import server/db_rules
import server/idempotency_sql
import server/members_sql
import server/session_sql

pub type Migrations {}

// At startup the server runs any of these that it hasn't run before. To change a table, add a step
// at the end, and never edit one that has run.
pub Migrations is db.Schema {
  steps = [
    db.app_id("ab66873150b14dea"),
    idempotency_sql.create_table,
    members_sql.create_table,
    session_sql.create_table,
    db.step(
      "create_window_version",
      """
        create table window_version (
          id bigserial primary key,
          joint text not null,
          number bigint not null,
          effective_at timestamptz not null,
          min_torque numeric not null,
          max_torque numeric not null,
          min_angle numeric not null,
          max_angle numeric not null,
          published_at timestamptz not null,
          published_by text not null references st_member,
          unique (joint, number),
          constraint window_is_not_empty check (min_torque <= max_torque and min_angle <= max_angle),
          constraint version_is_not_backdated check (effective_at >= published_at))
        """,
    ),
    db_rules.on_update("version_is_never_changed", "window_version", "false"),
    db_rules.on_delete("version_is_never_deleted", "window_version", "false"),
    api_keys_sql.create_table,
    db.step(
      "create_spindle",
      "create table spindle (name text primary key, registered_at timestamptz not null default now())",
    ),
    db.step(
      "create_curve",
      """
        create table curve (
          id bigserial primary key,
          spindle text not null references spindle,
          joint text not null,
          tightened_at timestamptz not null,
          received_at timestamptz not null,
          torques numeric[] not null,
          angles numeric[] not null,
          digest bytea not null,
          final_torque numeric not null,
          final_angle numeric not null,
          verdict text not null check (verdict in ('ok', 'failed', 'unjudged')),
          version bigint,
          foreign key (joint, version) references window_version (joint, number),
          constraint curve_is_filed_once unique (spindle, tightened_at, joint, digest),
          constraint verdict_has_version check ((verdict = 'unjudged') = (version is null)),
          constraint final_is_last_sample check (
            cardinality(torques) > 0 and cardinality(torques) = cardinality(angles)
            and final_torque = torques[cardinality(torques)]
            and final_angle = angles[cardinality(angles)]))
        """,
    ),
    db_rules.on_update("curve_is_never_changed", "curve", "false"),
    db_rules.on_delete("curve_is_never_deleted", "curve", "false"),
  ]
}
