// Sums up many parts at once. This says again, in SQL, what bolts.stet decides for one part, so
// that the database can page through parts by their standing.
import json { Json }
import sql { Row }
import ./access { Engineer }
import ./bolts { Standing }
import ./criteria { Criteria }
import ./judging { Limits, Verdict, Version }
import ./ledger
import ./readings { Reading }

// The counts are of bolts, as they're stored. Only a re-judging has `rejudged_standing`.
pub data Summary {
  part: Text,
  standing: Standing,
  failed: Int,
  unjudged: Int,
  missing: Int,
  rejudged_standing: Standing?,
}

pub Summary is Json
pub Summary is Row

// Each `standing` keeps only the parts that have it, as they're stored or as they're re-judged.
pub data Listing { standing: Standing?, rejudging: Rejudging? = none }
pub data Rejudging { joint: Text, version: Version, standing: Standing? }

data PartOfResult is Row { part: Text? }

// Returns one row for each part that has a matching result. They're summed up one at a time and in
// order, so a page only has to read parts until it's full. `limit 1` keeps Postgres to that plan.
pub fn rows(engineer: Engineer, criteria: Criteria, listing: Listing) -> sql.Rows<Summary> {
  matches = criteria.query(access.curves(engineer)).rows<PartOfResult>()
  stored = as_stored(engineer)
  var listed: sql.Rows<Summary> = """
    select p.part, t.standing, t.failed, t.unjudged, t.missing, null::text as rejudged_standing
    from (select distinct part from {matches} m where part is not null order by part) p
    cross join lateral (select * from {totals(stored)} t where t.part = p.part limit 1) t
    """
  if listing.standing is some(standing) { listed = listed.where("standing = {standing}") }

  rejudging = listing.rejudging else return listed
  rejudged = as_rejudged(stored, rejudging)
  listed = """
    select p.part, p.standing, p.failed, p.unjudged, p.missing, t.standing as rejudged_standing
    from {listed} p
    cross join lateral (select * from {totals(rejudged)} t where t.part = p.part limit 1) t
    """
  if rejudging.standing is some(standing) {
    listed = listed.where("rejudged_standing = {standing}")
  }

  listed
}

// `bolts` is that of the version that gave the verdict.
data Judged is Row {
  part: Text?,
  joint: Text,
  position: Int?,
  tightened_at: Moment,
  received_at: Moment,
  believed_at: Moment,
  final_torque: Reading,
  final_angle: Reading,
  verdict: Verdict,
  bolts: Int?,
}

fn as_stored(engineer: Engineer) -> sql.Rows<Judged> {
  """
    select c.part, c.joint, c."position", c.tightened_at, c.received_at,
      c.believed_at, c.final_torque, c.final_angle, c.verdict, v.bolts
    from {ledger.with_believed_at(access.curves(engineer))} c
    left join {access.versions()} v on v.joint = c.joint and v.number = c.version
    """
}

fn as_rejudged(stored: sql.Rows<Judged>, rejudging: Rejudging) -> sql.Rows<Judged> {
  Rejudging { joint, version, .. } = rejudging
  Limits { min_torque, max_torque, min_angle, max_angle } = version.limits
  """
    select part, joint, "position", tightened_at, received_at, believed_at, final_torque, final_angle,
      case
        when joint <> {joint} then verdict
        when final_torque between {min_torque} and {max_torque}
          and final_angle between {min_angle} and {max_angle} then 'ok'
        else 'failed'
      end as verdict,
      case when joint <> {joint} then bolts else {version.bolts} end as bolts
    from {stored} c
    """
}

data Totals is Row { part: Text, standing: Standing, failed: Int, unjudged: Int, missing: Int }

// The innermost query has a row for each attempt, with the last arrival among its bolt's attempts
// that are dated later. The next has the worst that isn't superseded for each bolt, and the next
// has a row for each joint.
fn totals(attempts: sql.Rows<Judged>) -> sql.Rows<Totals> {
  """
    select part,
      case
        when sum(failed) > 0 then 'failed'
        when sum(unjudged + missing) > 0 then 'incomplete'
        else 'ok'
      end as standing,
      sum(failed)::bigint as failed, sum(unjudged)::bigint as unjudged, sum(missing)::bigint as missing
    from (
      select part,
        count(*) filter (where verdict = 'failed') as failed,
        count(*) filter (where verdict = 'unjudged') as unjudged,
        needed - count(*) filter (where "position" <= needed) as missing
      from (
        select distinct on (part, joint, "position") part, joint, "position", verdict, needed
        from (
          select part, joint, "position", verdict, believed_at,
            coalesce(first_value(bolts) over (partition by part, joint order by tightened_at desc), 0) as needed,
            max(received_at) over (
              partition by part, joint, "position" order by tightened_at desc
              groups between unbounded preceding and 1 preceding) as last_arrival
          from {attempts} a where part is not null
        ) each_attempt
        where last_arrival is null or last_arrival <= believed_at
        order by part, joint, "position", verdict = 'ok', verdict = 'unjudged'
      ) each_bolt
      group by part, joint, needed
    ) each_joint
    group by part
    """
}
