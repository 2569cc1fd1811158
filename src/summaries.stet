// Sums up many parts at once. This says again, in SQL, what bolts.stet decides for one part, so
// that the database can page through parts by their standing.
import json { Json }
import sql { Row }
import ./access { Engineer }
import ./bolts { Standing }
import ./judging { Verdict }

// The counts are of bolts.
pub data Summary { part: Text, standing: Standing, failed: Int, unjudged: Int, missing: Int }
pub Summary is Json
pub Summary is Row

// The part of a result that matches a search.
pub data Match { part: Text? }
pub Match is Row

// Keeps only the parts that have this standing.
pub data Listing { standing: Standing? = none }

// Returns one row for each part that `matches` names. They're summed up one at a time and in order,
// so a page only has to read parts until it's full. `limit 1` keeps Postgres to that plan.
pub fn rows(engineer: Engineer, matches: sql.Rows<Match>, listing: Listing) -> sql.Rows<Summary> {
  var listed: sql.Rows<Summary> = """
    select p.part, s.standing, s.failed, s.unjudged, s.missing
    from (select distinct part from {matches} m where part is not null order by part) p
    cross join lateral (select * from {summed_up(as_stored(engineer))} s where s.part = p.part limit 1) s
    """
  if listing.standing is some(standing) { listed = listed.where("standing = {standing}") }
  listed
}

// `bolts` is that of the version that gave the verdict.
data Judged is Row {
  part: Text?,
  joint: Text,
  position: Int?,
  tightened_at: Moment,
  verdict: Verdict,
  bolts: Int?,
}

fn as_stored(engineer: Engineer) -> sql.Rows<Judged> {
  """
    select c.part, c.joint, c."position", c.tightened_at, c.verdict, v.bolts
    from {access.curves(engineer)} c
    left join {access.versions()} v on v.joint = c.joint and v.number = c.version
    """
}

// The innermost query has a row for each bolt that has a curve: its latest attempt, or the worst of
// those that tie. The next has one for each joint.
fn summed_up(attempts: sql.Rows<Judged>) -> sql.Rows<Summary> {
  """
    select part,
      case
        when sum(failed) > 0 then 'failed'
        when sum(unjudged + missing) > 0 then 'incomplete'
        else 'ok'
      end as standing,
      sum(failed)::bigint as failed, sum(unjudged)::bigint as unjudged, sum(missing)::bigint as missing
    from (
      select part,
        count(*) filter (where verdict = 'failed') as failed,
        count(*) filter (where verdict = 'unjudged') as unjudged,
        needed - count(*) filter (where "position" <= needed) as missing
      from (
        select distinct on (part, joint, "position") part, joint, "position", verdict,
          coalesce(first_value(bolts) over (partition by part, joint order by tightened_at desc), 0) as needed
        from {attempts} a where part is not null
        order by part, joint, "position", tightened_at desc, verdict = 'ok', verdict = 'unjudged'
      ) each_bolt
      group by part, joint, needed
    ) each_joint
    group by part
    """
}
