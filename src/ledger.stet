// What the ledger says of each curve, and the rows that searches, exports and lookups read it from.
import format
import json { Json }
import sql { Row }
import ./access { Curves }
import ./judging { Sample, Verdict }
import ./readings { Limit, Reading }

// What the ledger says of one curve. `version` is the number of the version that judged it.
pub data Entry {
  id: Int,
  spindle: Text,
  joint: Text,
  tightened_at: Moment,
  received_at: Moment,
  final_torque: Reading,
  final_angle: Reading,
  verdict: Verdict,
  version: Int?,
  part: Text? = none,
  position: Int? = none,
}

pub Entry is Json { writes_null = true }
pub Entry is Row

pub fn Entry.final(self) -> Sample { Sample { torque: @final_torque, angle: @final_angle } }

pub const entry_columns: Sql = """
  id, spindle, joint, tightened_at, received_at, final_torque, final_angle, verdict, version,
  part, "position"
  """

// An entry never changes, but a later attempt at its bolt can supersede it.
pub data Result { entry: Entry, superseded: Bool }
pub Result is Row

pub data ShownResult { entry: format.Flat<Entry>, superseded: Bool }
pub ShownResult is Json

pub fn Result.shown(self) -> ShownResult {
  ShownResult { entry: format.Flat(@entry), superseded: @superseded }
}

// `believed_at` is when the curve counts as tightened, for asking whether another arrived after
// that.
pub data Believed { entry: Entry, believed_at: Moment }
pub Believed is Row

// This and `results` say again, in SQL, what bolts.stet decides of superseding.
pub fn with_believed_at(curves: sql.Rows<Curves>) -> sql.Rows<Believed> {
  """
    select {entry_columns},
      case when received_at - tightened_at between interval '0' and interval '365 days'
        then tightened_at else received_at end as believed_at
    from {curves}
    """
}

// Whether `later` is at the bolt of `c`, and is dated after it. With a plain `=` on the part,
// Postgres would drop that from the orders below, and might walk another index, or the table.
const is_dated_later: Sql = """
  later.part = any(array[c.part]) and later.joint = c.joint and later."position" = c."position"
    and later.tightened_at > c.tightened_at
  """

// A stuck scanner can give a bolt any number of attempts, and each mustn't read them all. The last
// by date nearly always settles it. If not, the next few do, since clocks run forward.
pub fn results(curves: sql.Rows<Curves>) -> sql.Rows<Result> {
  """
    select {entry_columns}, c.part is not null and (
        select case when later.received_at > c.believed_at then true else (
          select true from {curves} later
          where {is_dated_later} and later.received_at > c.believed_at
          order by later.part, later.tightened_at limit 1) end
        from {curves} later where {is_dated_later}
        order by later.part desc, later.tightened_at desc limit 1
      ) is true as superseded
    from {with_believed_at(curves)} c
    """
}

// The limits are those that judged the curve, or none if it's unjudged.
pub data ResultWithLimits {
  entry: Entry,
  superseded: Bool,
  min_torque: Limit?,
  max_torque: Limit?,
  min_angle: Limit?,
  max_angle: Limit?,
}

pub ResultWithLimits is Row

// Every search filters and sorts these rows, and an export shows them.
pub fn results_with_limits(curves: sql.Rows<Curves>) -> sql.Rows<ResultWithLimits> {
  """
    select r.*, v.min_torque, v.max_torque, v.min_angle, v.max_angle
    from {results(curves)} r
    left join {access.versions()} v on v.joint = r.joint and v.number = r.version
    """
}
