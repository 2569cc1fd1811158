// Helpers that write straight to a scene's database, as another program would.
import json { Json }
import sql
import server/db
import server/test_db

pub fn is_accepted(statement: Sql) -> Bool {
  with db.Pool = db.new_pool(), db.Db = test_db.of_scene() {
    db.transaction(tx => tx.execute(db.unchecked<sql.Statement>(statement))) catch _ {
      return false
    }
  }

  true
}

// The fields are the table's columns. Numbers, arrays and bytes are as Postgres writes them.
pub data CurveRow {
  id: Int? = none,
  spindle: Text = "s1",
  joint: Text = "hub",
  tightened_at: Moment,
  received_at: Moment? = none,
  torques: Text? = none,
  angles: Text? = none,
  digest: Text? = none,
  final_torque: Text = "45",
  final_angle: Text = "90",
  verdict: Text = "unjudged",
  version: Int? = none,
  part: Text? = none,
  position: Int? = none,
}

CurveRow is Json

// Unless a row says otherwise, it gets the next id and a digest of its own, is received now, and
// has just its final sample. No column is listed, so this also suits an earlier release's table.
pub fn insert_curves(rows: [CurveRow]) -> Sql {
  """
    insert into curve
    select filled.* from jsonb_array_elements({json.encode(rows)}::jsonb) given,
      jsonb_populate_record(null::curve, jsonb_build_object(
        'id', nextval('curve_id_seq'), 'digest', uuid_send(gen_random_uuid()), 'received_at', now(),
        'torques', array[given ->> 'final_torque'], 'angles', array[given ->> 'final_angle']
      ) || given) filled
    """
}

pub fn CurveRow.is_accepted(self) -> Bool { is_accepted(insert_curves([self])) }

// Their dates are a second apart, from just after `start`. `part_of` is given each one's number,
// from 1.
pub fn insert_series(count: Size, start: Moment, part_of: fn(Int) -> Text) -> Sql {
  insert_curves(List.filled_by(count, i => {
    CurveRow { tightened_at: start + 1s * (i + 1), part: part_of(i + 1), position: 1 }
  }))
}
