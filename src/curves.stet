// Spindles file their curves. Each is judged once, in the transaction that saves it.
import error
import json { Json }
import sha256
import server/db { Tx }
import server/http { Response, SignedIn }
import server/row
import server/verbs { Verbs }
import ./access
import ./bolts { Position }
import ./judging { Judgement, Sample }
import ./ledger { Entry, entry_columns }
import ./names { Name }
import ./timing
import ./windows

pub fn add_routes(edit router: http.Router<Text>) {
  // A spindle may never send a curve again, so one that has arrived is saved even if it hangs up.
  // On a slow machine, filing the largest can take more than the usual 250 ms.
  from_spindles = http.Options {
    caller_kinds: ["device"],
    max_body: 2_000_000,
    slow: :finish,
    cpu: 2s,
  }

  router.with(from_spindles, group => {
    // A repeat is known by its contents, which unlike an idempotency key don't expire.
    group.change("POST /spindles/:spindle/curves", file_curve, key: :ignored)
  })
}

type Samples = List<Sample> where not it.is_empty(), "can't be empty"

data NewCurve {
  joint: Name,
  tightened_at: Moment,
  samples: Samples,
  part: Name? = none,
  position: Position? = none,
} where (part is none) == (position is none), "needs both a part and a position, or neither"

NewCurve is Json

// Replies 201 for a new curve, and 200 with the first entry for one that's sent again.
fn file_curve(caller: SignedIn<Text>, edit tx: Tx, spindle: Str, new: NewCurve) -> Response {
  // The curve is saved as it was sent, for the spindle that was admitted, and with the verdict that
  // `judge` gives its last sample under its joint's versions.
  claim before save(_, filer, curve, _, _, _) {
    filer.name == spindle and access.admit_spindle(named: spindle) returned _ and curve == new
  }

  claim before save(_, _, _, _, final, judgement) {
    new.samples.last() == some(final) and any windows.versions_of(_, joint) returned versions {
      joint == new.joint and judgement == judging.judge(versions, new.tightened_at, final)
    }
  }

  claim before save(_, _, _, received_at, _, _) {
    Clock.now returned received_at and not timing.is_in_the_future(new.tightened_at, received_at)
  }

  // A spindle is only told that its curve is filed once it has been saved.
  claim if succeeds { save returned _ }

  // Only its key, its clock or the database can have it refused.
  claim if fails {
    access.admit_spindle failed _
      or windows.versions_of failed _
      or save failed _
      or any Clock.now returned now { timing.is_in_the_future(new.tightened_at, now) }
  }

  filer = access.admit_spindle(edit tx, caller, spindle)

  now = Clock.now()
  if timing.is_in_the_future(new.tightened_at, now) {
    fail error.new(422, "tightened_at is in the future, so check the clock", code: "in_the_future")
  }

  final = new.samples[new.samples.size - 1]
  judgement = judging.judge(windows.versions_of(edit tx, new.joint), new.tightened_at, final)
  match save(edit tx, filer, new, now, final, judgement) {
    :added(entry) => http.json(201, json.encode(entry))
    :on_file(first) => http.json(200, json.encode(first))
  }
}

type Saved = added(Entry) | on_file(Entry)

// A proof can't see what a statement does, so this has the statements, and decides nothing.
fn save(
  edit tx: Tx,
  filer: access.Spindle,
  new: NewCurve,
  received_at: Moment,
  final: Sample,
  judgement: Judgement,
) -> Saved {
  curves = access.curves_of(filer)
  (torques, angles) = (new.samples.map(each => each.torque), new.samples.map(each => each.angle))
  digest = digest_of(new.samples) + place_of(new)
  added = tx.execute_one<Entry>("""
    insert into {curves} (
      spindle, joint, tightened_at, received_at, torques, angles, digest,
      final_torque, final_angle, verdict, version, part, "position")
    values (
      {filer.name}, {new.joint}, {new.tightened_at}, {received_at},
      {torques}::numeric[], {angles}::numeric[], {digest},
      {final.torque}::numeric, {final.angle}::numeric, {judgement.verdict}, {judgement.version},
      {new.part}, {new.position})
    on conflict (spindle, tightened_at, joint, digest) do nothing
    returning {entry_columns}
    """)
  if added is some(entry) { return :added(entry) }

  :on_file(row.required(tx.one<Entry>("""
    select {entry_columns} from {curves}
    where tightened_at = {new.tightened_at} and joint = {new.joint} and digest = {digest}
    """)))
}

// Digests are stored, so if this changed, a curve that was sent again would be filed twice.
fn digest_of(samples: [Sample]) -> List<u8> {
  var bytes = List<u8>()
  for sample in samples {
    bytes.put_be64(u64.wrap(sample.torque.floor.units))
    bytes.put_be64(u64.wrap(sample.angle.floor.units))
  }

  // A curve that needs only three places has no more than that, like those that are on file.
  if samples.any(sample => sample.torque.rest > 0 or sample.angle.rest > 0) {
    for sample in samples {
      for rest in [sample.torque.rest, sample.angle.rest] {
        bytes.put_be64(u64.wrap(rest >> 64))
        bytes.put_be64(u64.wrap(rest))
      }
    }

    bytes.push(0)  // An odd length keeps the rests from passing for more samples of such a curve.
  }

  copy sha256.sha256(bytes)[..]
}

// This is stored after the digest, so that a repeat has to match in its part and position too. It's
// empty for a curve that has neither, like those that earlier releases filed.
fn place_of(new: NewCurve) -> List<u8> {
  (some(part), some(position)) = (new.part, new.position) else return []
  "{part}/{position}".into_bytes()
}
