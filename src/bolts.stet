// The rules that give each bolt its verdict, and a part its standing. They're pure, and their
// claims don't speak of any order of the attempts, so the order of arrival can't matter.
import json { Json }
import sql { Row }
import ./judging { Verdict }

pub type Position = Int where 1 <= it <= 999

// One of a part's bolts.
pub data Bolt { joint: Text, position: Int }

// One of a part's curves. By the version that judged it, its joint needs positions 1 to `needed`.
pub data Attempt {
  bolt: Bolt,
  tightened_at: Moment,
  received_at: Moment,
  verdict: Verdict,
  needed: Int,
}

pub type BoltVerdict = ok | failed | unjudged | missing
pub BoltVerdict is Json

pub type Standing = ok | incomplete | failed
pub Standing is Json
pub Standing is Row

// Whether `attempt` is one that isn't superseded.
spec fn counts(attempt: Attempt, attempts: [Attempt]) -> Bool {
  every other in attempts {
    other.bolt != attempt.bolt or other.tightened_at <= attempt.tightened_at
  }
}

spec fn was_left(bolt: Bolt, verdict: Verdict, attempts: [Attempt]) -> Bool {
  any attempt in attempts {
    attempt.bolt == bolt and attempt.verdict == verdict and counts(attempt, attempts)
  }
}

spec fn is_latest_on_joint(attempt: Attempt, attempts: [Attempt]) -> Bool {
  every other in attempts {
    other.bolt.joint != attempt.bolt.joint or other.tightened_at <= attempt.tightened_at
  }
}

spec fn is_needed(bolt: Bolt, attempts: [Attempt]) -> Bool {
  any latest in attempts {
    latest.bolt.joint == bolt.joint
      and is_latest_on_joint(latest, attempts)
      and 1 <= bolt.position <= latest.needed
  }
}

spec fn is_missing(bolt: Bolt, attempts: [Attempt]) -> Bool {
  is_needed(bolt, attempts) and every attempt in attempts { attempt.bolt != bolt }
}

spec fn verdict_of(bolt: Bolt, attempts: [Attempt]) -> BoltVerdict? {
  if was_left(bolt, :failed, attempts) { return :failed }
  if was_left(bolt, :unjudged, attempts) { return :unjudged }
  if was_left(bolt, :ok, attempts) { return :ok }
  if is_missing(bolt, attempts) { :missing } else { none }
}

// Whether the bolt's other curves had all arrived before this one was tightened and filed. A date
// that's over a year old says nothing of when that was.
spec fn is_made_last(attempt: Attempt, attempts: [Attempt]) -> Bool {
  every other in attempts {
    other == attempt
      or other.bolt != attempt.bolt
      or (other.received_at < attempt.received_at
        and (other.received_at < attempt.tightened_at or is_over_a_year_late(attempt)))
  }
}

spec fn is_over_a_year_late(attempt: Attempt) -> Bool {
  attempt.received_at.micros() - attempt.tightened_at.micros() > 365 * 86_400 * 1_000_000
}

pub data Assessment { standing: Standing, verdicts: Map<Bolt, BoltVerdict> }

// Takes all of one part's attempts, in any order.
pub fn assess(attempts: [Attempt]) -> Assessment {
  claim every bolt: Bolt { result.verdicts.get(bolt) == verdict_of(bolt, attempts) }

  claim (result.standing == :failed)
    == any attempt in attempts { counts(attempt, attempts) and attempt.verdict == :failed }

  claim (result.standing == :ok)
    == ((every bolt: Bolt { not is_missing(bolt, attempts) })
      and every attempt in attempts { not counts(attempt, attempts) or attempt.verdict == :ok })

  // The harm: a part passes though one of its bolts has never been tightened within limits.
  claim if result.standing == :ok {
    every attempt in attempts {
      any good in attempts {
        good.bolt == attempt.bolt
          and good.verdict == :ok
          and good.tightened_at >= attempt.tightened_at
      }
    }
  }

  // The harm: a bad attempt is hidden by curves that had all arrived before it was made.
  claim every bad in attempts {
    if bad.verdict != :ok and is_made_last(bad, attempts) { result.standing != :ok }
  }

  verdicts = verdicts_of(attempts)
  standing: Standing = if verdicts.any((_, verdict) => verdict == :failed) {
    :failed
  } else if verdicts.all((_, verdict) => verdict == :ok) {
    :ok
  } else {
    :incomplete
  }

  Assessment { standing, verdicts }
}

fn verdicts_of(attempts: [Attempt]) -> Map<Bolt, BoltVerdict> {
  claim every bolt: Bolt { result.get(bolt) == verdict_of(bolt, attempts) }

  var verdicts = Map<Bolt, BoltVerdict>()
  deciding = deciding_attempts(attempts)
  for bolt, attempt in deciding {
    invariant every other: Bolt {
      verdicts.get(other)
        == if _rest.has(other) {
          none
        } else {
          deciding.get(other).map(done => as_bolts(done.verdict))
        }
    }

    verdicts[bolt] = as_bolts(attempt.verdict)
  }

  spec tightened = verdicts
  needed = needed_bolts(attempts)
  for bolt in needed {
    invariant every other: Bolt {
      verdicts.get(other)
        == if needed.has(other) and not _rest.has(other) and not tightened.has(other) {
          some(:missing)
        } else {
          tightened.get(other)
        }
    }

    if not verdicts.has(bolt) { verdicts[bolt] = :missing }
  }

  verdicts
}

table as_bolts(verdict: Verdict) -> BoltVerdict {
  :ok       => :ok
  :failed   => :failed
  :unjudged => :unjudged
}

table severity(verdict: Verdict) -> Int {
  :ok       => 0
  :unjudged => 1
  :failed   => 2
}

fn Attempt.rank(self) -> (Moment, Int) { (@tightened_at, severity(@verdict)) }

// Returns each bolt's latest attempt, or the worst of those that tie.
fn deciding_attempts(attempts: [Attempt]) -> Map<Bolt, Attempt> {
  claim every bolt, chosen in result { chosen.bolt == bolt and attempts.has(chosen) }
  claim every attempt in attempts {
    result.get(attempt.bolt) is some(chosen) and attempt.rank() <= chosen.rank()
  }

  var deciding = Map<Bolt, Attempt>()
  for attempt in attempts {
    if deciding.get(attempt.bolt) is some(held) and attempt.rank() <= held.rank() { continue }
    deciding[attempt.bolt] = attempt
  }

  deciding
}

fn needed_bolts(attempts: [Attempt]) -> Set<Bolt> {
  claim every bolt: Bolt { result.has(bolt) == is_needed(bolt, attempts) }

  var needed = Set<Bolt>()
  joints = latest_on_joints(attempts)
  for joint, latest in joints {
    invariant every bolt: Bolt {
      needed.has(bolt)
        == (not _rest.has(bolt.joint)
          and joints.get(bolt.joint) is some(done)
          and 1 <= bolt.position <= done.needed)
    }

    spec before = needed
    for index in 0..latest.needed {
      invariant every bolt: Bolt {
        needed.has(bolt)
          == (before.has(bolt) or (bolt.joint == joint and 1 <= bolt.position <= index))
      }

      needed.add(Bolt { joint, position: index + 1 })
    }
  }

  needed
}

// Curves that tie on a joint were judged by the same version, but this doesn't rely on that.
fn latest_on_joints(attempts: [Attempt]) -> Map<Text, Attempt> {
  claim every joint, chosen in result { chosen.bolt.joint == joint and attempts.has(chosen) }
  claim every attempt in attempts {
    result.get(attempt.bolt.joint) is some(chosen)
      and (attempt.tightened_at, attempt.needed) <= (chosen.tightened_at, chosen.needed)
  }

  var latest = Map<Text, Attempt>()
  for attempt in attempts {
    if latest.get(attempt.bolt.joint) is some(held)
        and (attempt.tightened_at, attempt.needed) <= (held.tightened_at, held.needed) {
      continue
    }

    latest[attempt.bolt.joint] = attempt
  }

  latest
}
