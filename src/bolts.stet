// The rules that give each bolt its verdict, and a part its standing. They're pure, and their
// claims don't speak of any order of the list of attempts, so only the attempts' times can matter.
// This file states them, bolts_steps.stet has the code that follows them, and bolts_proof.stet has
// the lemmas.
part bolts_steps, bolts_proof

import json { Json }
import sql { Row }
import ./judging { Verdict }

const max_bolts = 999

pub type Position = Int where 1 <= it <= max_bolts

// A version's `bolts`. On a part, its joint needs that many, at the positions from 1 up.
pub type BoltCount = Int where 1 <= it <= max_bolts

// One of a part's bolts.
pub data Bolt { joint: Text, position: Int }

// One of a part's curves. `bolts` is that of the version that judged it, or 0 if there's none.
pub data Attempt {
  bolt: Bolt,
  tightened_at: Moment,
  received_at: Moment,
  verdict: Verdict,
  bolts: Int,
}

pub type BoltVerdict = ok | failed | unjudged | missing
pub BoltVerdict is Json

pub type Standing = ok | incomplete | failed
pub Standing is Json
pub Standing is Row

// `counted` has the attempts that aren't superseded.
pub data Assessment { standing: Standing, verdicts: Map<Bolt, BoltVerdict>, counted: Set<Attempt> }

// ## Which attempts count

spec fn is_over_a_year_late(attempt: Attempt) -> Bool {
  attempt.received_at.micros() - attempt.tightened_at.micros() > 365 * 86_400 * 1_000_000
}

// As far as the ledger can tell.
spec fn has_true_clock(attempt: Attempt) -> Bool {
  attempt.tightened_at <= attempt.received_at and not is_over_a_year_late(attempt)
}

spec fn supersedes(later: Attempt, attempt: Attempt) -> Bool {
  later.bolt == attempt.bolt
    and later.tightened_at > attempt.tightened_at
    and later.received_at
      > if has_true_clock(attempt) { attempt.tightened_at } else { attempt.received_at }
}

// Whether `attempt` is one that isn't superseded.
spec fn counts(attempt: Attempt, attempts: [Attempt]) -> Bool {
  every other in attempts { not supersedes(other, attempt) }
}

// ## A bolt's verdict

spec fn was_left(bolt: Bolt, verdict: Verdict, attempts: [Attempt]) -> Bool {
  any attempt in attempts {
    attempt.bolt == bolt and attempt.verdict == verdict and counts(attempt, attempts)
  }
}

spec fn is_latest_on_joint(attempt: Attempt, attempts: [Attempt]) -> Bool {
  every other in attempts {
    other.bolt.joint != attempt.bolt.joint or other.tightened_at <= attempt.tightened_at
  }
}

spec fn is_needed(bolt: Bolt, attempts: [Attempt]) -> Bool {
  any latest in attempts {
    latest.bolt.joint == bolt.joint
      and is_latest_on_joint(latest, attempts)
      and 1 <= bolt.position <= latest.bolts
  }
}

spec fn is_missing(bolt: Bolt, attempts: [Attempt]) -> Bool {
  is_needed(bolt, attempts) and every attempt in attempts { attempt.bolt != bolt }
}

spec fn verdict_of(bolt: Bolt, attempts: [Attempt]) -> BoltVerdict? {
  if was_left(bolt, :failed, attempts) { return :failed }
  if was_left(bolt, :unjudged, attempts) { return :unjudged }
  if was_left(bolt, :ok, attempts) { return :ok }
  if is_missing(bolt, attempts) { :missing } else { none }
}

// ## A part's standing

// Whether the bolt's other curves had all arrived before this one was tightened and filed. A date
// that's over a year old says nothing of when that was.
spec fn is_made_last(attempt: Attempt, attempts: [Attempt]) -> Bool {
  every other in attempts {
    other == attempt
      or other.bolt != attempt.bolt
      or (other.received_at < attempt.received_at
        and (other.received_at < attempt.tightened_at or is_over_a_year_late(attempt)))
  }
}

// Takes all of one part's attempts, in any order.
pub fn assess(attempts: [Attempt]) -> Assessment {
  claim every attempt in attempts { result.counted.has(attempt) == counts(attempt, attempts) }
  claim every bolt: Bolt { result.verdicts.get(bolt) == verdict_of(bolt, attempts) }

  claim (result.standing == :failed)
    == any attempt in attempts { counts(attempt, attempts) and attempt.verdict == :failed }

  claim (result.standing == :ok)
    == ((every bolt: Bolt { not is_missing(bolt, attempts) })
      and every attempt in attempts { not counts(attempt, attempts) or attempt.verdict == :ok })

  // The harm: a part passes though one of its bolts has never been tightened within limits.
  claim if result.standing == :ok {
    every attempt in attempts {
      any good in attempts {
        good.bolt == attempt.bolt
          and good.verdict == :ok
          and good.tightened_at >= attempt.tightened_at
      }
    }
  }

  // The harm: a bad attempt is hidden by curves that had all arrived before it was made.
  claim every bad in attempts {
    if bad.verdict != :ok and is_made_last(bad, attempts) { result.standing != :ok }
  }

  prove every attempt in attempts {
    any latest in attempts {
      latest.bolt == attempt.bolt
        and latest.tightened_at >= attempt.tightened_at
        and counts(latest, attempts)
    }
  } by {
    the_latest_counts(attempt, attempts)
  }

  counted = not_superseded(attempts)
  verdicts = verdicts_of(attempts, counted)
  standing: Standing = if verdicts.any((_, verdict) => verdict == :failed) {
    :failed
  } else if verdicts.all((_, verdict) => verdict == :ok) {
    :ok
  } else {
    :incomplete
  }

  Assessment { standing, verdicts, counted }
}
