// The rules that give each bolt its verdict, and a part its standing. They're pure, and their
// claims don't speak of any order of the list of attempts, so only the attempts' times can matter.
import json { Json }
import sql { Row }
import ./judging { Verdict }

pub type Position = Int where 1 <= it <= 999

// One of a part's bolts.
pub data Bolt { joint: Text, position: Int }

// One of a part's curves. By the version that judged it, its joint needs positions 1 to `needed`.
pub data Attempt {
  bolt: Bolt,
  tightened_at: Moment,
  received_at: Moment,
  verdict: Verdict,
  needed: Int,
}

pub type BoltVerdict = ok | failed | unjudged | missing
pub BoltVerdict is Json

pub type Standing = ok | incomplete | failed
pub Standing is Json
pub Standing is Row

// A curve that's dated further back than this is taken to be from a clock that was reset.
const max_lateness = 24h * 365

// When the attempt counts as tightened, for asking whether another curve arrived after that.
fn Attempt.believed_at(self) -> Moment {
  claim result == if has_true_clock(self) { @tightened_at } else { @received_at }

  lateness = @received_at - @tightened_at
  if 0s <= lateness <= max_lateness { @tightened_at } else { @received_at }
}

spec fn is_over_a_year_late(attempt: Attempt) -> Bool {
  attempt.received_at.micros() - attempt.tightened_at.micros() > 365 * 86_400 * 1_000_000
}

// As far as the ledger can tell.
spec fn has_true_clock(attempt: Attempt) -> Bool {
  attempt.tightened_at <= attempt.received_at and not is_over_a_year_late(attempt)
}

spec fn supersedes(later: Attempt, attempt: Attempt) -> Bool {
  later.bolt == attempt.bolt
    and later.tightened_at > attempt.tightened_at
    and later.received_at
      > if has_true_clock(attempt) { attempt.tightened_at } else { attempt.received_at }
}

// Whether `attempt` is one that isn't superseded.
spec fn counts(attempt: Attempt, attempts: [Attempt]) -> Bool {
  every other in attempts { not supersedes(other, attempt) }
}

spec fn was_left(bolt: Bolt, verdict: Verdict, attempts: [Attempt]) -> Bool {
  any attempt in attempts {
    attempt.bolt == bolt and attempt.verdict == verdict and counts(attempt, attempts)
  }
}

spec fn is_latest_on_joint(attempt: Attempt, attempts: [Attempt]) -> Bool {
  every other in attempts {
    other.bolt.joint != attempt.bolt.joint or other.tightened_at <= attempt.tightened_at
  }
}

spec fn is_needed(bolt: Bolt, attempts: [Attempt]) -> Bool {
  any latest in attempts {
    latest.bolt.joint == bolt.joint
      and is_latest_on_joint(latest, attempts)
      and 1 <= bolt.position <= latest.needed
  }
}

spec fn is_missing(bolt: Bolt, attempts: [Attempt]) -> Bool {
  is_needed(bolt, attempts) and every attempt in attempts { attempt.bolt != bolt }
}

spec fn verdict_of(bolt: Bolt, attempts: [Attempt]) -> BoltVerdict? {
  if was_left(bolt, :failed, attempts) { return :failed }
  if was_left(bolt, :unjudged, attempts) { return :unjudged }
  if was_left(bolt, :ok, attempts) { return :ok }
  if is_missing(bolt, attempts) { :missing } else { none }
}

// Whether the bolt's other curves had all arrived before this one was tightened and filed. A date
// that's over a year old says nothing of when that was.
spec fn is_made_last(attempt: Attempt, attempts: [Attempt]) -> Bool {
  every other in attempts {
    other == attempt
      or other.bolt != attempt.bolt
      or (other.received_at < attempt.received_at
        and (other.received_at < attempt.tightened_at or is_over_a_year_late(attempt)))
  }
}

// The harm: a curve supersedes an attempt that was tightened and filed after that curve arrived.
pub proof fn no_curve_supersedes_what_came_after_it(curve: Attempt, attempt: Attempt) {
  require attempt.tightened_at >= curve.received_at and attempt.received_at >= curve.received_at
  claim not supersedes(curve, attempt)
}

// The harm: though every clock is right, a network's delays decide which attempt counts.
pub proof fn with_true_clocks_only_dates_matter(curve: Attempt, attempt: Attempt) {
  require has_true_clock(curve) and has_true_clock(attempt)
  claim supersedes(curve, attempt)
    == (curve.bolt == attempt.bolt and curve.tightened_at > attempt.tightened_at)
}

// `counted` has the attempts that aren't superseded.
pub data Assessment { standing: Standing, verdicts: Map<Bolt, BoltVerdict>, counted: Set<Attempt> }

// Takes all of one part's attempts, in any order.
pub fn assess(attempts: [Attempt]) -> Assessment {
  claim every attempt in attempts { result.counted.has(attempt) == counts(attempt, attempts) }
  claim every bolt: Bolt { result.verdicts.get(bolt) == verdict_of(bolt, attempts) }

  claim (result.standing == :failed)
    == any attempt in attempts { counts(attempt, attempts) and attempt.verdict == :failed }

  claim (result.standing == :ok)
    == ((every bolt: Bolt { not is_missing(bolt, attempts) })
      and every attempt in attempts { not counts(attempt, attempts) or attempt.verdict == :ok })

  // The harm: a part passes though one of its bolts has never been tightened within limits.
  claim if result.standing == :ok {
    every attempt in attempts {
      any good in attempts {
        good.bolt == attempt.bolt
          and good.verdict == :ok
          and good.tightened_at >= attempt.tightened_at
      }
    }
  }

  // The harm: a bad attempt is hidden by curves that had all arrived before it was made.
  claim every bad in attempts {
    if bad.verdict != :ok and is_made_last(bad, attempts) { result.standing != :ok }
  }

  prove every attempt in attempts {
    any latest in attempts {
      latest.bolt == attempt.bolt
        and latest.tightened_at >= attempt.tightened_at
        and counts(latest, attempts)
    }
  } by {
    the_latest_counts(attempt, attempts)
  }

  counted = not_superseded(attempts)
  verdicts = verdicts_of(attempts, counted)
  standing: Standing = if verdicts.any((_, verdict) => verdict == :failed) {
    :failed
  } else if verdicts.all((_, verdict) => verdict == :ok) {
    :ok
  } else {
    :incomplete
  }

  Assessment { standing, verdicts, counted }
}

spec fn are_last_arrivals(last: Map<Bolt, Attempt>, attempts: [Attempt], from: Int) -> Bool {
  (every bolt, chosen in last {
    chosen.bolt == bolt and any i in from..attempts.size { attempts[i] == chosen }
  })
    and every i in from..attempts.size {
      last.get(attempts[i].bolt) is some(chosen) and attempts[i].received_at <= chosen.received_at
    }
}

// Nothing supersedes the attempt with a bolt's latest date, so every bolt has one that counts.
proof fn the_latest_counts(attempt: Attempt, attempts: [Attempt]) {
  require attempts.has(attempt)
  claim any latest in attempts {
    latest.bolt == attempt.bolt
      and latest.tightened_at >= attempt.tightened_at
      and counts(latest, attempts)
  }

  spec found = attempts.filter(each => each.bolt == attempt.bolt).max_by(each => each.tightened_at)
  prove found is some(latest) and counts(latest, attempts)
}

// Goes back through the dates, so that a bolt with thousands of attempts needs only one pass.
fn not_superseded(attempts: [Attempt]) -> Set<Attempt> {
  claim every attempt: Attempt {
    result.has(attempt) == (attempts.has(attempt) and counts(attempt, attempts))
  }

  by_date = attempts.sorted_by(attempt => attempt.tightened_at)
  var counted = Set<Attempt>()

  // For each bolt, the last to arrive of the attempts in `by_date[later..]`.
  var last_arrivals = Map<Bolt, Attempt>(), later = by_date.size
  for at, attempt in reverse by_date {
    invariant at <= later <= by_date.size
    invariant every i in 0..at {
      every j in later..by_date.size { by_date[i].tightened_at < by_date[j].tightened_at }
    }

    invariant are_last_arrivals(last_arrivals, by_date, later)
    invariant every each in counted { by_date.has(each) and counts(each, by_date) }
    invariant every i in at..by_date.size {
      if counts(by_date[i], by_date) { counted.has(by_date[i]) }
    }

    while later > 0 and by_date[later - 1].tightened_at > attempt.tightened_at {
      invariant at < later <= by_date.size
      invariant every j in later..by_date.size { attempt.tightened_at < by_date[j].tightened_at }
      invariant are_last_arrivals(last_arrivals, by_date, later)

      later -= 1
      other = by_date[later]
      if last_arrivals.get(other.bolt) is some(held) and other.received_at <= held.received_at {
        continue
      }

      last_arrivals[other.bolt] = other
    }

    if last_arrivals.get(attempt.bolt) is some(last) and last.received_at > attempt.believed_at() {
      continue
    }

    counted.add(attempt)
  }

  counted
}

fn verdicts_of(attempts: [Attempt], counted: Set<Attempt>) -> Map<Bolt, BoltVerdict> {
  proved require every attempt: Attempt {
    counted.has(attempt) == (attempts.has(attempt) and counts(attempt, attempts))
  }

  proved require every attempt in attempts {
    any latest in counted { latest.bolt == attempt.bolt }
  }

  claim every bolt: Bolt { result.get(bolt) == verdict_of(bolt, attempts) }

  var verdicts = Map<Bolt, BoltVerdict>()
  deciding = deciding_attempts(counted)
  for bolt, attempt in deciding {
    invariant every other: Bolt {
      verdicts.get(other)
        == if _rest.has(other) {
          none
        } else {
          deciding.get(other).map(done => as_bolts(done.verdict))
        }
    }

    verdicts[bolt] = as_bolts(attempt.verdict)
  }

  spec tightened = verdicts
  needed = needed_bolts(attempts)
  for bolt in needed {
    invariant every other: Bolt {
      verdicts.get(other)
        == if needed.has(other) and not _rest.has(other) and not tightened.has(other) {
          some(:missing)
        } else {
          tightened.get(other)
        }
    }

    if not verdicts.has(bolt) { verdicts[bolt] = :missing }
  }

  verdicts
}

table as_bolts(verdict: Verdict) -> BoltVerdict {
  :ok       => :ok
  :failed   => :failed
  :unjudged => :unjudged
}

table severity(verdict: Verdict) -> Int {
  :ok       => 0
  :unjudged => 1
  :failed   => 2
}

fn Attempt.rank(self) -> Int { severity(@verdict) }

// Returns each bolt's worst attempt.
fn deciding_attempts(attempts: Set<Attempt>) -> Map<Bolt, Attempt> {
  claim every bolt, chosen in result { chosen.bolt == bolt and attempts.has(chosen) }
  claim every attempt in attempts {
    result.get(attempt.bolt) is some(chosen) and attempt.rank() <= chosen.rank()
  }

  var deciding = Map<Bolt, Attempt>()
  for attempt in attempts {
    if deciding.get(attempt.bolt) is some(held) and attempt.rank() <= held.rank() { continue }
    deciding[attempt.bolt] = attempt
  }

  deciding
}

fn needed_bolts(attempts: [Attempt]) -> Set<Bolt> {
  claim every bolt: Bolt { result.has(bolt) == is_needed(bolt, attempts) }

  var needed = Set<Bolt>()
  joints = latest_on_joints(attempts)
  for joint, latest in joints {
    invariant every bolt: Bolt {
      needed.has(bolt)
        == (not _rest.has(bolt.joint)
          and joints.get(bolt.joint) is some(done)
          and 1 <= bolt.position <= done.needed)
    }

    spec before = needed
    for index in 0..latest.needed {
      invariant every bolt: Bolt {
        needed.has(bolt)
          == (before.has(bolt) or (bolt.joint == joint and 1 <= bolt.position <= index))
      }

      needed.add(Bolt { joint, position: index + 1 })
    }
  }

  needed
}

// Curves that tie on a joint were judged by the same version, but this doesn't rely on that.
fn latest_on_joints(attempts: [Attempt]) -> Map<Text, Attempt> {
  claim every joint, chosen in result { chosen.bolt.joint == joint and attempts.has(chosen) }
  claim every attempt in attempts {
    result.get(attempt.bolt.joint) is some(chosen)
      and (attempt.tightened_at, attempt.needed) <= (chosen.tightened_at, chosen.needed)
  }

  var latest = Map<Text, Attempt>()
  for attempt in attempts {
    if latest.get(attempt.bolt.joint) is some(held)
        and (attempt.tightened_at, attempt.needed) <= (held.tightened_at, held.needed) {
      continue
    }

    latest[attempt.bolt.joint] = attempt
  }

  latest
}
