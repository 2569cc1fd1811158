// The steps of `assess`. Their claims tie them to the rules in bolts.stet.
part of bolts

// A curve that's dated further back than this is taken to be from a clock that was reset.
const max_lateness = 24h * 365

// When the attempt counts as tightened, for asking whether another curve arrived after that.
fn Attempt.believed_at(self) -> Moment {
  claim result == if has_true_clock(self) { @tightened_at } else { @received_at }

  lateness = @received_at - @tightened_at
  if 0s <= lateness <= max_lateness { @tightened_at } else { @received_at }
}

// Goes back through the dates, so that a bolt with thousands of attempts needs only one pass.
fn not_superseded(attempts: [Attempt]) -> Set<Attempt> {
  claim every attempt: Attempt {
    result.has(attempt) == (attempts.has(attempt) and counts(attempt, attempts))
  }

  by_date = attempts.sorted_by(attempt => attempt.tightened_at)
  var counted = Set<Attempt>()

  // For each bolt, the last to arrive of the attempts in `by_date[later..]`.
  var last_arrivals = Map<Bolt, Attempt>(), later = by_date.size
  for at, attempt in reverse by_date {
    invariant at <= later <= by_date.size
    invariant every i in 0..at {
      every j in later..by_date.size { by_date[i].tightened_at < by_date[j].tightened_at }
    }

    invariant are_last_arrivals(last_arrivals, by_date, later)
    invariant every each in counted { by_date.has(each) and counts(each, by_date) }
    invariant every i in at..by_date.size {
      if counts(by_date[i], by_date) { counted.has(by_date[i]) }
    }

    while later > 0 and by_date[later - 1].tightened_at > attempt.tightened_at {
      invariant at < later <= by_date.size
      invariant every j in later..by_date.size { attempt.tightened_at < by_date[j].tightened_at }
      invariant are_last_arrivals(last_arrivals, by_date, later)

      later -= 1
      other = by_date[later]
      if last_arrivals.get(other.bolt) is some(held) and other.received_at <= held.received_at {
        continue
      }

      last_arrivals[other.bolt] = other
    }

    if last_arrivals.get(attempt.bolt) is some(last) and last.received_at > attempt.believed_at() {
      continue
    }

    counted.add(attempt)
  }

  counted
}

fn verdicts_of(attempts: [Attempt], counted: Set<Attempt>) -> Map<Bolt, BoltVerdict> {
  proved require every attempt: Attempt {
    counted.has(attempt) == (attempts.has(attempt) and counts(attempt, attempts))
  }

  proved require every attempt in attempts {
    any latest in counted { latest.bolt == attempt.bolt }
  }

  claim every bolt: Bolt { result.get(bolt) == verdict_of(bolt, attempts) }

  var verdicts = Map<Bolt, BoltVerdict>()
  deciding = deciding_attempts(counted)
  for bolt, attempt in deciding {
    invariant every other: Bolt {
      verdicts.get(other)
        == if _rest.has(other) {
          none
        } else {
          deciding.get(other).map(done => as_bolt_verdict(done.verdict))
        }
    }

    verdicts[bolt] = as_bolt_verdict(attempt.verdict)
  }

  spec tightened = verdicts
  needed = needed_bolts(attempts)
  for bolt in needed {
    invariant every other: Bolt {
      verdicts.get(other)
        == if needed.has(other) and not _rest.has(other) and not tightened.has(other) {
          some(:missing)
        } else {
          tightened.get(other)
        }
    }

    if not verdicts.has(bolt) { verdicts[bolt] = :missing }
  }

  verdicts
}

table as_bolt_verdict(verdict: Verdict) -> BoltVerdict {
  :ok       => :ok
  :failed   => :failed
  :unjudged => :unjudged
}

table severity(verdict: Verdict) -> Int {
  :ok       => 0
  :unjudged => 1
  :failed   => 2
}

// Returns each bolt's worst attempt.
fn deciding_attempts(attempts: Set<Attempt>) -> Map<Bolt, Attempt> {
  claim every bolt, chosen in result { chosen.bolt == bolt and attempts.has(chosen) }
  claim every attempt in attempts {
    result.get(attempt.bolt) is some(chosen)
      and severity(attempt.verdict) <= severity(chosen.verdict)
  }

  var deciding = Map<Bolt, Attempt>()
  for attempt in attempts {
    if deciding.get(attempt.bolt) is some(held)
        and severity(attempt.verdict) <= severity(held.verdict) {
      continue
    }

    deciding[attempt.bolt] = attempt
  }

  deciding
}

fn needed_bolts(attempts: [Attempt]) -> Set<Bolt> {
  claim every bolt: Bolt { result.has(bolt) == is_needed(bolt, attempts) }

  var needed = Set<Bolt>()
  joints = latest_on_joints(attempts)
  for joint, latest in joints {
    invariant every bolt: Bolt {
      needed.has(bolt)
        == (not _rest.has(bolt.joint)
          and joints.get(bolt.joint) is some(done)
          and 1 <= bolt.position <= done.bolts)
    }

    spec before = needed
    for index in 0..latest.bolts {
      invariant every bolt: Bolt {
        needed.has(bolt)
          == (before.has(bolt) or (bolt.joint == joint and 1 <= bolt.position <= index))
      }

      needed.add(Bolt { joint, position: index + 1 })
    }
  }

  needed
}

// Curves that tie on a joint were judged by the same version, but this doesn't rely on that.
fn latest_on_joints(attempts: [Attempt]) -> Map<Text, Attempt> {
  claim every joint, chosen in result { chosen.bolt.joint == joint and attempts.has(chosen) }
  claim every attempt in attempts {
    result.get(attempt.bolt.joint) is some(chosen)
      and (attempt.tightened_at, attempt.bolts) <= (chosen.tightened_at, chosen.bolts)
  }

  var latest = Map<Text, Attempt>()
  for attempt in attempts {
    if latest.get(attempt.bolt.joint) is some(held)
        and (attempt.tightened_at, attempt.bolts) <= (held.tightened_at, held.bolts) {
      continue
    }

    latest[attempt.bolt.joint] = attempt
  }

  latest
}
