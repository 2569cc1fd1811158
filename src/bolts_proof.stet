// What follows from the rules in bolts.stet, and what the proofs of `assess` and its steps need.
part of bolts

// The harm: a curve supersedes an attempt that was tightened and filed after that curve arrived.
pub proof fn no_curve_supersedes_what_came_after_it(curve: Attempt, attempt: Attempt) {
  require attempt.tightened_at >= curve.received_at and attempt.received_at >= curve.received_at
  claim not supersedes(curve, attempt)
}

// The harm: though every clock is right, a network's delays decide which attempt counts.
pub proof fn with_true_clocks_only_dates_matter(curve: Attempt, attempt: Attempt) {
  require has_true_clock(curve) and has_true_clock(attempt)
  claim supersedes(curve, attempt)
    == (curve.bolt == attempt.bolt and curve.tightened_at > attempt.tightened_at)
}

// Nothing supersedes the attempt with a bolt's latest date, so every bolt has one that counts.
proof fn the_latest_counts(attempt: Attempt, attempts: [Attempt]) {
  require attempts.has(attempt)
  claim any latest in attempts {
    latest.bolt == attempt.bolt
      and latest.tightened_at >= attempt.tightened_at
      and counts(latest, attempts)
  }

  spec found = attempts.filter(each => each.bolt == attempt.bolt).max_by(each => each.tightened_at)
  prove found is some(latest) and counts(latest, attempts)
}

// Whether `last` has each bolt's last arrival, of the attempts from the index `from` on.
spec fn are_last_arrivals(last: Map<Bolt, Attempt>, attempts: [Attempt], from: Int) -> Bool {
  (every bolt, chosen in last {
    chosen.bolt == bolt and any i in from..attempts.size { attempts[i] == chosen }
  })
    and every i in from..attempts.size {
      last.get(attempts[i].bolt) is some(chosen) and attempts[i].received_at <= chosen.received_at
    }
}
