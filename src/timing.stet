// Keeps versions and curves in step. Neither a version nor its withdrawal may reach back to a
// moment that has passed, or that a filed curve names. So a curve gets the same verdict whenever it
// arrives.
must not panic

import ./judging { Sample, Version }

// How far a spindle's clock may run ahead. Without a limit, one curve that's dated next year would
// stop its joint from getting a new version until then.
const max_clock_lead = 5m

pub fn is_in_the_future(tightened_at: Moment, now: Moment) -> Bool {
  claim result == (tightened_at.micros() - now.micros() > 5 * 60 * 1_000_000)

  tightened_at - now > max_clock_lead
}

// Returns when a new version takes effect, or none if `wanted` is too early. With no `wanted`, it
// takes effect as soon as it may. `last_curve` is the latest tightening that its joint has on file.
pub fn start_of_version(wanted: Moment?, now: Moment, last_curve: Moment?) -> Moment? {
  claim if result is some(start) { is_open(start, now, last_curve) }
  claim if wanted is some(asked) {
    result == if is_open(asked, now, last_curve) { wanted } else { none }
  }

  claim if wanted is none and is_open(now, now, last_curve) { result == some(now) }

  // With no `wanted`, it isn't refused while any moment is open, and takes the earliest of those.
  claim every moment: Moment {
    if wanted is none and is_open(moment, now, last_curve) {
      result is some(start) and start <= moment
    }
  }

  start = wanted else first_open_moment(now, last_curve)
  if start < now or (last_curve is some(filed) and start <= filed) { return none }
  start
}

// Returns the first moment that hasn't passed, and is after `last_curve`.
pub fn first_open_moment(now: Moment, last_curve: Moment?) -> Moment {
  claim every moment: Moment {
    if is_open(moment, now, last_curve) { is_open(result, now, last_curve) and result <= moment }
  }

  if last_curve is some(last) and last >= now { last + 1us } else { now }
}

spec fn is_open(start: Moment, now: Moment, last_curve: Moment?) -> Bool {
  start >= now and if last_curve is some(last) { start > last } else { true }
}

// The harm: a new version changes the judgement of a bolt that's already been tightened, whether
// its curve is on file or still on its way.
pub proof fn publishing_leaves_the_past_alone(
  before: [Version],
  after: [Version],
  new: Version,
  wanted: Moment?,
  now: Moment,
  last_curve: Moment?,
  tightened_at: Moment,
  final: Sample,
) {
  require after == before + [new]
  require start_of_version(wanted, now, last_curve) == some(new.effective_at)
  require tightened_at < now or (last_curve is some(last) and tightened_at <= last)
  claim judging.judge(after, tightened_at, final) == judging.judge(before, tightened_at, final)
}

// The harm: a withdrawal changes the judgement of a bolt that's already been tightened, whether its
// curve is on file or still on its way. `last_curve` is the latest on file that the version judged,
// of those from `now` on.
pub proof fn withdrawing_leaves_the_past_alone(
  before: [Version],
  after: [Version],
  index: Size,
  now: Moment,
  last_curve: Moment?,
  tightened_at: Moment,
  final: Sample,
) {
  require index < before.size and before[index].withdrawn_at is none
  require after
    == before[..index]
      + [Version { ..before[index], withdrawn_at: first_open_moment(now, last_curve) }]
      + before[index + 1..]
  require every i in 0..before.size {
    every j in 0..i { before[i].number != before[j].number }
  }

  require tightened_at.seconds() < 253_402_300_800  // the year 10000, since a Moment's range ends
  require tightened_at < now
    or (last_curve is some(last) and tightened_at <= last)
    or judging.judge(before, tightened_at, final).version != some(before[index].number)
  claim judging.judge(after, tightened_at, final) == judging.judge(before, tightened_at, final)
}

// The harm: a spindle whose clock is fast keeps a joint from getting its new limits, or from being
// rid of wrong ones. The curve was let in at `filed_at`, and holds either back for at most five
// minutes and a microsecond from then.
pub proof fn a_fast_clock_only_delays_a_version(last_curve: Moment, filed_at: Moment, now: Moment) {
  require not is_in_the_future(last_curve, filed_at)
  require filed_at.seconds() < 253_402_300_800  // the year 10000, since a Moment's range ends
  claim start_of_version(none, now, last_curve) is some(start)
    and start <= max(now, filed_at + 5m + 1us)
  claim first_open_moment(now, last_curve) <= max(now, filed_at + 5m + 1us)
}
