// The rules that judge a tightening. They're pure, so the claims here hold for every input.
must not panic

import json { Json }
import sql { Row }
import ./readings { Limit, Reading, value_of }

// One point of a curve.
pub data Sample { torque: Reading, angle: Reading }
pub Sample is Json

pub data Limits { min_torque: Limit, max_torque: Limit, min_angle: Limit, max_angle: Limit }
pub Limits is Json
pub Limits is Row

// One version of a joint's acceptance window. They're numbered in the order of publication, which
// needn't be the order in which they take effect. `bolts` is how many the joint has on a part.
pub data Version {
  number: Int,
  effective_at: Moment,
  limits: Limits,
  bolts: Int? = none,
  withdrawn_at: Moment? = none,
}

pub Version is Row

pub type Verdict = ok | failed | unjudged
pub Verdict is Json
pub Verdict is Row

// `version` is the number of the version that gave the verdict.
pub data Judgement { verdict: Verdict, version: Int? }
pub Judgement is Json

spec fn is_within(final: Sample, limits: Limits) -> Bool {
  value_of(limits.min_torque) <= final.torque.value() <= value_of(limits.max_torque)
    and value_of(limits.min_angle) <= final.angle.value() <= value_of(limits.max_angle)
}

// Whether, by `at`, `version` has taken effect and hasn't been withdrawn.
spec fn is_live(version: Version, at: Moment) -> Bool {
  version.effective_at <= at and not (version.withdrawn_at is some(end) and end <= at)
}

// Whether `version` is the latest to take effect, of those that are live at `at`. Of two that take
// effect together, the one that was published later counts.
spec fn is_in_force(version: Version, versions: [Version], at: Moment) -> Bool {
  is_live(version, at) and every other in versions {
    not is_live(other, at)
      or other.effective_at < version.effective_at
      or (other.effective_at == version.effective_at and other.number <= version.number)
  }
}

pub fn Version.judge(self, final: Sample) -> Judgement {
  claim result.verdict == if is_within(final, @limits) { :ok } else { :failed }
  claim result.version == some(@number)

  is_torque_out =
    final.torque.is_below(@limits.min_torque) or final.torque.is_above(@limits.max_torque)
  is_angle_out = final.angle.is_below(@limits.min_angle) or final.angle.is_above(@limits.max_angle)
  Judgement { verdict: if is_torque_out or is_angle_out { :failed } else { :ok }, version: @number }
}

// A version that's withdrawn still judges the bolts that were tightened before that.
fn Version.was_withdrawn_by(self, at: Moment) -> Bool { @withdrawn_at is some(end) and end <= at }

fn in_force(versions: [Version], at: Moment) -> Version? {
  claim (result is none) == every version in versions { not is_live(version, at) }
  claim if result is some(chosen) { versions.has(chosen) and is_in_force(chosen, versions, at) }

  versions
    .filter(version => version.effective_at <= at and not version.was_withdrawn_by(at))
    .max_by(version => (version.effective_at, version.number))
}

// Judges a tightening by its joint's versions, which may be in any order. It isn't told when the
// curve arrived, so that can't matter.
pub fn judge(versions: [Version], tightened_at: Moment, final: Sample) -> Judgement {
  claim (result.verdict == :unjudged)
    == every version in versions { not is_live(version, tightened_at) }
  claim (result.verdict == :unjudged) == (result.version is none)
  claim if result.version is some(number) {
    any chosen in versions {
      chosen.number == number
        and is_in_force(chosen, versions, tightened_at)
        and (result.verdict == :ok) == is_within(final, chosen.limits)
    }
  }

  // The harm: a bolt never passes unless limits that had already taken effect allow it.
  claim if result.verdict == :ok {
    any version in versions {
      version.effective_at <= tightened_at and is_within(final, version.limits)
    }
  }

  // The harm: limits that an engineer has taken back pass or fail a bolt that's tightened
  // afterward.
  claim if result.version is some(number) {
    any version in versions {
      version.number == number and if version.withdrawn_at is some(end) { tightened_at < end }
    }
  }

  chosen = in_force(versions, tightened_at)
    else return Judgement { verdict: :unjudged, version: none }
  chosen.judge(final)
}

// Whether `version` would be in force at `at`, if those with a `withdrawn_at` had never been.
spec fn would_be_in_force(version: Version, versions: [Version], at: Moment) -> Bool {
  version.withdrawn_at is none and version.effective_at <= at and every other in versions {
    other.withdrawn_at is not none
      or other.effective_at > at
      or other.effective_at < version.effective_at
      or (other.effective_at == version.effective_at and other.number <= version.number)
  }
}

// The `bolts` of a new version that leaves them out, and takes effect at `start`.
pub fn inherited_bolts(versions: [Version], start: Moment) -> Int? {
  spec is_any_kept = any version in versions { version.withdrawn_at is none }
  spec has_any_begun = any version in versions {
    version.withdrawn_at is none and version.effective_at <= start
  }

  claim if has_any_begun {
    any replaced in versions {
      would_be_in_force(replaced, versions, start) and result == replaced.bolts
    }
  } else if is_any_kept {
    any last in versions {
      last.withdrawn_at is none and result == last.bolts and every other in versions {
        other.withdrawn_at is not none or other.number <= last.number
      }
    }
  } else {
    result is none
  }

  // The harm: an engineer leaves the count alone, and parts then need another number of bolts than
  // they would have.
  claim if in_force(versions, start) is some(current) and current.withdrawn_at is none {
    any version in versions { version.number == current.number and result == version.bolts }
  }

  kept = versions.filter(version => version.withdrawn_at is none)
  (in_force(kept, start) else kept.max_by(version => version.number))?.bolts
}
