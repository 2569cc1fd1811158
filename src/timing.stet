// When a new version may take effect.
must not panic

// Returns when a new version takes effect, or none if `wanted` is too early. With no `wanted`, it
// takes effect at once.
pub fn start_of_version(wanted: Moment?, now: Moment) -> Moment? {
  claim if result is some(start) { start >= now }
  claim if wanted is some(asked) {
    result == if asked >= now { wanted } else { none }
  }

  claim if wanted is none { result == some(now) }

  start = wanted else now
  if start < now { none } else { start }
}
