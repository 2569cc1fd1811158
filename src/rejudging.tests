import ./judging { Sample, Torque }

test "the filter for a new verdict agrees with the judge, on and around each limit" {
  limits = Limits { min_torque: 40, max_torque: 50, min_angle: 80, max_angle: 100 }
  version = Version { number: 1, effective_at: Moment.epoch(), limits }
  final = Sample { torque: each(39.999, 40, 50, 50.001), angle: each(79.999, 80, 100, 100.001) }

  var record = filters.Record()
  record["final_torque"] = exact(final.torque)
  record["final_angle"] = exact(final.angle)
  expect within(limits).matches(record) == (version.judge(final).verdict == :ok)
}

// `scope_follows_the_judge` takes this for granted.
test "a filter's decimals compare as the readings do" (reading: Torque, other: Torque, gap: i8) {
  near = Torque.units(reading.units.saturating_add(gap))
  for limit in [other, near, reading] {
    order = decimal.Unbounded.of(reading).compare(decimal.Unbounded.of(limit))
    expect order == if reading < limit { -1 } else if reading > limit { 1 } else { 0 }
  }
}
