import ./samples { sample }

fn as_number(reading: Reading) -> decimal.Unbounded {
  decimal.Unbounded.read(reading.text()) else panic("a reading's text is a number")
}

test "the filter for a new verdict agrees with the judge, on and around each limit" {
  limits = Limits { min_torque: 40, max_torque: 50, min_angle: 80, max_angle: 100 }
  version = Version { number: 1, effective_at: Moment.epoch(), limits }
  final = sample(
    each("39.999", "39.9999", "40", "50", "50.0001", "50.001"),
    each("79.999", "79.9999", "80", "100", "100.0001", "100.001"),
  )

  var record = filters.Record()
  record["final_torque"] = :decimal(as_number(final.torque))
  record["final_angle"] = :decimal(as_number(final.angle))
  expect within(limits).matches(record) == (version.judge(final).verdict == :ok)
}

// `scope_follows_the_judge` takes this for granted.
test "a filter's decimals compare as the readings do" (drawn: Reading, other: Limit, gap: i8) {
  near = Limit.units(drawn.floor.units.saturating_add(gap))
  for reading in [drawn, Reading { floor: drawn.floor }] {
    for limit in [other, near, reading.floor] {
      order = as_number(reading).compare(decimal.Unbounded.of(limit))
      expect order
        == if reading.is_below(limit) { -1 } else if reading.is_above(limit) { 1 } else { 0 }
    }
  }
}
