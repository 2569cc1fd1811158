const noon = Moment.from_seconds(1_803_902_400)

test is_in_the_future {
  noon - 1_000_000h, noon => false
  noon + 5m, noon         => false
  noon + 5m + 1us, noon   => true
}

test "with no time asked for, a version starts now, or just after a curve that's ahead" {
  expect start_of_version(none, noon, last_curve: none) == noon
  expect start_of_version(none, noon, last_curve: noon - 1us) == noon
  expect start_of_version(none, noon, last_curve: noon) == noon + 1us
  expect start_of_version(none, noon, last_curve: noon + 5m) == noon + 5m + 1us
}
