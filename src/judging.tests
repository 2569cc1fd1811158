const noon = Moment.from_seconds(1_803_902_400)
const usual = Limits { min_torque: 40, max_torque: 50, min_angle: 80, max_angle: 100 }
const tighter = Limits { ..usual, min_torque: 46 }
const final = Sample { torque: 45, angle: 90 }

const first = Version { number: 1, effective_at: noon, limits: usual }
const second = Version { number: 2, effective_at: noon + 1h, limits: tighter }

fn verdict_on(torque: Torque, angle: Angle) -> Verdict {
  first.judge(Sample { torque, angle }).verdict
}

test "a reading on a limit is OK, and one just past any limit fails" {
  for (torque, angle) in [
    (usual.min_torque, usual.max_angle),
    (usual.max_torque, usual.min_angle),
  ] {
    expect verdict_on(torque, angle) == :ok
  }

  expect verdict_on(39.999, 90) == :failed and verdict_on(50.001, 90) == :failed
  expect verdict_on(45, 79.999) == :failed and verdict_on(45, 100.001) == :failed
}

test "a version counts from the very moment that it takes effect, in any order of versions" {
  versions = each([first, second], [second, first])
  expect judge(versions, noon - 1us, final) == Judgement { verdict: :unjudged, version: none }
  expect judge(versions, noon, final) == Judgement { verdict: :ok, version: 1 }
  expect judge(versions, noon + 1h - 1us, final) == Judgement { verdict: :ok, version: 1 }
  expect judge(versions, noon + 1h, final) == Judgement { verdict: :failed, version: 2 }
}

test "a joint with no versions is unjudged" { expect judge([], noon, final).verdict == :unjudged }

test "of two versions that take effect together, the one published later counts" {
  correction = Version { ..second, effective_at: noon }
  expect judge(each([first, correction], [correction, first]), noon, final).version == 2
}

test "a version for the far future doesn't hide one that's published after it" {
  far = Version { ..first, effective_at: noon + 1_000_000h }
  expect judge([far, second], noon + 2h, final).version == 2
  expect judge([far, second], far.effective_at, final).version == 1
}
