import ./samples { sample }

const noon = Moment.from_seconds(1_803_902_400)
const usual = Limits { min_torque: 40, max_torque: 50, min_angle: 80, max_angle: 100 }
const tighter = Limits { ..usual, min_torque: 46 }
const final = sample("45", "90")

const first = Version { number: 1, effective_at: noon, limits: usual }
const second = Version { number: 2, effective_at: noon + 1h, limits: tighter }

fn verdict_on(torque: Str, angle: Str) -> Verdict { first.judge(sample(torque, angle)).verdict }

test "a reading on a limit is OK, and one just past any limit fails" {
  for (torque, angle) in [
    (usual.min_torque, usual.max_angle),
    (usual.max_torque, usual.min_angle),
  ] {
    expect verdict_on(torque.text(), angle.text()) == :ok
  }

  places = each(3, 4, 40)
  (under, over) = ("9".repeat(places), "{"0".repeat(places - 1)}1")
  expect verdict_on("39.{under}", "90") == :failed and verdict_on("50.{over}", "90") == :failed
  expect verdict_on("45", "79.{under}") == :failed and verdict_on("45", "100.{over}") == :failed
}

test "a version counts from the very moment that it takes effect, in any order of versions" {
  versions = each([first, second], [second, first])
  expect judge(versions, noon - 1us, final) == Judgement { verdict: :unjudged, version: none }
  expect judge(versions, noon, final) == Judgement { verdict: :ok, version: 1 }
  expect judge(versions, noon + 1h - 1us, final) == Judgement { verdict: :ok, version: 1 }
  expect judge(versions, noon + 1h, final) == Judgement { verdict: :failed, version: 2 }
}

test "a joint with no versions is unjudged" { expect judge([], noon, final).verdict == :unjudged }

test "of two versions that take effect together, the one published later counts" {
  correction = Version { ..second, effective_at: noon }
  expect judge(each([first, correction], [correction, first]), noon, final).version == 2
}

test "a version for the far future doesn't hide one that's published after it" {
  far = Version { ..first, effective_at: noon + 1_000_000h }
  expect judge([far, second], noon + 2h, final).version == 2
  expect judge([far, second], far.effective_at, final).version == 1
}

test "a withdrawn version judges until the very moment that it's withdrawn" {
  withdrawn = Version { ..second, withdrawn_at: noon + 2h }
  versions = each([first, withdrawn], [withdrawn, first])
  expect judge(versions, noon + 2h - 1us, final) == Judgement { verdict: :failed, version: 2 }
  expect judge(versions, noon + 2h, final) == Judgement { verdict: :ok, version: 1 }
  expect judge([withdrawn], noon + 2h, final) == Judgement { verdict: :unjudged, version: none }
}

test "a version that's withdrawn by the time it would take effect never judges" {
  withdrawn = Version { ..second, withdrawn_at: each(noon, second.effective_at) }
  tightened_at = second.effective_at + each(0us, 1_000_000h)
  expect judge([first, withdrawn], tightened_at, final).version == 1
}
