const noon = Moment.from_seconds(1_803_902_400)

fn hub(position: Int) -> Bolt { Bolt { joint: "hub", position } }

fn attempt(position: Int, verdict: Verdict, second: Int, bolts: Int = 0) -> Attempt {
  tightened_at = noon + 1s * second
  Attempt { bolt: hub(position), tightened_at, received_at: noon + 1h, verdict, bolts }
}

test "of attempts that tie, the worst counts, in either order" {
  (better, worse) = each((Verdict.ok, Verdict.unjudged), (Verdict.unjudged, Verdict.failed))
  tied = [attempt(1, better, 0), attempt(1, worse, 0)]
  expect assess(each(copy tied[..], tied.reversed())).verdicts.get(hub(1)) == as_bolt_verdict(worse)
}

test "a joint's latest curve says how many bolts it needs, even if that's fewer, or none" {
  first = attempt(1, :ok, 0, bolts: 3)
  expect assess([first]).verdicts.values() == [:ok, :missing, :missing]
  expect assess([attempt(2, :ok, 1, bolts: 2), first]).standing == :ok
  expect assess([first, attempt(9, :ok, 1)]).standing == :ok
}

test "a failed bolt outweighs a missing one, even at a position that isn't needed" {
  expect assess([attempt(9, :failed, 0, bolts: 2)]).standing == :failed
}
