// The filter that `scope` builds says rule 1 a second time, so this proves that the two agree.
part of rejudging

// A report has every curve of its joint that the judge gives the wanted verdict, and no others.
pub proof fn scope_follows_the_judge(joint: Name, version: Version, only: Only, entry: Entry) {
  // The library doesn't claim that a filter's decimals compare as readings do, so that's tested.
  require keeps_order(entry.final_torque, version.limits.min_torque)
  require keeps_order(entry.final_torque, version.limits.max_torque)
  require keeps_order(entry.final_angle, version.limits.min_angle)
  require keeps_order(entry.final_angle, version.limits.max_angle)
  claim selects(scope(joint, version, only), entry)
    == some(entry.joint == joint and is_wanted(version.judge(entry.final()).verdict, only))

  limits = version.limits
  of_joint = filters.compare("joint", :equal, :text(joint))
  a = filters.compare("final_torque", :at_least, exact(limits.min_torque))
  b = filters.compare("final_torque", :at_most, exact(limits.max_torque))
  c = filters.compare("final_angle", :at_least, exact(limits.min_angle))
  d = filters.compare("final_angle", :at_most, exact(limits.max_angle))
  prove selects(of_joint, entry) == some(entry.joint == joint)
  prove selects(a, entry) == some(entry.final_torque.value() >= value_of(limits.min_torque))
  prove selects(b, entry) == some(entry.final_torque.value() <= value_of(limits.max_torque))
  prove selects(c, entry) == some(entry.final_angle.value() >= value_of(limits.min_angle))
  prove selects(d, entry) == some(entry.final_angle.value() <= value_of(limits.max_angle))
  comparisons_combine(of_joint, a, b, c, d, entry)
}

proof fn comparisons_combine(
  first: Filter,
  a: Filter,
  b: Filter,
  c: Filter,
  d: Filter,
  entry: Entry,
) {
  require decides(first, entry)
  require decides(a, entry), decides(b, entry), decides(c, entry), decides(d, entry)

  spec has_first = selects(first, entry) == some(true)
  spec has_rest = selects(a, entry) == some(true)
    and selects(b, entry) == some(true)
    and selects(c, entry) == some(true)
    and selects(d, entry) == some(true)
  claim selects(:all_of([first, :all_of([a, b, c, d])]), entry) == some(has_first and has_rest)
  claim selects(:all_of([first, :none_of([:all_of([a, b, c, d])])]), entry)
    == some(has_first and not has_rest)
}

spec fn decides(filter: Filter, entry: Entry) -> Bool {
  filter is :compare(_, _, _) and selects(filter, entry) is not none
}

spec fn selects(filter: Filter, entry: Entry) -> Bool? {
  filters.meaning(filter, name => field_of(entry, name), (_, _) => none)
}

spec fn field_of(entry: Entry, name: filters.Name) -> filters.Value? {
  if name.text == "joint" { return :text(entry.joint) }
  if name.text == "final_torque" { return :decimal(try as_stored(entry.final_torque)) }
  if name.text == "final_angle" { return :decimal(try as_stored(entry.final_angle)) }
  none
}

spec fn is_wanted(verdict: judging.Verdict, only: Only) -> Bool {
  match only.rejudged {
    none => true
    some(:ok) => verdict == :ok
    some(:failed) => verdict == :failed
  }
}

// The database is given a reading as its text.
spec fn as_stored(reading: Reading) -> decimal.Unbounded? { decimal.Unbounded.read(reading.text()) }

spec fn keeps_order(reading: Reading, limit: Limit) -> Bool {
  as_stored(reading) is some(stored)
    and stored.compare(decimal.Unbounded.of(limit)) == (reading.value() - value_of(limit)).sign()
}
