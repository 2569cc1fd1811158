# Notes

## Rules that must always hold
1. A curve is OK exactly when its final torque and its final angle are both within the limits,
   limits included.
2. A curve is judged by the version that was in force when the bolt was tightened, however late it
   arrives. From a version's `withdrawn_at` on, only the joint's other versions can be in force. If
   there was none, the curve is unjudged, and never OK or failed.
3. No publishing, withdrawing, re-judging or retightening changes a stored verdict, or hides a
   result.
4. A spindle's key files curves for that spindle, and does nothing else.
5. A curve that was acknowledged is never lost, and one that's sent twice is filed once, even if an
   earlier release filed it.
6. A curve on file is the curve that was sent, to the last digit. Nothing rounds a reading, whether
   it's kept, judged, re-judged, filtered, sorted or shown.
7. A search, a list of parts or an export has everything that matches, once, and nothing else.
   Following `next` gives the rest of the same search, or a refusal.
8. Nothing is backdated. A version takes effect no earlier than it's published, and after its
   joint's last filed curve. Its `withdrawn_at` is the first moment that hasn't passed, and is after
   every filed curve that it judged.
9. A withdrawn version stays on record as it was published, with who withdrew it.
10. A part is `ok` exactly when no bolt is missing and every attempt that isn't superseded is OK.
11. A curve never supersedes an attempt that was tightened and filed after that curve arrived. With
    true clocks, and curves at most 365 days late, the order of arrival changes no standing.
12. A request that changes versions, spindles, keys, people or saved searches does nothing if its
    URL has a parameter. No curve is lost over one.
13. Lookups never hold up a spindle.

## Other rules
### Curves
- A reading's places are counted with the number written out in full, without its trailing zeros,
  and so are a limit's. One with too many gets 400. Both may be in quotes, and run from
  -9223372036854775.808 to 9223372036854775.807.
- Times need an offset, and are kept to the microsecond.
- A curve's body may be up to 2 MB, and needs at least one sample.
- A curve's final torque and angle are its last sample's, and not its peak. So a spindle has to end
  the curve at shut-off, before the torque falls away.
- A spindle's clock may be five minutes fast, and a curve that's dated later than that gets 422.
- A curve has both a `part`, which is a name, and a `position` from 1 to 999, or neither. Otherwise
  it gets 400. Null means left out.
- A curve is a repeat if its spindle, joint, time, part, position and samples all match one on file.
  Samples match if they're equal as numbers, however they're written. If anything differs, both are
  kept.
- A joint needs no setting up, so a curve may name one that has no window.
- A name has 1 to 64 ASCII letters, digits, dots, dashes and underscores, and begins with a letter
  or a digit.

### Versions
- A version whose minimum is above its maximum gets 400.
- A version may take effect before one that was published earlier, which still takes over at its
  own time. Of two with the same `effective_at`, the one published later counts, until it's
  withdrawn.
- A version's `bolts` is from 1 to 999. Left out or null, it's that of the version that would
  otherwise be in force at the new one's start, even if that's null. With none in force then, it's
  that of the last one published, or null if there's none. Both pass over any version with a
  `withdrawn_at`. The count stays, whatever is published or withdrawn later.
- A withdrawal ignores a body. The version stays in its joint's list and count, and its number isn't
  used again.
- Any of a joint's versions, even a withdrawn one, can re-judge any of its curves, including
  unjudged ones. The report is worked out on request, and isn't stored.

### Parts
- A bolt is a part, a joint and a position, and its attempts are its curves, from any spindle. One
  is superseded if another is dated later, and was also received after the first was tightened. For
  that second test alone, an attempt that's dated after its own `received_at`, or more than 365 days
  before it, counts as tightened at its `received_at`. A curve with no part is never superseded.
- A bolt's verdict is the worst of its attempts that aren't superseded: `failed`, then `unjudged`,
  then `ok`.
- On a part, a joint needs positions 1 to `bolts`, by the version that judged the part's curve on
  that joint with the latest date. With no such version or count, it needs none. A needed position
  with no curve is a `missing` bolt, and a position that isn't needed counts like any other.
- A part's re-judged standing is what it would be if that version, with its limits and its `bolts`,
  had judged all of that joint's curves. Other joints count as stored, and so do the row's counts.
- A list of parts is in ASCII order, and even a superseded result puts its part on it. A part's
  standing and counts come from all of its curves. The list is a search, and its CSV file is an
  export, so their rules hold for it. But `sort` gets 400, and a saved search's is ignored.
- A page of parts is full, or the last, unless filling it would take more than 2 s. It then has what
  3 more seconds find. So with ten million curves on two million parts, every page comes within 10 s
  of getting its turn.

### Searches and exports
- Results are in order of tightening unless a sort is given. Those that tie are in an order that
  doesn't change.
- A filter that tests for a verdict that doesn't exist, by `=`, `!=` or `in`, gets 400. By
  `contains` or `like`, it just finds nothing.
- An unjudged curve's version and limits are null. It passes `version = null` and `version != 1`,
  but no `<` or `>`, and sorts as the largest.
- A search or an export gets 400 if it has a body, a parameter that its route doesn't read, an
  empty or unknown `rejudged` or `standing`, or an empty `saved`. An export doesn't read `limit` or
  `after`. An empty `filter` matches every result.
- With both `saved` and `filter`, a result has to match both. `sort` replaces the saved one's.
- Each page is read when it's asked for. So if a late curve belongs on a page that has been read
  already, the later pages don't have it.
- A retightening can reorder a search that's sorted by `superseded`. So all of its pages show the
  ledger as it was at the first. In the rare case that a curve with a part was being saved at that
  moment, its `after` may get 400 and `wrong_search`, and the search has to start again.
- The order of a search's parameters and their percent-encoding don't matter to its `after`, but any
  other change of spelling does. If its saved search has been deleted, it gets 404.
- An export has no samples. It puts a ' before a name that a spreadsheet would read as a number,
  such as 007. It writes a name such as SEP-1 as it is, though a spreadsheet may turn that into a
  date.
- Each copy of the server runs eight searches at once, and two for one person. Looking up a part
  counts as one, and so does an export until it has found its matches. A person can download four
  exports at once. A request that has waited 20 s at one of these limits gets 429 if the limit is
  that person's, or else 503.
- Only a quarter of `SQL_POOL`, so four exports by default, can be finding their matches at once.
  Another keeps its turn while it waits for one of them, and that wait can be far longer than 20 s.
- An export of more than 100 million results, or five million parts, may get 507, before any row is
  sent.

### People, spindles and keys
- A spindle can't be renamed or deleted. It can have several keys at once, and each works until it's
  revoked.
- An admin sets a person's first password, so that person should change it. There's no reset: if
  it's forgotten, disable the account and add another.
- An admin can change anyone's rights but their own.
- For rule 12, changing a password counts as changing a person, and a caller who may not make a
  change gets 401 or 403 first. Logging in and out ignore a parameter, and so does a read that isn't
  a search or an export.
