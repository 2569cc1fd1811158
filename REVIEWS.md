# Reviews

## 2027-01-07, at 123ed61
I found no lost curve, no verdict that breaks NOTES.md, and no way to exceed a role or a key. There
are four bugs, none of them silent, and three need a large ledger. The gaps that follow them can do
more harm, since in most of those a bad part reads as `ok`.

Tried, on Postgres 15 and four cores:
- Odd times (year 0, a leap second, nanoseconds, the year 10000), readings at the ends of their
  range, names that look like numbers, 2 MB curves, and about 80 odd filters and parameters.
- Each role, a disabled account, another spindle's key, a stranger, and a reused idempotency key.
- 48 spindles on one joint, racing three engineers who published 225 versions and withdrew 162. All
  11,166 verdicts matched a plain reading of the rules.
- Killing the server three times while 16 spindles filed and retried. Each of the 5,614 curves was
  on file once.
- Searches, lists and exports with 1 million curves and with 7.8 million, which I loaded by SQL.

### Bugs
These were seen in the program that `stet build` makes. The large ledger had 7.8 million curves and
1.4 million parts, nearly all of five bolts, on 20 joints. About 700 of its older parts were failed,
and none of those older parts was incomplete.

1. **On a large ledger, a list of parts with a rare standing can't be read to its end.**
   - Input: `GET /parts?standing=incomplete&limit=100` on the large ledger, following `next`. Its
     incomplete parts all came early in the order.
   - Right: every incomplete part, and then a page with no `next` (rules 10 and 12). NOTES.md's only
     limit on size is five million parts in an export.
   - Got: twelve pages, and then 504 "the request took too long" after 30 s. A smaller page doesn't
     help: `standing=incomplete&limit=1` with the filter `tightened_at < 2027-01-01` gets 504 too,
     where the answer is an empty list. So does `standing=failed` with `part starts_with "V"`, which
     matches about 700. `/parts.csv` does answer, in about 35 s.
2. **Four slow exports hold up everyone else's, with no limit of 20 s.**
   - Input: on the large ledger, two people each start two of `GET /parts.csv?standing=failed`. Two
     seconds later, a third asks for `/results.csv` with the filter `part = "V00001000"`, which has
     five rows and takes 0.01 s by itself.
   - Right: it runs at once, as the fifth of the eight searches that NOTES.md allows. Even a request
     that's over a limit should wait at most 20 s.
   - Got: 200, but only when the first big export ended, after 59 s in one run and 73 s in another.
     With four such small exports waiting, someone else's `GET /results` for the same five rows got
     503 `busy` after 20 s.
3. **A part with very many curves gets 500.**
   - Input: `GET /parts/NOREAD1M`, where a million curves name that part, as if a scanner had sent
     the same serial for months.
   - Right: the part, since nothing limits how many curves it has.
   - Got: 500 "this needs more CPU time than a request's limit of 250 ms: ask for less at a time",
     and the route has no way to ask for less. A part with 400,000 is shown in 5 s. Under
     `stet run`, one with 200,000 already gets the 500.
4. **A limit in quotes can't have an exponent.**
   - Input: publish a version with `"min_torque": "4.05E+1"`.
   - Right: 201, with a limit of 40.5. NOTES.md says that readings and limits may both be in quotes.
     That same text is accepted as a reading, and as a limit without its quotes.
   - Got: 400 "limits.min_torque: isn't valid".

### Gaps for the owner to decide
Each follows README.md or NOTES.md, and I saw each happen. The right limits are 40 to 50 throughout.

1. **A version can go on passing bolts after its withdrawal has been answered.** Version 2 has 4 to
   50 by mistake, and has judged one curve from a spindle whose clock is 290 s fast. Withdrawing it
   gets 200. A second later, a spindle with a true clock tightens to 10, and that's `ok` for good. A
   corrected version can't start any sooner. If version 2 was still to come, it even *takes effect*
   after it was withdrawn: 10 was `failed` just after the withdrawal, and `ok` four seconds later.
   The ticket says "Once a version is withdrawn, the joint's other versions judge its new
   tightenings", and rule 14 narrows that to those from `withdrawn_at` on. The only warning is that
   time in the reply. Should a withdrawal take effect at once, whatever a fast clock has filed?
2. **A fast clock can hide a failed retightening.** A spindle that's two minutes fast tightens a
   bolt to 45. A second later, one with a true clock retightens it to 10. The failure counts as the
   earlier attempt, so the part is `ok`, with none failed. Should a part be flagged when its good
   attempt is dated after its own `received_at`, and a failure arrived in between?
3. **A withdrawn version's `bolts` can go on passing parts.** Version 1 has `bolts` 4. Version 2,
   for next year, has 1 by mistake. Version 3 leaves `bolts` out, and so takes 1. After version 2 is
   withdrawn, a new part with one bolt of its four is `ok`, with none missing. That's the order of
   events in the ticket's own story. Should a withdrawal name the versions that inherited from it?
4. **A late curve passes under a version that's known to be wrong.** A bolt is tightened to 10 under
   that version of 4 to 50, and its curve arrives after the withdrawal. It and its part are `ok`,
   and neither reply says that the version was withdrawn. A re-judging that was run just after the
   withdrawal would have missed it. The same goes for a bolt tightened just *after* the withdrawal,
   by a spindle that sends whole seconds. Should a result show that its version is withdrawn?
5. **A part that skipped a whole joint is `ok`.** So is one whose bolt was retightened, and failed,
   in a curve that named no part. Should the ledger know which joints a part needs, or refuse a
   curve with no part on a joint that has `bolts`?
6. **A mistyped joint spoils a part for good.** One curve for `Cap` in place of `cap` leaves its
   part `incomplete`, even after that bolt is tightened properly under `cap`. Should there be a way
   to set such a curve aside?

## 2027-01-07, at d4543e5
This looked where the review above didn't. The code is the same, so its bugs and gaps still stand.
I found no lost curve, no answer that breaks NOTES.md, and no way to exceed a role. There are two
more bugs. Both are about time, and one needs a large ledger and the other a very large part.

Tried, on Postgres 15 with its default memory settings and four cores, in the program that
`stet build` makes:
- Upgrading through three earlier releases while spindles filed, with the database set to another
  time zone and date style. All 2,628 curves were then sent again, and each was known as a repeat.
- Sending each curve three times at once to two copies, during publishes and withdrawals, and then
  with the database's connections being killed. None of the 10,594 was lost or filed twice, and
  every failure was a 503.
- Spindles that hang up once they've sent, a backlog on 300 connections with one key, odd headers,
  readings with a million digits, and 2 MB curves that read back as 7 MB.
- Admins who disable or demote each other at once, look-alike names, and starting with an
  `ADMIN_NAME` that's a lesser or a disabled account's.
- Exports whose database connection is killed, over HTTP/1.0 and 1.1, or whose reader is disabled.
  Each broke off visibly, the last after 15 s. Searches that are abandoned stop in the database.
- 2,000 drawn filters and sorts, page by page, with nulls, two fields compared, wildcards and 40
  places. All matched a plain reading.
- Publishing, withdrawing and searching with ten million curves, which I loaded by SQL, and
  exporting 4,990,002 parts, nearly all with names of 64 characters.

### Bugs
1. **One person's lookups of a large part hold up the spindles.**
   - Input: 100,000 curves name the part `NOREAD`, as from a stuck scanner. One quality engineer
     sends 20 of `GET /parts/NOREAD` at once, as a script might. Alone, one takes 2 s. Meanwhile a
     spindle files a curve every 0.1 s, on another joint and with no part.
   - Right: the spindle isn't held up. A lookup isn't strictly a search, but README.md's "Slow
     searches don't hold up a spindle" is there for the same reason. With 20 slow `/results`
     searches at once, the spindle's longest wait was 0.02 s.
   - Got: a curve waited 7 s for its 201, in each of two runs, and 9 s with 40 or 100 lookups. With
     100, the spindle filed 8 curves in 30 s. None was refused or lost. Four lookups did no harm.
2. **On a large ledger, a search that's sorted by `superseded` gets 504.**
   - Input: `GET /results?sort=superseded&limit=1`, with ten million curves on five million parts.
     `sort=-superseded` does the same.
   - Right: a page, and the rest by following `next` (rules 6 and 10). README.md lists that field
     for sorting, and gives no limit on size.
   - Got: 504 "the request took too long" after 30 s, on the first page or else the second, in all
     four tries. With five million curves, the first page took 9 s, and the second 15 to 23 s. It
     works with a filter for one part.

### Gaps for the owner to decide
I saw each happen, and none breaks a rule in NOTES.md. The limits are 40 to 50 throughout.

1. **Nothing limits a slow clock, so one that has been reset hides a failure.** A bolt is tightened
   to 45. The same spindle then retightens it to 10, with its clock back in 1970, as after a power
   cut. That curve gets 201, is `unjudged` and counts as the earlier attempt, so the part is `ok`.
   Should a curve that's dated before its spindle was registered be flagged?
2. **A retry gets round the five minutes that a clock may be fast.** A tightening to 45 that's dated
   303 s ahead gets 422. Another spindle retightens that bolt to 10, and the part is `failed`. The
   first curve is sent again four seconds later, and gets 201, so the part turns `ok`. Nothing
   remembers a refusal, so a spindle that keeps its curves until they're accepted can be fast by any
   amount. Should such a curve be kept at once, and marked?
3. **Lowering `bolts` can pass a part that was built with bolts missing.** Under `bolts` 4, a part
   gets positions 1 and 2, and is `incomplete`. A version with `bolts` 2 is published, as for a new
   model. Retightening position 1 then makes the old part `ok`. Likewise, re-judging by a version
   with no `bolts` gives `rejudged_standing` `ok` beside `missing` 3. Should a part go on needing
   the positions that it has ever needed?
4. **An admin who has left can still turn a failed part `ok`.** An admin makes a second key for a
   spindle, and is then disabled. That key files a 45 for a bolt that another spindle had left
   failed, and the part is `ok`, even after the key is revoked. A result doesn't say which key filed
   it, and only the server's log names the key. Should a result show its key, or disabling an admin
   name the keys that they made?
5. **Two filters can give a recall list that's short, with no warning.**
   - `tightened_at <= 2027-01-07` leaves out that day's bolts, and `tightened_at = 2027-01-07` finds
     none of them, since a date is midnight. Should those two be refused, or mean the whole day?
   - `starts_with`, `contains` and `like` ignore case, though NOTES.md says that it matters in a
     name. So `not part starts_with "ab"` leaves out the failed part `AB2`. Neither README.md nor
     NOTES.md says so. Should they heed case?
