# Tightening Results Ledger

On an assembly line, powered spindles tighten bolts, and record each tightening as a *curve* of
torque against angle. This ledger keeps those curves, and says whether each bolt was tightened
properly. It's an HTTP service, and keeps its data in Postgres.

Joint engineers publish the limits for each joint as a series of *versions*. A curve is judged by
the version that was in force when its bolt was tightened, however late it arrives. When there's a
recall, quality engineers search the results, re-judge them under other limits, list the parts that
are affected, and export the evidence as CSV.

## Trying it
You need Stet, Postgres 14 or later, Python 3, and curl 7.82 or later. Run this in the project's
folder, with port 8080 free. Unless `DATABASE_URL` is set, `stet run` starts a database of its own,
and says in server.log which folder holds it. Remove that folder to start afresh.

```sh
# Start the server with its first admin, and wait for it. The first build can take a few minutes.
export ADMIN_NAME=ada ADMIN_PASSWORD='a password for trying it'
stet run > server.log 2>&1 &
server=$!
while kill -0 $server && ! curl -sf -o /dev/null http://127.0.0.1:8080/healthz; do sleep 1; done

api() { token=$1 path=$2; shift 2; curl -sS -w '\n' "http://127.0.0.1:8080$path" -H "Authorization: Bearer $token" "$@"; }
field() { python3 -c "import json, sys; print(json.load(sys.stdin)['$1'])"; }

# Log in, register a spindle and give it a key, which is shown only once.
me=$(curl -sS http://127.0.0.1:8080/login --json "{\"name\": \"$ADMIN_NAME\", \"password\": \"$ADMIN_PASSWORD\"}" | field token)
api $me /spindles --json '{"name": "SP-1"}'
key=$(api $me /spindles/SP-1/keys --json "{\"password\": \"$ADMIN_PASSWORD\"}" | field key)

# Publish a version, and file a curve. Torque is in newton metres, and angles are in degrees.
api $me /joints/hub/versions --json '{"bolts": 1, "limits": {"min_torque": 40, "max_torque": 50, "min_angle": 80, "max_angle": 100}}'
sleep 1
api $key /spindles/SP-1/curves --json '{"joint": "hub", "tightened_at": "'$(date -u +%FT%TZ)'",
  "part": "H-1001", "position": 1, "samples": [{"torque": 5, "angle": 0}, {"torque": 44.5, "angle": 91}]}'

# Search, and export.
api $me /results -G --data-urlencode 'filter=joint = "hub" and verdict = "ok" and tightened_at >= 2027-01-01'
api $me /results.csv

# Publish tighter limits, and export the bolts that passed but would now fail.
api $me /joints/hub/versions --json '{"limits": {"min_torque": 46, "max_torque": 50, "min_angle": 80, "max_angle": 100}}'
api $me /joints/hub/versions/2/rejudged.csv -G -d rejudged=failed --data-urlencode 'filter=verdict = "ok"'

# Look up a part, and export the parts that passed but would now fail.
api $me /parts/H-1001
api $me /joints/hub/versions/2/rejudged/parts.csv -G -d standing=ok -d rejudged=failed

# Withdraw the tighter limits, so that version 1 judges the bolts that are tightened from now on.
api $me /joints/hub/versions/2/withdraw -X POST

# Stop the server.
kill $server
```

## Deploying it
`stet release` writes the program to out/. It creates its own tables, and any number of copies can
share one database. It reads these settings from its environment.

| Setting | Meaning |
|-|-|
| `DATABASE_URL` | The Postgres database |
| `ADMIN_NAME`, `ADMIN_PASSWORD` | The first admin. Start it with a new name to add another |
| `HOST`, `PORT` | Where it listens, which is 127.0.0.1:8080 by default |
| `HOSTS` | The names that it answers to, once it's deployed |
| `SQL_POOL` | Its connections to the database, 16 by default. Searches can take 8, so don't lower it |

## Routes
The roles are `quality_engineer`, `joint_engineer` and `admin`, and each may do all that those
before it may. Bodies are JSON, and `?` marks a field that can be left out. A request that
changes versions, spindles, keys, people or saved searches gets 400 and `unknown_parameter` if its
URL has a parameter. Filing a curve ignores any.

| Route | Who | What it does |
|-|-|-|
| `POST /spindles/:spindle/curves` | That spindle | Files `{joint, tightened_at, samples, part?, position?}`. It's 201, or 200 if that curve is already on file |
| `POST /joints/:joint/versions` | Joint engineer | Publishes `{limits, bolts?, effective_at?}`. With no time, it takes effect as soon as it may. With no `bolts`, it has those of the version that it takes over from |
| `POST /joints/:joint/versions/:number/withdraw` | Joint engineer | Withdraws that version for good, and replies with it. Its `withdrawn_at` and `withdrawn_by` are null until then, and withdrawing it again changes neither |
| `GET /joints`, `/joints/:joint/versions`, `/spindles` | Any role | Lists them |
| `GET /curves/:id` | Any role | One result, with its samples |
| `GET /results`, `/results.csv` | Any role | Searches the results |
| `GET /joints/:joint/versions/:number/rejudged`, `…/rejudged.csv` | Any role | Searches that joint's results, and adds that version's verdict beside each original. `rejudged=ok` or `failed` keeps only those |
| `GET /parts/:part` | Any role | The part's `standing` and `bolts`, in order of joint and position, or 404 if it has no curve. Each bolt has its `verdict`, and its `attempts` by time of tightening and then id. A part with more than 10,000 curves gets 422 and `too_many_curves`, but they're still filed, searched, listed and exported |
| `GET /parts`, `/parts.csv` | Any role | Lists the parts that have a result matching `filter` and `saved`. Each has its `standing`, and how many bolts are `failed`, `unjudged` and `missing`. `standing=ok`, `incomplete` or `failed` keeps only those |
| `GET /joints/:joint/versions/:number/rejudged/parts`, `…/parts.csv` | Any role | The same for that joint's results, and adds `rejudged_standing`. `rejudged=` keeps only the parts with that new standing |
| `PUT`, `DELETE /searches/:name`, `GET /searches` | Any role | The caller's saved searches, each `{filter, sort?}` |
| `POST /spindles` | Admin | Registers `{name}` |
| `POST`, `GET /spindles/:spindle/keys`, `DELETE …/keys/:id` | Admin | Makes a key from `{password, label?}`, where the password is the admin's. Lists and revokes keys |
| `POST`, `GET /people`, `PATCH /people/:id` | Admin | Adds `{name, role, password}`, lists people, and sets `{role?, disabled?}` |
| `POST /login`, `/logout`, `PUT /password` | Anyone with an account | Take `{name, password}`, nothing, and `{password, new_password}` |
| `GET /healthz` | Anyone | Says whether it's ready |

## Curves, versions and parts
A curve is `ok` if its last sample is within its version's limits, and `failed` if it isn't. If no
version was in force, it's `unjudged`. Replies and exports write a reading in full, with three
decimal places, and more only where it needs them.

Neither a new version nor a withdrawal reaches back. The joint's other versions judge the bolts that
are tightened from `withdrawn_at` on. One that was tightened while the version was in force is still
judged by it, even if its curve arrives later. To see such curves under other limits, re-judge them.

A part is `failed` if a bolt was left failed, `incomplete` if one is unjudged or missing, and
otherwise `ok`. An attempt at a bolt counts until it's `superseded`, by one that's dated later and
was also received after the first was tightened. So a good attempt from a fast clock doesn't hide a
failed retightening, and nor does a clock that was reset to 1970. NOTES.md has the exact rules.

## Searching
A search takes `filter`, `sort` (such as `-tightened_at,joint`) and `saved` (a saved search's name).
Its fields are `id`, `spindle`, `joint`, `tightened_at`, `received_at`, `final_torque`,
`final_angle`, `verdict` (`ok`, `failed` or `unjudged`), `version`, that version's `min_torque`,
`max_torque`, `min_angle` and `max_angle`, and then `part`, `position` and `superseded`. Those three
end each row of an export, and the reply to filing leaves out `superseded`. A filter has
`= != < <= > >=`, `in (…)`, `contains`, `starts_with`, `like`, `and`, `or` and `not`. Conditions
go in `filter`, so `?joint=hub` gets 400.

A date by itself is that whole day in UTC, on either side of a comparison, and in a saved search
too. `=` and `in` match any time in it, and `!=` any outside it. `<=` and `>=` include it, and `<`
and `>` exclude it. A full time, such as `2026-03-07T00:00:00Z`, is just that moment.

Results, parts, versions, joints, spindles and saved searches come in pages. If a reply has a
`next`, pass that as `after`. `limit` makes a page smaller. A CSV file has every match.

**Only a page with no `next` is the last.** Where filling a page of parts would take seconds, as for
a rare standing on a large ledger, it may be short or even empty. Its `next` gets further.

In a search, a re-judging or a list of parts, send an `after` with the same path, `filter`, `sort`,
`saved`, `standing` and `rejudged` as the search that gave it. With any others, or if that saved
search has changed, it gets 400 and `wrong_search`. `limit` may differ. It works after a restart,
and on any copy of the server.

## Limits
These are the things that the ledger can't do, or can't notice. NOTES.md has its exact rules,
including how large a request may be and how many searches run at once.

### Numbers and filters
- A reading may have up to 40 decimal places, and a version's limit may have three. Either may have
  an exponent, but a limit in quotes can't. A spreadsheet keeps just 15 digits of a number.
- Nothing is rounded, so a floating-point reading can just miss a limit. A controller that holds
  45.1 in a 32-bit float sends 45.099998474121094, which is below a minimum of 45.1, and so is
  failed. Likewise, 50.0004 is above a maximum of 50.
- `contains`, `starts_with` and `like` ignore case, though it matters in a name. So
  `not part starts_with "ab"` leaves out the part `AB2` too.
- The lists of versions, joints, spindles and saved searches don't check where an `after` came from.

### Wrong clocks
The ledger knows the time of a tightening only from its spindle, so a wrong clock can get a curve
the wrong version. It can also give a part the wrong standing.
- A clock that's slow by anything up to 365 days can leave a loose bolt's part `ok`. If its failed
  retightening is dated before the good attempt, it looks just like a late curve of an earlier one.
- So can a good curve from a fast clock that arrives only after the bolt was retightened, as after
  an outage. That includes one that got 422 and is sent again later, since a refusal isn't
  remembered.
- A failure from a fast clock counts until there's an attempt that's dated later still, so a
  retightening by a true clock may not clear it.

### Versions and withdrawals
- A curve from a fast clock can hold back a new version, or the withdrawal of the version that
  judged it, for five minutes. `withdrawn_at` is then just after that curve's date, and the version
  goes on judging until then. If it was still to come, it can even take effect while it waits.
- A result doesn't show that its version is withdrawn.
- A version keeps the `bolts` that it inherited, even from one that's later withdrawn.

### Parts
- The ledger doesn't know which joints a part should have, so one whose whole joint was skipped can
  still be `ok`.
- A bolt is only `missing` if its joint's version has `bolts`. Lowering `bolts` can pass a part with
  bolts missing, once that joint is tightened again. So can re-judging by a version with none.
- A retightening that names no part changes no standing.
- A mis-scanned part or a mistyped joint can't be corrected.

### Who did what
- A key outlives the admin who made it, and a result doesn't say which key filed it.
- `published_by` and `withdrawn_by` are account ids, which only an admin can turn into names.

### Speed
These were measured by hand, on four cores.
- Forty spindles filed 600 curves a second, of 450 samples each, or 200 a second on a single joint.
- With a million curves, a page of results by joint, spindle, verdict or time took about 20 ms, and
  one sorted by `superseded` took 3 s. Exporting them all took 6 to 12 s, or 14 s in order of
  torque, with the server under 40 MB.
- With a million curves over 30 days, on parts of five bolts or of 500, looking up a part took about
  10 ms. A page of one day's parts took at most 0.2 s, or 0.3 s re-judged. Exporting every part took
  5 s, or 10 s re-judged.
- With ten million curves on two million parts, as in slow/large_ledger.py, no page of parts took
  over 5 s. The 1,003 failed parts came on 17 pages in 82 s, or on 26 in 130 s re-judged. Before
  each short page, the server logs that a statement ran out of time.
- On ten million curves, four slow exports held up a fifth for 40 s. A page sorted by `superseded`
  took 24 s there, and can get 504.
- With 100,000 curves on one bolt, exporting them took 1 s, and a spindle waited at most 0.02 s
  during 100 lookups. Searching such a bolt is slow if most of its curves are dated over a year
  back, and each arrived after all those that are dated later. A page then took 25 s.

## What's proved, checked and tested
`stet prove --thorough` checks the proofs, and `stet test --thorough --scripts` runs the tests.

### Proved of the rules
These are proved, for all inputs, of the functions that make each decision.
- Under a version, a curve is OK exactly when its final torque and angle are within the limits,
  limits included, and otherwise it's failed. That's to the 40th decimal place.
- Of a joint's versions, the one chosen is the latest to take effect at or before the tightening,
  leaving out any whose `withdrawn_at` is at or before it. A curve is unjudged exactly when there's
  none.
- A curve is too far ahead exactly when it's dated more than five minutes from now. One that's let
  in holds a new version or a withdrawal back by at most that, and a microsecond.
- A new version's start is accepted exactly when it isn't in the past and is after the joint's last
  filed curve. With no time asked for, it gets the earliest such start.
- A version that leaves out `bolts` gets those of the one that would otherwise be in force at its
  start, or with none, of the last one published. Any with a `withdrawn_at` is passed over.
- `withdrawn_at` is the earliest time that isn't in the past and is after the last curve that the
  version judged. So a version can go on judging for five minutes after its withdrawal is answered.
- Neither publishing nor withdrawing changes the judgement of a bolt that's already tightened or on
  file.
- A key is accepted for a spindle exactly when looking it up finds that spindle. The lookup is only
  tested.
- In a re-judging of results, `rejudged=ok` or `failed` picks exactly the joint's curves to which
  that version gives that verdict. This assumes that a filter compares a reading with a limit
  exactly, which is tested.
- When one part is shown, each bolt has the worst verdict of its attempts that aren't superseded,
  and is missing exactly when it's needed and has none. The part is `ok` exactly when no bolt is
  missing and all those attempts are OK, and `failed` exactly when one of them failed. Finding the
  attempts and each version's `bolts` is only tested, and so is every standing in a list or an
  export, re-judged or not.
- There, an attempt is superseded exactly as NOTES.md says. That's never by a curve that arrived
  before the attempt was both dated and filed. If every curve arrives from 0 to 365 days after its
  date, only the dates matter. A bad attempt that's dated further back than that, and was the last
  of its bolt's to arrive, keeps its part from being `ok`. For a search, all this is only tested.

All of these take the time of a tightening from what its spindle reports, so the limits under
[Wrong clocks](#wrong-clocks) still apply.

### Proved of filing, publishing and withdrawing
- Filing asks to save the curve as it was sent, under the key's spindle, with the judgement of its
  last sample by the versions that were read for its joint. It never does so for a curve that's too
  far ahead.
- Publishing asks to save the joint, the limits and any `bolts` as they were sent, with the start
  and any inherited `bolts` that are decided as above, from the versions that were read.
- Withdrawing asks to mark the version that's named as withdrawn by the caller, at the time that's
  decided as above. It leaves alone a version that it finds withdrawn already, and replies with it.
- Otherwise, none of them succeeds before the save has returned. That the save is then committed and
  kept is only tested.
- Once a request has been signed in and read, these routes refuse it only for a wrong key, a curve
  that's too far ahead, a minimum above its maximum, a start that's too early, a version that isn't
  found, or a failure of the database. The server can still refuse one that's malformed or too
  large, or give up on one when it's short of time or memory.
- No other code uses the functions in src/access.stet that allow writes to curves and versions.

The proofs stop at SQL. They don't cover which rows a statement reads, which column gets each value,
whether a curve is a repeat, a version's number, or turning a filter into SQL. Nor do they cover
reading a request or writing a reply, including a searched result's `superseded` and the new verdict
that a re-judging shows. Those are tested, and partly checked as below.

### Checked by the database
The database checks these on every write, even another program's, unless the tables' owner turns the
checks off.
- No curve is changed or deleted. Nor is a version, except that it can be withdrawn once, which sets
  both `withdrawn_at` and `withdrawn_by`, and nothing else.
- A curve's final values are its last sample's, its version is the one in force, and its verdict
  follows that version's limits.
- A curve has both a part and a position from 1 to 999, or neither.
- No version takes effect before its `published_at`, or at or before a filed curve of its joint.
- No version is withdrawn at or before a filed curve that it judged.

### Only tested
- An acknowledged curve is kept and filed once, despite crashes, lost replies and repeats. That
  includes one from a release that kept only three places.
- An acknowledged withdrawal is kept, and engineers who race to make it are all told of the same
  one. The version is still listed, counted and able to re-judge, and passes on no `bolts`.
- A reading is read, stored and shown to its last digit, however it's written. Drawn numbers of up
  to 40 places are compared with what comes back.
- Each role, session and key can do only what it may. Nothing is filed with a key once its revoking
  has been answered.
- Searches, saved searches, exports and re-judgings have every match and no others, in order. Drawn
  filters, with dates and times, and drawn sorts are compared with a plain reading, page by page and
  as CSV.
- A list of parts has every part that matches, once, with the right standing, counts and re-judged
  standing. Drawn ledgers, whose attempts tie, arrive in any order and come from wrong clocks, are
  compared with a plain reading, and so is each result's `superseded`.
- On a ledger that's slow to read, every page of parts comes within 10 s, and together they have
  just the rows of the export.
- An `after` gives the rest of its own search, and any other search refuses it. A retightening
  between two pages makes no result repeat or go missing by moving it in the order.
- A search with a parameter that it wouldn't read is refused. So is a change with any, on every
  route but filing and logging in and out, and it saves nothing.
- An export shows the ledger at one moment, even if a bolt is retightened as it's sent. If it breaks
  off, the response is left incomplete, so a client has to heed that error.
- Slow searches and lookups don't hold up a spindle, and a slow download holds up nobody else. With
  100 lookups at once, of a part with 10,000 curves or 100,000, a spindle files within a second.
- Nobody can tell what searches someone else has saved. Passwords, tokens and keys aren't logged or
  sent to the database.
- Two real copies, with spindles racing an engineer who publishes and withdraws, agree with a plain
  reading of the spec.

## Upgrading from an older release
Don't leave any of these releases running beside this one.
- One from before dates meant whole days takes a date for midnight, believes every clock, and may
  give a version the wrong `bolts`. This release refuses its `after` for a list of parts.
- One from before withdrawals also gives 500 for a curve that it would judge by a withdrawn version.
- One from before parts also refuses a curve that has a part.
- One that kept only three decimal places also gives 500 for a result with more.
