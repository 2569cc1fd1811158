// Finds the results that match a search. That can mean reading the whole ledger, so searches take
// turns, as do lookups, and leave connections for the spindles.
import error
import sql { Row }
import tasks
import server/db { Page }
import server/row
import server/slots
import ./access { Curves, Engineer }
import ./criteria { Criteria }
import ./cursors
import ./curves { Entry, Result }
import ./summaries { Listing, Summary }

// `identity` is the same for each page of a search, and differs for any other search.
pub data Query { criteria: Criteria, identity: Text }

pub fn page(engineer: Engineer, query: Query, wanted: db.PageRequest) -> Page<Result> {
  if query.criteria.has_changing_order() { return page_as_at_first(engineer, query, wanted) }

  form = cursors.of_results(query.identity)
  place = form.unmarked(wanted)
  found = in_turn(engineer, () => db.snapshot(tx => {
    read_page(edit tx, access.curves(engineer), query.criteria, place)
  }))

  form.marked(found)
}

// If the page's own statement selected `superseded`, Postgres would sort the ledger on one core.
fn read_page(
  edit tx: db.Tx,
  ledger: sql.Rows<Curves>,
  criteria: Criteria,
  wanted: db.PageRequest,
) -> Page<Result> {
  found = criteria.query(ledger).page_in<Entry>(edit tx, wanted)
  ids = found.items.map(entry => entry.id)
  superseded = Set.of(
    tx.all<Int>("select id from {curves.results(ledger)} r where id = any({ids}) and superseded")
  )
  items = found.items.map(entry => Result { entry, superseded: superseded.has(entry.id) })
  Page { items, next: found.next }
}

// A retightening could move a result onto a page that has been read, or off one. So every page
// reads just the curves that the first did, which are those up to `last_id`.
fn page_as_at_first(engineer: Engineer, query: Query, wanted: db.PageRequest) -> Page<Result> {
  in_turn(engineer, () => db.snapshot(tx => {
    last_id = if wanted.after is some(after) {
      cursors.last_id_in(after)
    } else {
      row.required(tx.one<Int>("select coalesce(max(id), 0) from {access.curves(engineer)}"))
    }

    ledger = access.curves(engineer).where("id <= {last_id}")
    attempts = row.required(tx.one<Int>("select count(*) from {ledger} where part is not null"))
    form = cursors.of_results_up_to(query.identity, last_id, attempts)
    form.marked(read_page(edit tx, ledger, query.criteria, form.unmarked(wanted)))
  }))
}

// Together these are half of the 10 s that a page of parts may take.
const time_to_fill = 2s
const time_to_walk = 3s

// The parts that have a matching result. The query's order doesn't apply to them. The cursor is the
// name of the last part that has been looked at, which needn't be on the page.
//
// Postgres can usually fill a page at once, by whichever index suits the filter. Only trying shows
// whether it can, since a standing isn't stored. If the database is down, the walk fails too.
pub fn page_of_parts(
  engineer: Engineer,
  query: Query,
  listing: Listing,
  wanted: db.PageRequest,
) -> Page<Summary> {
  rows = parts(engineer, query, listing)
  form = cursors.of_parts(query.identity)
  after = form.unmarked(wanted).after else ""
  found = in_turn(engineer, () => {
    tasks.limit_waits(
      time_to_fill,
      () => fill_page(rows, after, wanted.limit),
    ) catch error.Error { status: 503 | 504, .. } {
      walk_page(engineer, rows, after, wanted.limit)
    }
  })

  form.marked(found)
}

fn fill_page(rows: sql.Rows<Summary>, after: Str, limit: Int) -> Page<Summary> {
  db.snapshot(tx => {
    turn_off_jit(edit tx)
    cut_to(limit, first_parts(edit tx, rows.where("part > {after}"), limit + 1))
  })
}

// A stretch is this many curves, and the rest of the last one's part.
const curves_in_stretch = 2_000

// Reads the ledger one stretch at a time, in order of part, until the page is full or its time is
// up. It reads at least one, so `next` always gets further.
fn walk_page(engineer: Engineer, rows: sql.Rows<Summary>, after: Str, limit: Int) -> Page<Summary> {
  deadline = Clock.monotonic() + time_to_walk
  db.snapshot(tx => {
    turn_off_jit(edit tx)
    var items = List<Summary>(), reached = copy after
    loop {
      end = tx.one<Text>("""
        select part from (
          select part from {access.curves(engineer)} where part > {reached}
          order by part limit {curves_in_stretch}) stretch
        order by part desc limit 1
        """)
        else return Page { items, next: none }

      stretch = rows.where("part > {reached} and part <= {end}")
      items += first_parts(edit tx, stretch, limit + 1 - items.size)
      if items.size > limit { return cut_to(limit, items) }
      if Clock.monotonic() >= deadline { return Page { items, next: end } }
      reached = end
    }
  })
}

// Postgres would spend over half a second compiling a query of parts, which takes far less to run.
fn turn_off_jit(edit tx: db.Tx) { _ = tx.one<Text>("select set_config('jit', 'off', true)") }

fn first_parts(edit tx: db.Tx, rows: sql.Rows<Summary>, count: Int) -> List<Summary> {
  tx.all<Summary>("select * from {rows} s order by part limit {count}")
}

// A part that's over the limit shows that there's another page.
fn cut_to(limit: Int, take items: List<Summary>) -> Page<Summary> {
  if items.size <= limit { return Page { items, next: none } }
  items.truncate(limit)
  Page { next: items[limit - 1].part, items }
}

fn parts(engineer: Engineer, query: Query, listing: Listing) -> sql.Rows<Summary> {
  results = query.criteria.query(access.curves(engineer))
  summaries.rows(engineer, results.rows<summaries.Match>(), listing)
}

data Match is Row { id: Int, superseded: Bool }

// Some matches, as two lists of the same size, which take about half the memory of a list of Match.
pub data Batch { ids: List<Int>, superseded: List<Bool> }

// Returns every match at one moment, in order. They're in batches, since one list would need twice
// the memory as it grew.
pub fn batches(engineer: Engineer, query: Query) -> List<Batch> {
  rows = query.criteria.query(access.curves(engineer))
  in_turn(engineer, () => {
    var all = List<Batch>()
    db.each_batch(rows.select<Match>(), found => {
      all.push(Batch {
        ids: found.map(each => each.id),
        superseded: found.map(each => each.superseded),
      })
    })

    all
  })
}

// Likewise for parts. A later curve can change all of a summary, so these are whole.
pub fn batches_of_parts(engineer: Engineer, query: Query, listing: Listing) -> List<List<Summary>> {
  rows = parts(engineer, query, listing)
  in_turn(engineer, () => {
    var all = List<List<Summary>>()
    db.each_batch(
      "select * from {rows} s order by part",
      (take found: List<Summary>) => all.push(found),
    )
    all
  })
}

// A lookup takes its turn as a search does. It keeps that while `show` makes its reply, which can
// take as long as the reading.
pub fn look_up<R: Row, T: Owned>(
  engineer: Engineer,
  statement: sql.Statement<R>,
  show: fn([R]) -> T fails error.Error,
) -> T {
  in_turn(engineer, () => show(db.all<R>(statement)))
}

const max_searches = 8  // half of the server's connections
const max_searches_each = 2

// A person's own limit comes first, so their waiting searches hold nothing that others need.
fn in_turn<R>(engineer: Engineer, search: fn() -> R fails error.Error) -> R {
  slots.run_when_free("searches of {engineer.id}", () => max_searches_each, 20s, () => {
    slots.run_when_free("searches", () => max_searches, 20s, search)
      else fail error.new(503, "too many searches are running", code: "busy")
  }) else fail error.new(429, "wait for one of your searches to end", code: "too_many_searches")
}
