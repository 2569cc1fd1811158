// Reads a page of the parts that match a search, in a few seconds however large the ledger is.
import error
import sql
import tasks
import server/db { Page }
import ./access { Engineer }
import ./cursors
import ./queries { Query }
import ./summaries { Listing, Summary }
import ./turns

// Together these are half of the 10 s that a page of parts may take.
const time_to_fill = 2s
const time_to_walk = 3s

// The parts that have a matching result. The query's order doesn't apply to them. The cursor is the
// name of the last part that has been looked at, which needn't be on the page.
//
// Postgres can usually fill a page at once, by whichever index suits the filter. Only trying shows
// whether it can, since a standing isn't stored. If the database is down, the walk fails too.
pub fn read(
  engineer: Engineer,
  query: Query,
  listing: Listing,
  wanted: db.PageRequest,
) -> Page<Summary> {
  rows = summaries.rows(engineer, query.criteria, listing)
  form = cursors.of_parts(query.identity)
  after = form.unmarked(wanted).after else ""
  found = turns.as_search(engineer, () => {
    tasks.limit_waits(
      time_to_fill,
      () => fill_page(rows, after, wanted.limit),
    ) catch error.Error { status: 503 | 504, .. } {
      walk_page(engineer, rows, after, wanted.limit)
    }
  })

  form.marked(found)
}

fn fill_page(rows: sql.Rows<Summary>, after: Str, limit: Int) -> Page<Summary> {
  db.snapshot(tx => {
    turn_off_jit(edit tx)
    cut_to(limit, first_parts(edit tx, rows.where("part > {after}"), limit + 1))
  })
}

// A stretch is this many curves, and the rest of the last one's part.
const curves_in_stretch = 2_000

// Reads the ledger one stretch at a time, in order of part, until the page is full or its time is
// up. It reads at least one, so `next` always gets further.
fn walk_page(engineer: Engineer, rows: sql.Rows<Summary>, after: Str, limit: Int) -> Page<Summary> {
  deadline = Clock.monotonic() + time_to_walk
  db.snapshot(tx => {
    turn_off_jit(edit tx)
    var items = List<Summary>(), reached = copy after
    loop {
      end = tx.one<Text>("""
        select part from (
          select part from {access.curves(engineer)} where part > {reached}
          order by part limit {curves_in_stretch}) stretch
        order by part desc limit 1
        """)
        else return Page { items, next: none }

      stretch = rows.where("part > {reached} and part <= {end}")
      items += first_parts(edit tx, stretch, limit + 1 - items.size)
      if items.size > limit { return cut_to(limit, items) }
      if Clock.monotonic() >= deadline { return Page { items, next: end } }
      reached = end
    }
  })
}

// Postgres would spend over half a second compiling a query of parts, which takes far less to run.
fn turn_off_jit(edit tx: db.Tx) { _ = tx.one<Text>("select set_config('jit', 'off', true)") }

fn first_parts(edit tx: db.Tx, rows: sql.Rows<Summary>, count: Int) -> List<Summary> {
  tx.all<Summary>("select * from {rows} s order by part limit {count}")
}

// A part that's over the limit shows that there's another page.
fn cut_to(limit: Int, take items: List<Summary>) -> Page<Summary> {
  if items.size <= limit { return Page { items, next: none } }
  items.truncate(limit)
  Page { next: items[limit - 1].part, items }
}
