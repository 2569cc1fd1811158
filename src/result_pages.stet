// Reads a page of the results that match a search.
import sql
import server/db { Page }
import server/row
import ./access { Curves, Engineer }
import ./criteria { Criteria }
import ./cursors
import ./ledger { Entry, Result }
import ./queries { Query }
import ./turns

pub fn read(engineer: Engineer, query: Query, wanted: db.PageRequest) -> Page<Result> {
  if query.criteria.has_changing_order() { return read_as_at_first(engineer, query, wanted) }

  form = cursors.of_results(query.identity)
  place = form.unmarked(wanted)
  found = turns.as_search(engineer, () => db.snapshot(tx => {
    read_page(edit tx, access.curves(engineer), query.criteria, place)
  }))

  form.marked(found)
}

// If the page's own statement selected `superseded`, Postgres would sort the ledger on one core.
fn read_page(
  edit tx: db.Tx,
  curves: sql.Rows<Curves>,
  criteria: Criteria,
  wanted: db.PageRequest,
) -> Page<Result> {
  found = criteria.query(curves).page_in<Entry>(edit tx, wanted)
  ids = found.items.map(entry => entry.id)
  superseded = Set.of(
    tx.all<Int>("select id from {ledger.results(curves)} r where id = any({ids}) and superseded")
  )
  items = found.items.map(entry => Result { entry, superseded: superseded.has(entry.id) })
  Page { items, next: found.next }
}

// A retightening could move a result onto a page that has been read, or off one. So every page
// reads just the curves that the first did, which are those up to `last_id`.
fn read_as_at_first(engineer: Engineer, query: Query, wanted: db.PageRequest) -> Page<Result> {
  turns.as_search(engineer, () => db.snapshot(tx => {
    last_id = if wanted.after is some(after) {
      cursors.last_id_in(after)
    } else {
      row.required(tx.one<Int>("select coalesce(max(id), 0) from {access.curves(engineer)}"))
    }

    curves = access.curves(engineer).where("id <= {last_id}")
    attempts = row.required(tx.one<Int>("select count(*) from {curves} where part is not null"))
    form = cursors.of_results_up_to(query.identity, last_id, attempts)
    form.marked(read_page(edit tx, curves, query.criteria, form.unmarked(wanted)))
  }))
}
