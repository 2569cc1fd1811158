// Finds all that an export matches, as the ledger was at one moment, before any of it is sent. So
// no connection is held while a slow client reads.
import sql { Row }
import server/db
import ./access { Engineer }
import ./ledger { ResultWithLimits }
import ./queries { Query }
import ./summaries { Listing, Summary }
import ./turns

// Only a result's `superseded` can change, so the rest of it can be read later, by its id.
data Found is Row { id: Int, superseded: Bool }

// Some matches, as two lists of the same size, which take about half the memory of a list of Found.
pub data Batch { ids: List<Int>, superseded: List<Bool> }

// Returns every match at one moment, in order. They're in batches, since one list would need twice
// the memory as it grew.
pub fn of_results(engineer: Engineer, query: Query) -> List<Batch> {
  rows = query.criteria.query(access.curves(engineer))
  turns.as_search(engineer, () => {
    var all = List<Batch>()
    db.each_batch(rows.select<Found>(), found => {
      all.push(Batch {
        ids: found.map(each => each.id),
        superseded: found.map(each => each.superseded),
      })
    })

    all
  })
}

// Returns the batch's results in its order, as they were when they were found.
pub fn Batch.read(self, engineer: Engineer) -> List<ResultWithLimits> {
  found = db.all<ResultWithLimits>("""
    select {ledger.entry_columns}, wanted.superseded, min_torque, max_torque, min_angle, max_angle
    from unnest({@ids}::bigint[], {@superseded}::boolean[])
      with ordinality wanted (curve_id, superseded, place)
    join {ledger.results_with_limits(access.curves(engineer))} e on e.id = wanted.curve_id
    order by wanted.place
    """)
  if found.size != @ids.size { panic("a curve is never deleted") }
  found
}

// Returns every part at one moment, in order. A later curve can change all of a summary, so these
// are whole.
pub fn of_parts(engineer: Engineer, query: Query, listing: Listing) -> List<List<Summary>> {
  rows = summaries.rows(engineer, query.criteria, listing)
  turns.as_search(engineer, () => {
    var all = List<List<Summary>>()
    db.each_batch(
      "select * from {rows} s order by part",
      (take found: List<Summary>) => all.push(found),
    )
    all
  })
}
