// Finds the results that match a search.
import sql { Row }
import server/db
import server/db_query

data Match is Row { id: Int }

// Returns the ids of every match at one moment, in order. They're in batches, since one list would
// need twice the memory as it grew.
pub fn ids(query: db_query.Query) -> List<List<Int>> {
  var batches = List<List<Int>>()
  db.each_batch(query.select<Match>(), batch => batches.push(batch.map(found => found.id)))
  batches
}
