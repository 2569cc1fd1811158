// Finds the results that match a search. That can mean reading the whole ledger, so searches take
// turns, and leave connections for the spindles.
import error
import sql { Row }
import server/db { Page }
import server/db_query
import server/slots
import ./access { Engineer }
import ./curves { Entry }

pub fn page(engineer: Engineer, query: db_query.Query, wanted: db.PageRequest) -> Page<Entry> {
  in_turn(engineer, () => query.page<Entry>(wanted))
}

data Match is Row { id: Int }

// Returns the ids of every match at one moment, in order. They're in batches, since one list would
// need twice the memory as it grew.
pub fn ids(engineer: Engineer, query: db_query.Query) -> List<List<Int>> {
  in_turn(engineer, () => {
    var batches = List<List<Int>>()
    db.each_batch(query.select<Match>(), batch => batches.push(batch.map(found => found.id)))
    batches
  })
}

const max_searches = 8  // half of the server's connections
const max_searches_each = 2

// A person's own limit comes first, so their waiting searches hold nothing that others need.
fn in_turn<R>(engineer: Engineer, search: fn() -> R fails error.Error) -> R {
  slots.run_when_free("searches of {engineer.id}", () => max_searches_each, 20s, () => {
    slots.run_when_free("searches", () => max_searches, 20s, search)
      else fail error.new(503, "too many searches are running", code: "busy")
  }) else fail error.new(429, "wait for one of your searches to end", code: "too_many_searches")
}
