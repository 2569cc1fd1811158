// Finds the results that match a search. That can mean reading the whole ledger, so searches take
// turns, and leave connections for the spindles.
import error
import sql { Row }
import server/db { Page }
import server/db_query
import server/slots
import ./access { Engineer }
import ./cursors
import ./curves { Result }

// `identity` is the same for each page of a search, and differs for any other search.
pub data Query { rows: db_query.Query, identity: Text }

pub fn page(engineer: Engineer, query: Query, take wanted: db.PageRequest) -> Page<Result> {
  if wanted.after is some(after) {
    wanted.after = cursors.unmarked(after, query.identity) else fail error.bad_request(
      "`after` isn't from this search: send the search that gave it, or start again",
      code: "wrong_search",
    )
  }

  var found = in_turn(engineer, () => query.rows.page<Result>(wanted))
  found.next = found.next.map(cursor => cursors.marked(cursor, query.identity))
  found
}

data Match is Row { id: Int, superseded: Bool }

// Some matches, as two lists of the same size, which take about half the memory of a list of Match.
pub data Batch { ids: List<Int>, superseded: List<Bool> }

// Returns every match at one moment, in order. They're in batches, since one list would need twice
// the memory as it grew.
pub fn batches(engineer: Engineer, query: Query) -> List<Batch> {
  in_turn(engineer, () => {
    var all = List<Batch>()
    db.each_batch(query.rows.select<Match>(), found => {
      all.push(Batch {
        ids: found.map(each => each.id),
        superseded: found.map(each => each.superseded),
      })
    })

    all
  })
}

const max_searches = 8  // half of the server's connections
const max_searches_each = 2

// A person's own limit comes first, so their waiting searches hold nothing that others need.
fn in_turn<R>(engineer: Engineer, search: fn() -> R fails error.Error) -> R {
  slots.run_when_free("searches of {engineer.id}", () => max_searches_each, 20s, () => {
    slots.run_when_free("searches", () => max_searches, 20s, search)
      else fail error.new(503, "too many searches are running", code: "busy")
  }) else fail error.new(429, "wait for one of your searches to end", code: "too_many_searches")
}
