// Engineers search the ledger.
import server/db { Page }
import server/http
import server/owned
import server/verbs { Verbs }
import ./access { Engineer }
import ./criteria
import ./curves { Entry }

pub fn add_routes(edit router: http.Router<Text>) { router.read("GET /results", list_results) }

pub data Search is http.Query { filter: Text = "", sort: Text = "" }

fn list_results(engineer: Engineer, search: Search, paging: owned.Wanted<1000>) -> Page<Entry> {
  query = criteria.query(engineer, criteria.parse_filter(search.filter), search.sort)
  query.page<Entry>(paging.page())
}
