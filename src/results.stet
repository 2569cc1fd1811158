// Engineers search the ledger, and export what they find.
import filters { Filter }
import server/db { Page }
import server/db_query
import server/http
import server/owned
import server/verbs { Verbs }
import ./access { Engineer }
import ./criteria
import ./curves { Entry }
import ./evidence
import ./names { Name }
import ./searches

pub fn add_routes(edit router: http.Router<Text>) {
  router.read("GET /results", list_results)
  router.with(evidence.route_options, group => group.stream("GET /results.csv", export_results))
}

// A result has to match both `filter` and the search that `saved` names. `sort` replaces that
// one's.
pub data Search is http.Query { filter: Text = "", sort: Text = "", saved: Name? = none }

pub fn Search.query(
  self,
  engineer: Engineer,
  scope: Filter = filters.everything(),
) -> db_query.Query {
  var conditions: List<Filter> = [scope, criteria.parse_filter(@filter)], sort = copy @sort
  if @saved is some(name) {
    saved = searches.find(engineer, name)
    conditions.push(criteria.parse_filter(saved.filter))
    if sort.is_blank() { sort = saved.sort }
  }

  criteria.query(engineer, :all_of(conditions), sort)
}

fn list_results(engineer: Engineer, search: Search, paging: owned.Wanted<1_000>) -> Page<Entry> {
  search.query(engineer).page<Entry>(paging.page())
}

fn export_results(engineer: Engineer, edit out: http.Stream, search: Search) {
  evidence.send(edit out, "results.csv", search.query(engineer))
}
