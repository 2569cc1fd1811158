// Reads a search from its request, for every route that searches.
import error
import filters { Filter }
import json
import server/http { Request }
import ./access { Engineer }
import ./criteria { Criteria }
import ./names { Name }
import ./parameters
import ./searches { SavedSearch }

// `identity` is the same for each page of a search, and differs for any other search.
pub data Query { criteria: Criteria, identity: Text }

// A result has to match both `filter` and the search that `saved` names. `sort` replaces that
// one's.
pub data Search { filter: Text = "", sort: Text = "", saved: Name? = none }

// A script whose variable is unset sends `saved=`, which mustn't mean every result.
pub Search is http.Query { null_is_none = false }

const search_parameters: List<Text> = ["filter", "saved"]

// `also_reads` names the route's other parameters, including `sort` if it can be sorted.
pub fn Search.query(
  self,
  engineer: Engineer,
  request: Request,
  also_reads: [Text],
  scope: Filter = filters.everything(),
) -> Query {
  refuse_unread(request, search_parameters + also_reads)

  var conditions: List<Filter> = [scope, criteria.parse_filter(@filter)], sort = copy @sort
  stored = @saved.map(name => searches.find(engineer, name))
  if stored is some(saved) {
    conditions.push(criteria.parse_filter(saved.filter))
    if sort.is_blank() { sort = saved.sort }
  }

  Query {
    criteria: criteria.checked(engineer, :all_of(conditions), sort),
    identity: identity_of(request, stored),
  }
}

// Every parameter counts but the two that choose a page, so one that's added later does too.
fn identity_of(request: Request, saved: SavedSearch?) -> Text {
  given = parameters.of(request).filter(each => each.name is not "after" | "limit")
  json.encode((request.path, given.map(each => (each.name, each.value)).sorted(), saved))
}

// The router ignores what a route doesn't read. That would drop a condition such as `?joint=axle`,
// and the reply would pass for that joint's results.
fn refuse_unread(request: Request, known: [Text]) {
  if request.has_body() or parameters.of(request).any(given => not known.has(given.name)) {
    fail error.bad_request(
      "this search has a body or an unknown parameter: put its conditions in the parameter `filter`",
      code: "unknown_parameter",
    )
  }
}
