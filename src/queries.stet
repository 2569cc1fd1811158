// Reads a search from its request, for every route that searches.
import error
import filters { Filter }
import json
import server/http { Request }
import ./access { Engineer }
import ./bolts { Standing }
import ./criteria { Criteria }
import ./names { Name }
import ./parameters
import ./searches { SavedSearch }

// `identity` is the same for each page of a search, and differs for any other search.
pub data Query { criteria: Criteria, identity: Text }

// A result has to match both `filter` and the search that `saved` names. `sort` replaces that
// one's.
pub data Search { filter: Text = "", sort: Text = "", saved: Name? = none }

// `filter` and `saved` pick results, as in a Search. Parts have only one order, so there's no
// `sort`.
pub data PartSearch { filter: Text = "", saved: Name? = none, standing: Standing? = none }

// A script whose variable is unset sends `saved=`, which mustn't mean every result.
pub Search is http.Query { null_is_none = false }
pub PartSearch is http.Query { null_is_none = false }

// How a route sends what it finds.
pub type Output = page | export

const paging_parameters: List<Text> = ["after", "limit"]

// Only a re-judging has a `rejudging_scope`, which picks the results that it's about.
pub fn Search.query(
  self,
  engineer: Engineer,
  request: Request,
  output: Output,
  rejudging_scope: Filter? = none,
) -> Query {
  refuse_unread(request, ["filter", "saved", "sort"], output, rejudging_scope is not none)
  @resolved(engineer, request, rejudging_scope)
}

pub fn PartSearch.query(
  self,
  engineer: Engineer,
  request: Request,
  output: Output,
  rejudging_scope: Filter? = none,
) -> Query {
  refuse_unread(request, ["filter", "saved", "standing"], output, rejudging_scope is not none)
  Search { filter: @filter, saved: @saved }.resolved(engineer, request, rejudging_scope)
}

// The router ignores what a route doesn't read. That would drop a condition such as `?joint=axle`,
// and the reply would pass for that joint's results.
fn refuse_unread(request: Request, fields: [Text], output: Output, is_rejudging: Bool) {
  var known = copy fields
  if output is :page { known += paging_parameters }
  if is_rejudging { known.push("rejudged") }

  if request.has_body() or parameters.of(request).any(given => not known.has(given.name)) {
    fail error.bad_request(
      "this search has a body or an unknown parameter: put its conditions in the parameter `filter`",
      code: "unknown_parameter",
    )
  }
}

// Joins the scope, the filter and any saved search into one query.
fn Search.resolved(self, engineer: Engineer, request: Request, scope: Filter?) -> Query {
  var conditions: List<Filter> = [scope else filters.everything(), criteria.parse_filter(@filter)]
  var sort = copy @sort
  stored = @saved.map(name => searches.find(engineer, name))
  if stored is some(saved) {
    conditions.push(criteria.parse_filter(saved.filter))
    if sort.is_blank() { sort = saved.sort }
  }

  Query {
    criteria: criteria.checked(engineer, :all_of(conditions), sort),
    identity: identity_of(request, stored),
  }
}

// Every parameter counts but the two that choose a page, so one that's added later does too.
fn identity_of(request: Request, saved: SavedSearch?) -> Text {
  given = parameters.of(request).filter(each => not paging_parameters.has(each.name))
  json.encode((request.path, given.map(each => (each.name, each.value)).sorted(), saved))
}
