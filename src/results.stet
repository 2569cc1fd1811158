// Engineers search the ledger, and export what they find.
import server/db { Page }
import server/http { Request }
import server/owned
import server/verbs { Verbs }
import ./access { Engineer }
import ./criteria
import ./curves { ShownResult }
import ./evidence
import ./queries { Search }
import ./result_pages
import ./searches { SavedSearch }

pub fn add_routes(edit router: http.Router<Text>) {
  router.read("GET /results", list_results)
  router.with(evidence.route_options, group => group.stream("GET /results.csv", export_results))
}

fn list_results(
  engineer: Engineer,
  request: Request,
  search: Search,
  paging: owned.Wanted<1_000>,
) -> Page<ShownResult> {
  query = search.query(engineer, request, also_reads: ["sort", "after", "limit"])
  page = result_pages.read(engineer, query, paging.page())
  Page { items: page.items.map(found => found.shown()), next: page.next }
}

fn export_results(engineer: Engineer, edit out: http.Stream, request: Request, search: Search) {
  evidence.send(engineer, edit out, "results.csv", search.query(engineer, request, also_reads: [
    "sort",
  ]))
}
