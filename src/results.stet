// Engineers search the results, export what they find, and read one with its samples.
import error
import format
import json { Json }
import sql { Row }
import server/db { Page }
import server/http { Request }
import server/owned
import server/verbs { Verbs }
import ./access { Engineer }
import ./exports
import ./judging { Sample }
import ./ledger { Result, ShownResult }
import ./queries { Search }
import ./readings { Reading }
import ./result_pages

pub fn add_routes(edit router: http.Router<Text>) {
  router.read("GET /results", list_results)
  router.with(exports.route_options, group => group.stream("GET /results.csv", export_results))

  // On a slow machine, reading back the largest curve can take more than the usual 250 ms.
  router.with(http.Options { cpu: 2s }, group => group.read("GET /curves/:id", show_curve))
}

fn list_results(
  engineer: Engineer,
  request: Request,
  search: Search,
  paging: owned.Wanted<1_000>,
) -> Page<ShownResult> {
  query = search.query(engineer, request, :page)
  page = result_pages.read(engineer, query, paging.page())
  Page { items: page.items.map(found => found.shown()), next: page.next }
}

fn export_results(engineer: Engineer, edit out: http.Stream, request: Request, search: Search) {
  exports.send_results(engineer, edit out, "results.csv", search.query(engineer, request, :export))
}

data StoredCurve is Row { found: Result, torques: List<Reading>, angles: List<Reading> }
data ShownCurve is Json { found: format.Flat<ShownResult>, samples: List<Sample> }

fn show_curve(engineer: Engineer, id: Int) -> ShownCurve {
  curves = access.curves(engineer)
  stored = error.found(db.one<StoredCurve>("""
    select r.*, c.torques, c.angles from {ledger.results(curves)} r join {curves} c on c.id = r.id
    where r.id = {id}
    """))
  samples = List.filled_by(stored.torques.size, i => {
    Sample { torque: stored.torques[i], angle: stored.angles[i] }
  })

  ShownCurve { found: format.Flat(stored.found.shown()), samples }
}
