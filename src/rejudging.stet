// Reports how a joint's curves would fare under one version of its window. Curves and limits
// never change, so this is worked out for each request, and nothing is saved.
part rejudging_proof

import decimal
import filters { Filter }
import format
import json { Json }
import server/db { Page }
import server/http { Request }
import server/owned
import server/verbs { Verbs }
import ./access { Engineer }
import ./exports
import ./judging { Judgement, Limits, Version }
import ./ledger { Entry, ShownResult }
import ./names { Name }
import ./queries { Search }
import ./readings { Limit, Reading, value_of }
import ./result_pages
import ./windows

pub fn add_routes(edit router: http.Router<Text>) {
  router.read("GET /joints/:joint/versions/:number/rejudged", list_rejudged)
  router.with(exports.route_options, group => {
    group.stream("GET /joints/:joint/versions/:number/rejudged.csv", export_rejudged)
  })
}

// Keeps only the curves whose new verdict is this.
type NewVerdict = ok | failed
data Only { rejudged: NewVerdict? = none }
Only is http.Query { null_is_none = false }

data Rejudged is Json { original: format.Flat<ShownResult>, rejudged: Judgement }

fn list_rejudged(
  engineer: Engineer,
  request: Request,
  joint: Name,
  number: Int,
  search: Search,
  only: Only,
  paging: owned.Wanted<1_000>,
) -> Page<Rejudged> {
  version = windows.find_version(joint, number)
  query = search.query(engineer, request, :page, scope(joint, version, only))
  page = result_pages.read(engineer, query, paging.page())
  items = page.items.map(found => {
    Rejudged { original: format.Flat(found.shown()), rejudged: version.judge(found.entry.final()) }
  })

  Page { items, next: page.next }
}

fn export_rejudged(
  engineer: Engineer,
  edit out: http.Stream,
  request: Request,
  joint: Name,
  number: Int,
  search: Search,
  only: Only,
) {
  version = windows.find_version(joint, number)
  query = search.query(engineer, request, :export, scope(joint, version, only))
  exports.send_results(
    engineer,
    edit out,
    "{joint}-rejudged-by-{number}.csv",
    query,
    rejudged_by: version,
  )
}

fn scope(joint: Name, version: Version, only: Only) -> Filter {
  of_joint = filters.compare("joint", :equal, :text(joint))
  wanted = only.rejudged else return of_joint
  match wanted {
    :ok => :all_of([of_joint, within(version.limits)])
    :failed => :all_of([of_joint, :none_of([within(version.limits)])])
  }
}

// Picks out the curves that `Version.judge` calls OK, so that the database can page through them.
fn within(limits: Limits) -> Filter {
  :all_of([
    filters.compare("final_torque", :at_least, exact(limits.min_torque)),
    filters.compare("final_torque", :at_most, exact(limits.max_torque)),
    filters.compare("final_angle", :at_least, exact(limits.min_angle)),
    filters.compare("final_angle", :at_most, exact(limits.max_angle)),
  ])
}

fn exact(limit: Limit) -> filters.Value { :decimal(decimal.Unbounded.of(limit)) }
