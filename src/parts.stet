// Traces a part to its bolts, and lists the parts to recall. A standing is worked out for each
// request, and isn't stored.
import error
import filters { Filter }
import json { Json }
import sql { Row }
import server/db { Page }
import server/http { Request }
import server/owned
import server/verbs { Verbs }
import ./access { Engineer }
import ./bolts { Attempt, Bolt, BoltVerdict, Standing }
import ./exports
import ./ledger { Entry, Result, ShownResult }
import ./names { Name }
import ./part_pages
import ./queries { PartSearch }
import ./summaries { Listing, Rejudging, Summary }
import ./turns
import ./windows

pub fn add_routes(edit router: http.Router<Text>) {
  router.with(http.Options { memory: 1 << 30 }, group => group.read("GET /parts/:part", show_part))
  router.read("GET /parts", list_parts)
  router.read("GET /joints/:joint/versions/:number/rejudged/parts", list_rejudged)
  router.with(exports.route_options, group => {
    group.stream("GET /parts.csv", export_parts)
    group.stream("GET /joints/:joint/versions/:number/rejudged/parts.csv", export_rejudged)
  })
}

data ShownBolt is Json {
  joint: Text,
  position: Int,
  verdict: BoltVerdict,
  attempts: List<ShownResult>,
}

data ShownPart is Json { part: Text, standing: Standing, bolts: List<ShownBolt> }

// `bolts` is that of the version that judged the curve.
data Traced is Row { entry: Entry, bolts: Int? }

fn Traced.bolt(self) -> Bolt {
  position = @entry.position else panic("a curve that has a part has a position")
  Bolt { joint: @entry.joint, position }
}

fn Traced.attempt(self) -> Attempt {
  Attempt {
    bolt: @bolt(),
    tightened_at: @entry.tightened_at,
    received_at: @entry.received_at,
    verdict: @entry.verdict,
    bolts: @bolts else 0,
  }
}

fn Traced.shown(self, assessed: bolts.Assessment) -> ShownResult {
  Result { entry: @entry, superseded: not assessed.counted.has(@attempt()) }.shown()
}

// A scanner that's stuck can give one serial to any number of curves.
const max_curves_shown = 10_000

fn show_part(engineer: Engineer, request: Request, part: Name) -> http.Response {
  // The limit comes before the sort, so the rest of a huge part's curves aren't read.
  statement: sql.Statement<Traced> = """
    select r.*, v.bolts from (
      select {ledger.entry_columns} from {access.curves(engineer)}
      where part = {part} limit {max_curves_shown + 1}) r
    left join {access.versions()} v on v.joint = r.joint and v.number = r.version
    order by r.tightened_at, r.id
    """
  turns.look_up(engineer, statement, traced => {
    if traced.is_empty() { fail error.not_found("no curve names that part") }
    if traced.size > max_curves_shown {
      fail error.new(
        422,
        "that part has more than 10,000 curves: search for it by `filter`, in /results, /results.csv or /parts",
        code: "too_many_curves",
      )
    }

    http.json(200, request.compute(() => json.encode(trace_part(part, traced))))
  })
}

fn trace_part(part: Str, traced: [Traced]) -> ShownPart {
  assessed = bolts.assess(traced.map(each => each.attempt()))
  by_bolt = traced.group_by(each => each.bolt())
  var shown = assessed.verdicts.map((bolt, verdict) => {
    attempts = by_bolt.get(bolt).map(all => all.map(each => each.shown(assessed))) else []
    ShownBolt { joint: bolt.joint, position: bolt.position, verdict, attempts }
  })

  shown.sort_by(bolt => (bolt.joint[..], bolt.position))
  ShownPart { part, standing: assessed.standing, bolts: shown }
}

fn list_parts(
  engineer: Engineer,
  request: Request,
  search: PartSearch,
  paging: owned.Wanted<1_000>,
) -> Page<Summary> {
  query = search.query(engineer, request, :page)
  part_pages.read(engineer, query, Listing { standing: search.standing }, paging.page())
}

fn export_parts(engineer: Engineer, edit out: http.Stream, request: Request, search: PartSearch) {
  query = search.query(engineer, request, :export)
  exports.send_parts(engineer, edit out, "parts.csv", query, Listing { standing: search.standing })
}

// Keeps only the parts whose new standing is this.
data Only { rejudged: Standing? = none }
Only is http.Query { null_is_none = false }

fn rejudged_listing(joint: Name, number: Int, search: PartSearch, only: Only) -> Listing {
  version = windows.find_version(joint, number)
  Listing {
    standing: search.standing,
    rejudging: Rejudging { joint, version, standing: only.rejudged },
  }
}

fn of_joint(joint: Name) -> Filter { filters.compare("joint", :equal, :text(joint)) }

fn list_rejudged(
  engineer: Engineer,
  request: Request,
  joint: Name,
  number: Int,
  search: PartSearch,
  only: Only,
  paging: owned.Wanted<1_000>,
) -> Page<Summary> {
  listing = rejudged_listing(joint, number, search, only)
  query = search.query(engineer, request, :page, of_joint(joint))
  part_pages.read(engineer, query, listing, paging.page())
}

fn export_rejudged(
  engineer: Engineer,
  edit out: http.Stream,
  request: Request,
  joint: Name,
  number: Int,
  search: PartSearch,
  only: Only,
) {
  listing = rejudged_listing(joint, number, search, only)
  query = search.query(engineer, request, :export, of_joint(joint))
  exports.send_parts(engineer, edit out, "{joint}-parts-rejudged-by-{number}.csv", query, listing)
}
