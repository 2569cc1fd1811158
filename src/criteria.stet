// Turns the filter and the sort order that an engineer writes into a query on the ledger.
import error
import filters { Filter }
import sql
import server/db_query { column }
import ./access { Curves, Engineer }
import ./days
import ./judging { Verdict }
import ./ledger

pub fn parse_filter(text: Str) -> Filter {
  if text.is_blank() { return filters.everything() }
  filter = filters.parse(text)
  if has_unknown_verdict(filter) {
    fail error.bad_request("a verdict is ok, failed or unjudged", code: "unknown_verdict")
  }

  filter
}

// A search for `verdict = "NOK"` would find nothing, which reads as if no bolt had failed.
fn has_unknown_verdict(filter: Filter) -> Bool {
  match filter {
    :all_of(parts) | :any_of(parts) | :none_of(parts) => parts.any(has_unknown_verdict)
    :compare(:field(name), :equal, :value(value)) => is_unknown_verdict(name, value)
    :compare(:value(value), :equal, :field(name)) => is_unknown_verdict(name, value)
    :one_of(:field(name), values) => values.any(value => is_unknown_verdict(name, value))
    else => false
  }
}

fn is_unknown_verdict(field: filters.Name, value: filters.Value) -> Bool {
  field.text == "verdict" and value is :text(word) and Verdict.from_name(word) is none
}

pub data Criteria { filter: Filter, order: List<filters.Sort> }

// With no sort order, the earliest tightening comes first. Building the query finds any mistake.
pub fn checked(engineer: Engineer, filter: Filter, sort: Str) -> Criteria {
  order = filters.parse_sort(if sort.is_blank() { "tightened_at" } else { sort })
  _ = db_query.build("curves", filter, order, _ => describe(access.curves(engineer)), as_written)
  Criteria { filter: days.spelled_out(filter), order }
}

// The limits on a filter's size are for what the engineer wrote. Spelling out a day makes two
// comparisons of one, and in a list they're three levels deeper.
const as_written = db_query.Limits {}

const with_days = db_query.Limits {
  max_terms: as_written.max_terms * 2,
  max_depth: as_written.max_depth + 3,
}

pub fn Criteria.query(self, curves: sql.Rows<Curves>) -> db_query.Query {
  db_query.build("curves", @filter, @order, _ => describe(curves), with_days)
}

// Whether a curve that's filed later can move a result to another place in the order.
pub fn Criteria.has_changing_order(self) -> Bool { @order.any(key => key.path.has("superseded")) }

fn describe(curves: sql.Rows<Curves>) -> db_query.Table {
  from curves

  db_query.table(
    ledger.results_with_limits(curves),
    fields: [
      column("id", :int),
      column("spindle", :text),
      column("joint", :text),
      column("tightened_at", :time),
      column("received_at", :time),
      column("final_torque", :decimal),
      column("final_angle", :decimal),
      column("verdict", :text),
      column("version", :int),
      column("min_torque", :decimal),
      column("max_torque", :decimal),
      column("min_angle", :decimal),
      column("max_angle", :decimal),
      column("part", :text),
      column("position", :int),
      column("superseded", :bool),
    ],
    rule: filters.everything(),
  )
}

test "a misspelled verdict is refused wherever it is in a filter" {
  text = each(
    `verdict = "NOK"`,
    `"OK" = verdict`,
    `verdict != "fail"`,
    `joint = "hub" and (id = 1 or verdict in ("ok", "bad"))`,
  )
  expect parse_filter(text) fails error.Error { status: 400, .. }
}
