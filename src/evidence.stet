// The exports: results as CSV, each beside the limits that it was judged by, and lists of parts.
import csv
import error
import sql { Row }
import server/db
import server/http
import server/sheets
import server/slots
import ./access { Curves, Engineer }
import ./curves { Entry }
import ./judging { Version }
import ./matches
import ./readings { Limit }
import ./summaries { Listing, Summary }

// If the server is overloaded, exports give way to the spindles. Each keeps 9 bytes for a match,
// so this much memory is enough for 100 million.
pub const route_options = http.Options { priority: :low, memory: 1 << 30 }

// Bounds the memory that one person's slow downloads can hold.
const max_downloads_each = 4

// The limits are none if the curve is unjudged.
pub data Evidence {
  entry: Entry,
  superseded: Bool,
  min_torque: Limit?,
  max_torque: Limit?,
  min_angle: Limit?,
  max_angle: Limit?,
}

pub Evidence is Row

pub fn rows(ledger: sql.Rows<Curves>) -> sql.Rows<Evidence> {
  """
    select r.*, v.min_torque, v.max_torque, v.min_angle, v.max_angle
    from {curves.results(ledger)} r
    left join {access.versions()} v on v.joint = r.joint and v.number = r.version
    """
}

// Returns a batch's results in its order, as they were when they were found.
fn read_batch(engineer: Engineer, batch: matches.Batch) -> List<Evidence> {
  found = db.all<Evidence>("""
    select {curves.entry_columns}, wanted.superseded, min_torque, max_torque, min_angle, max_angle
    from unnest({batch.ids}::bigint[], {batch.superseded}::boolean[])
      with ordinality wanted (curve_id, superseded, place)
    join {rows(access.curves(engineer))} e on e.id = wanted.curve_id
    order by wanted.place
    """)
  if found.size != batch.ids.size { panic("a curve is never deleted") }
  found
}

const header: List<Text> = [
  "id", "spindle", "joint", "tightened_at", "received_at", "final_torque", "final_angle",
  "verdict", "version", "min_torque", "max_torque", "min_angle", "max_angle",
]

fn Evidence.cells(self) -> List<Text> {
  entry = @entry
  [
    "{entry.id}",
    entry.spindle,
    entry.joint,
    "{entry.tightened_at}",
    "{entry.received_at}",
    entry.final_torque.text(),
    entry.final_angle.text(),
    entry.verdict.name,
    entry.version.map(number => "{number}") else "",
    @min_torque.map(limit => limit.text()) else "",
    @max_torque.map(limit => limit.text()) else "",
    @min_angle.map(limit => limit.text()) else "",
    @max_angle.map(limit => limit.text()) else "",
  ]
}

// A re-judging has columns of its own, after the original verdict's.
const rejudged_header: List<Text> = [
  "rejudged_verdict", "rejudged_version", "rejudged_min_torque", "rejudged_max_torque",
  "rejudged_min_angle", "rejudged_max_angle",
]

fn rejudged_cells(entry: Entry, version: Version) -> List<Text> {
  [
    version.judge(entry.final()).verdict.name,
    "{version.number}",
    version.limits.min_torque.text(),
    version.limits.max_torque.text(),
    version.limits.min_angle.text(),
    version.limits.max_angle.text(),
  ]
}

// These come last, after any re-judging's.
const bolt_header: List<Text> = ["part", "position", "superseded"]

fn Evidence.bolt_cells(self) -> List<Text> {
  [@entry.part else "", @entry.position.map(position => "{position}") else "", "{@superseded}"]
}

fn format_of(column: Str) -> csv.ColumnFormat {
  if column is "spindle" | "joint" | "part" { :words } else { :general }
}

// Sends every row of `query`, as the ledger was at one moment. Only a result's `superseded` can
// change, so it's enough to find that and its id at that moment, and no connection is held while a
// slow client reads. If this fails partway, the response breaks off, and so can't pass for a whole
// one.
pub fn send(
  engineer: Engineer,
  edit out: http.Stream,
  file_name: Str,
  query: matches.Query,
  rejudged_by: Version? = none,
) {
  as_download(engineer, () => {
    batches = matches.batches(engineer, query)
    out.send_with(http.bytes(200, sheets.content_type, []).as_attachment(file_name), to => {
      columns = header + (if rejudged_by is none { [] } else { rejudged_header }) + bolt_header
      var sheet = csv.Writer.for_people(',', columns.map(column => format_of(column)))
      sheet.write_row(columns)
      to.add(sheet.take_text())  // Every cell is ASCII, so Excel needs no byte-order mark.

      for batch in batches {
        for row in read_batch(engineer, batch) {
          var cells = row.cells()
          if rejudged_by is some(version) { cells += rejudged_cells(row.entry, version) }
          cells += row.bolt_cells()
          sheet.write_row(cells)
        }

        to.add(sheet.take_text())
      }
    })
  })
}

const part_header: List<Text> = ["part", "standing", "failed", "unjudged", "missing"]

fn summary_cells(summary: Summary) -> List<Text> {
  var cells: List<Text> = [
    summary.part,
    summary.standing.name,
    "{summary.failed}",
    "{summary.unjudged}",
    "{summary.missing}",
  ]
  if summary.rejudged_standing is some(standing) { cells.push(standing.name) }
  cells
}

// Sends every part that matches, as the ledger was at one moment.
pub fn send_parts(
  engineer: Engineer,
  edit out: http.Stream,
  file_name: Str,
  query: matches.Query,
  listing: Listing,
) {
  as_download(engineer, () => {
    batches = matches.batches_of_parts(engineer, query, listing)
    out.send_with(http.bytes(200, sheets.content_type, []).as_attachment(file_name), to => {
      var columns = copy part_header
      if listing.rejudging is not none { columns.push("rejudged_standing") }
      var sheet = csv.Writer.for_people(',', columns.map(column => format_of(column)))
      sheet.write_row(columns)
      to.add(sheet.take_text())

      for batch in batches {
        for summary in batch { sheet.write_row(summary_cells(summary)) }

        // The writer quotes a row that has a ', but no name or count has anything that needs it.
        to.add(sheet.take_text().replace(`"`, ""))
      }
    })
  })
}

fn as_download(engineer: Engineer, download: fn() fails error.Error) {
  slots.run_when_free("downloads of {engineer.id}", () => max_downloads_each, 20s, download)
    else fail error.new(429, "wait for one of your downloads to end", code: "too_many_downloads")
}
