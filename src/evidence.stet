// The exports: results as CSV, each beside the limits that it was judged by, and lists of parts.
import csv
import server/http
import server/sheets
import ./access { Curves, Engineer }
import ./batches
import ./judging { Version }
import ./ledger { Entry, ResultWithLimits }
import ./queries { Query }
import ./summaries { Listing, Summary }
import ./turns

// If the server is overloaded, exports give way to the spindles. Each keeps 9 bytes for a match,
// so this much memory is enough for 100 million.
pub const route_options = http.Options { priority: :low, memory: 1 << 30 }

const header: List<Text> = [
  "id", "spindle", "joint", "tightened_at", "received_at", "final_torque", "final_angle",
  "verdict", "version", "min_torque", "max_torque", "min_angle", "max_angle",
]

fn stored_cells(row: ResultWithLimits) -> List<Text> {
  entry = row.entry
  [
    "{entry.id}",
    entry.spindle,
    entry.joint,
    "{entry.tightened_at}",
    "{entry.received_at}",
    entry.final_torque.text(),
    entry.final_angle.text(),
    entry.verdict.name,
    entry.version.map(number => "{number}") else "",
    row.min_torque.map(limit => limit.text()) else "",
    row.max_torque.map(limit => limit.text()) else "",
    row.min_angle.map(limit => limit.text()) else "",
    row.max_angle.map(limit => limit.text()) else "",
  ]
}

// A re-judging has columns of its own, after the original verdict's.
const rejudged_header: List<Text> = [
  "rejudged_verdict", "rejudged_version", "rejudged_min_torque", "rejudged_max_torque",
  "rejudged_min_angle", "rejudged_max_angle",
]

fn rejudged_cells(entry: Entry, version: Version) -> List<Text> {
  [
    version.judge(entry.final()).verdict.name,
    "{version.number}",
    version.limits.min_torque.text(),
    version.limits.max_torque.text(),
    version.limits.min_angle.text(),
    version.limits.max_angle.text(),
  ]
}

// These come last, after any re-judging's.
const bolt_header: List<Text> = ["part", "position", "superseded"]

fn bolt_cells(row: ResultWithLimits) -> List<Text> {
  [
    row.entry.part else "",
    row.entry.position.map(position => "{position}") else "",
    "{row.superseded}",
  ]
}

fn format_of(column: Str) -> csv.ColumnFormat {
  if column is "spindle" | "joint" | "part" { :words } else { :general }
}

// Sends every result that matches. If this fails partway, the response breaks off, and so can't
// pass for a whole one.
pub fn send(
  engineer: Engineer,
  edit out: http.Stream,
  file_name: Str,
  query: Query,
  rejudged_by: Version? = none,
) {
  turns.as_download(engineer, () => {
    found = batches.of_results(engineer, query)
    out.send_with(http.bytes(200, sheets.content_type, []).as_attachment(file_name), to => {
      columns = header + (if rejudged_by is none { [] } else { rejudged_header }) + bolt_header
      var sheet = csv.Writer.for_people(',', columns.map(column => format_of(column)))
      sheet.write_row(columns)
      to.add(sheet.take_text())  // Every cell is ASCII, so Excel needs no byte-order mark.

      for batch in found {
        for row in batch.read(engineer) {
          var cells = stored_cells(row)
          if rejudged_by is some(version) { cells += rejudged_cells(row.entry, version) }
          cells += bolt_cells(row)
          sheet.write_row(cells)
        }

        to.add(sheet.take_text())
      }
    })
  })
}

const part_header: List<Text> = ["part", "standing", "failed", "unjudged", "missing"]

fn summary_cells(summary: Summary) -> List<Text> {
  var cells: List<Text> = [
    summary.part,
    summary.standing.name,
    "{summary.failed}",
    "{summary.unjudged}",
    "{summary.missing}",
  ]
  if summary.rejudged_standing is some(standing) { cells.push(standing.name) }
  cells
}

// Sends every part that matches.
pub fn send_parts(
  engineer: Engineer,
  edit out: http.Stream,
  file_name: Str,
  query: Query,
  listing: Listing,
) {
  turns.as_download(engineer, () => {
    found = batches.of_parts(engineer, query, listing)
    out.send_with(http.bytes(200, sheets.content_type, []).as_attachment(file_name), to => {
      var columns = copy part_header
      if listing.rejudging is not none { columns.push("rejudged_standing") }
      var sheet = csv.Writer.for_people(',', columns.map(column => format_of(column)))
      sheet.write_row(columns)
      to.add(sheet.take_text())

      for batch in found {
        for summary in batch { sheet.write_row(summary_cells(summary)) }

        // The writer quotes a row that has a ', but no name or count has anything that needs it.
        to.add(sheet.take_text().replace(`"`, ""))
      }
    })
  })
}
