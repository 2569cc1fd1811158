// The exports: results as CSV, each beside the limits that it was judged by, and lists of parts.
import csv
import error
import server/http
import server/sheets
import ./access { Engineer }
import ./batches
import ./judging { Version }
import ./ledger { ResultWithLimits }
import ./queries { Query }
import ./readings { Limit }
import ./summaries { Listing, Summary }
import ./turns

// If the server is overloaded, exports give way to the spindles. Each keeps 9 bytes for a match,
// so this much memory is enough for 100 million.
pub const route_options = http.Options { priority: :low, memory: 1 << 30 }

// ## Results

// In the file's order, and named as in its header. Only a re-judging has the `rejudged_` ones.
type ResultColumn =
  | id
  | spindle
  | joint
  | tightened_at
  | received_at
  | final_torque
  | final_angle
  | verdict
  | version
  | min_torque
  | max_torque
  | min_angle
  | max_angle
  | rejudged_verdict
  | rejudged_version
  | rejudged_min_torque
  | rejudged_max_torque
  | rejudged_min_angle
  | rejudged_max_angle
  | part
  | position
  | superseded

fn ResultColumn.cell(self, row: ResultWithLimits, rejudged_by: Version?) -> Text {
  entry = row.entry
  match self {
    :id => "{entry.id}"
    :spindle => entry.spindle
    :joint => entry.joint
    :tightened_at => "{entry.tightened_at}"
    :received_at => "{entry.received_at}"
    :final_torque => entry.final_torque.text()
    :final_angle => entry.final_angle.text()
    :verdict => entry.verdict.name
    :version => number_cell(entry.version)
    :min_torque => limit_cell(row.min_torque)
    :max_torque => limit_cell(row.max_torque)
    :min_angle => limit_cell(row.min_angle)
    :max_angle => limit_cell(row.max_angle)
    :rejudged_verdict =>
      rejudged_by.map(version => version.judge(entry.final()))?.verdict.name else ""
    :rejudged_version => number_cell(rejudged_by?.number)
    :rejudged_min_torque => limit_cell(rejudged_by?.limits.min_torque)
    :rejudged_max_torque => limit_cell(rejudged_by?.limits.max_torque)
    :rejudged_min_angle => limit_cell(rejudged_by?.limits.min_angle)
    :rejudged_max_angle => limit_cell(rejudged_by?.limits.max_angle)
    :part => entry.part else ""
    :position => number_cell(entry.position)
    :superseded => "{row.superseded}"
  }
}

fn number_cell(number: Int?) -> Text { number.map(given => "{given}") else "" }
fn limit_cell(limit: Limit?) -> Text { limit.map(given => given.text()) else "" }

pub fn send_results(
  engineer: Engineer,
  edit out: http.Stream,
  file_name: Str,
  query: Query,
  rejudged_by: Version? = none,
) {
  columns = ResultColumn.all.filter(column => is_shown(column.name, rejudged_by is not none))
  turns.as_download(engineer, () => {
    found = batches.of_results(engineer, query)
    send(edit out, file_name, columns.map(column => copy column.name), found, (sheet, batch) => {
      for row in batch.read(engineer) {
        sheet.write_row(columns.map(column => column.cell(row, rejudged_by)))
      }

      sheet.take_text()
    })
  })
}

// ## Parts

type PartColumn = part | standing | failed | unjudged | missing | rejudged_standing

fn PartColumn.cell(self, summary: Summary) -> Text {
  match self {
    :part => summary.part
    :standing => summary.standing.name
    :failed => "{summary.failed}"
    :unjudged => "{summary.unjudged}"
    :missing => "{summary.missing}"
    :rejudged_standing => summary.rejudged_standing?.name else ""
  }
}

pub fn send_parts(
  engineer: Engineer,
  edit out: http.Stream,
  file_name: Str,
  query: Query,
  listing: Listing,
) {
  columns = PartColumn.all.filter(column => is_shown(column.name, listing.rejudging is not none))
  turns.as_download(engineer, () => {
    found = batches.of_parts(engineer, query, listing)
    send(edit out, file_name, columns.map(column => copy column.name), found, (sheet, batch) => {
      for summary in batch { sheet.write_row(columns.map(column => column.cell(summary))) }

      // The writer quotes a row that has a ', but no name or count has anything that needs it.
      sheet.take_text().replace(`"`, "")
    })
  })
}

// ## Both files

fn is_shown(column: Str, is_rejudging: Bool) -> Bool {
  is_rejudging or not column.starts_with("rejudged_")
}

fn format_of(column: Str) -> csv.ColumnFormat {
  if column is "spindle" | "joint" | "part" { :words } else { :general }
}

// Sends the header, and then the rows that `text_of` writes for each batch. If this fails partway,
// the response breaks off, and so can't pass for a whole one.
fn send<B>(
  edit out: http.Stream,
  file_name: Str,
  header: [Text],
  found: [B],
  text_of: fn(edit csv.Writer, B) -> Text fails error.Error,
) {
  out.send_with(http.bytes(200, sheets.content_type, []).as_attachment(file_name), to => {
    var sheet = csv.Writer.for_people(',', header.map(column => format_of(column)))
    sheet.write_row(header)
    to.add(sheet.take_text())  // Every cell is ASCII, so Excel needs no byte-order mark.
    for batch in found { to.add(text_of(edit sheet, batch)) }
  })
}
