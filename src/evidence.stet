// Results as CSV, each beside the limits that it was judged by.
import csv
import sql { Row }
import time
import server/db
import server/db_query
import server/http
import server/sheets
import ./curves { Entry }
import ./judging { Angle, Torque, Version }

// If the server is overloaded, exports give way to the spindles.
pub const route_options = http.Options { priority: :low }

// The limits are none if the curve is unjudged.
pub data Evidence {
  entry: Entry,
  min_torque: Torque?,
  max_torque: Torque?,
  min_angle: Angle?,
  max_angle: Angle?,
}

pub Evidence is Row

const header: List<Text> = [
  "id", "spindle", "joint", "tightened_at", "received_at", "final_torque", "final_angle",
  "verdict", "version", "min_torque", "max_torque", "min_angle", "max_angle",
]

fn Evidence.cells(self) -> List<Text> {
  entry = @entry
  [
    "{entry.id}",
    entry.spindle,
    entry.joint,
    time.format(entry.tightened_at),
    time.format(entry.received_at),
    entry.final_torque.text(),
    entry.final_angle.text(),
    entry.verdict.name,
    entry.version.map(number => "{number}") else "",
    @min_torque.map(limit => limit.text()) else "",
    @max_torque.map(limit => limit.text()) else "",
    @min_angle.map(limit => limit.text()) else "",
    @max_angle.map(limit => limit.text()) else "",
  ]
}

// A re-judging has columns of its own, after the original verdict's.
const rejudged_header: List<Text> = [
  "rejudged_verdict", "rejudged_version", "rejudged_min_torque", "rejudged_max_torque",
  "rejudged_min_angle", "rejudged_max_angle",
]

fn rejudged_cells(entry: Entry, version: Version) -> List<Text> {
  [
    version.judge(entry.final()).verdict.name,
    "{version.number}",
    version.limits.min_torque.text(),
    version.limits.max_torque.text(),
    version.limits.min_angle.text(),
    version.limits.max_angle.text(),
  ]
}

// Sends every row of `query`, from one snapshot. The file is written as it's read, so it can be of
// any size. If that fails partway, the response breaks off, and so can't pass for a whole one.
pub fn send(
  edit out: http.Stream,
  file_name: Str,
  query: db_query.Query,
  rejudged_by: Version? = none,
) {
  rows = query.select<Evidence>()
  out.send_with(http.bytes(200, sheets.content_type, []).as_attachment(file_name), to => {
    var sheet = csv.Writer.for_people(',', [:general, :words, :words])
    sheet.write_row(if rejudged_by is none { header } else { header + rejudged_header })
    to.add(sheet.take_text())  // Every cell is ASCII, so Excel needs no byte-order mark.

    db.each_batch(rows, batch => {
      for row in batch {
        var cells = row.cells()
        if rejudged_by is some(version) { cells += rejudged_cells(row.entry, version) }
        sheet.write_row(cells)
      }

      to.add(sheet.take_text())
    })
  })
}
