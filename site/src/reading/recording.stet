// Reads a volunteer's log from CSV, or refuses it by rule 10.
import csv
import time
import ../rules/log { Log, Row }
import ./header { Header, required_names }
import ./line_ends
import ./record { BadRow, Record }
import ./separators
import ./stamps { Zones }
import ./stray_quotes

// Times are shown on the architect's own clock, which is `utc_offset` minutes ahead of UTC.
pub data Recording { name: Text, log: Log, utc_offset: time.Offset = 0 }

// One bad line refuses the whole log, since every undo after it could land on the wrong action.
pub data Unreadable { line: Int, reason: Text }

pub fn read(name: Str, text: Str) -> Recording fails Unreadable {
  separator = separators.find(text, required_names)
  repaired = line_ends.repaired(text, separator)
  var reader = csv.reader(repaired, separator)
  if not next_row(edit reader) { fail Unreadable { line: 1, reason: "the file is empty" } }

  (header, header_line) = (Header(reader.row), reader.line)
  refuse_if(stray_quotes.in_header(reader.row, header, separator), header_line)
  refuse_if(header.fault?.reason(), header_line)

  var rows = List<Row>(), zones = Zones()
  while next_row(edit reader) {
    refuse_if(stray_quotes.in_row(reader.row, header, separator), reader.line)
    add_row(edit rows, edit zones, Record { header, cells: reader.row }) catch bad {
      fail Unreadable { line: reader.line, reason: bad.reason }
    }
  }

  log = Log.of(rows)
    else fail Unreadable { line: header_line, reason: "no commands follow the header" }
  Recording { name, log, utc_offset: zones.of_first_row() }
}

fn refuse_if(fault: Text?, line: Int) {
  if fault is some(reason) { fail Unreadable { line, reason } }
}

// A row has to be right in itself, and to fit with the one above it.
fn add_row(edit rows: List<Row>, edit zones: Zones, record: Record) {
  at = zones.place(record.stamp(), edit rows)
    else fail BadRow { reason: "a time falls outside the years 0 to 9999" }
  if rows.last() is some(above) and at < above.at {
    fail BadRow { reason: "its time is earlier than the line before" }
  }

  row = record.row(at)
  if rows.last() is some(above) and row.joins(above) and row.tool != above.tool {
    fail BadRow { reason: "its tool isn't the same as the rest of its batch's" }
  }

  rows.push(row)
}

// Moves to the next row that isn't blank, and returns false if there's none.
fn next_row(edit reader: csv.Reader) -> Bool {
  loop {
    has_row = reader.next() catch error { fail invalid_csv(reader.line, error) }
    if not has_row or not reader.row.all(cell => cell.is_blank()) { return has_row }
  }
}

// A quote that's left open may only show as an error on a later line, which is a good one.
fn invalid_csv(row_line: Int, error: csv.ParseError) -> Unreadable {
  lead = if error.line == row_line { "" } else { "a quote runs on into line {error.line}, where " }
  Unreadable { line: row_line, reason: "{lead}it isn't valid CSV ({error.kind.message()})" }
}
