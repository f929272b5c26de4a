// Reads a volunteer's log from CSV.
import csv
import time
import ../rules/log { Row, Instant, Log, Millis, Verb }
import ./durations
import ./separators
import ./stamps { Stamp, Zones }
import ../rules/shape

// Times are shown on the architect's own clock, which is `utc_offset` minutes ahead of UTC.
pub data Recording { name: Text, log: Log, utc_offset: time.Offset = 0 }

// One bad line refuses the whole log, since every undo after it could land on the wrong action.
pub data Unreadable { line: Int, reason: Text }

const required_names: List<Text> = ["time", "action", "tool", "object"]
const optional_names: List<Text> = ["property", "value", "shape", "batch", "duration"]

const runs_on = "a quote runs on into a later command"

pub fn read(name: Str, text: Str) -> Recording fails Unreadable {
  separator = separators.find(text, required_names)

  // An old Mac ends its lines in CR, and `repair` would leave a note's lines uncounted.
  repaired = if text.has('\n') { csv.repair(text, separator) } else { text.replace("\r", "\n") }
  var reader = csv.reader(repaired, separator)
  if not next_row(edit reader) { fail Unreadable { line: 1, reason: "the file is empty" } }
  header_line = reader.line
  header = read_header(reader.row, header_line, separator)

  var rows = List<Row>()
  var zones = Zones()
  while next_row(edit reader) {
    record = Record { header, cells: reader.row, line: reader.line }
    if record.has_several_commands(separator) { fail record.problem(runs_on) }

    at = zones.place(record.stamp(), edit rows)
      else fail record.problem("a time falls outside the years 0 to 9999")
    if rows.last() is some(before) and at < before.at {
      fail record.problem("its time is earlier than the line before")
    }

    row = record.row(at)
    if rows.last() is some(above) and row.joins(above) and row.tool != above.tool {
      fail record.problem("its tool isn't the same as the rest of its batch's")
    }

    rows.push(row)
  }

  log = Log.of(rows)
    else fail Unreadable { line: header_line, reason: "no commands follow the header" }
  Recording { name, log, utc_offset: zones.of_first_row() }
}

// Moves to the next row that isn't blank, and returns false if there's none.
fn next_row(edit reader: csv.Reader) -> Bool {
  loop {
    has_row = reader.next() catch error { fail invalid_csv(reader.line, error) }
    if not has_row or not reader.row.all(cell => cell.is_blank()) { return has_row }
  }
}

// A quote that's left open may only show as an error on a later line, which is a good one.
fn invalid_csv(row_line: Int, error: csv.ParseError) -> Unreadable {
  lead = if error.line == row_line { "" } else { "a quote runs on into line {error.line}, where " }
  Unreadable { line: row_line, reason: "{lead}it isn't valid CSV ({error.kind.message()})" }
}

// `columns` says where each column that's read is. `size` counts the header's other columns too.
type Header { columns: Map<Text, Size>, size: Size }

fn read_header(cells: [Text], line: Int, separator: csv.Separator) -> Header {
  names = cells.map(cell => cell.trim().lower_ascii())
  if hides_a_command(names, cells, separator) { fail Unreadable { line, reason: runs_on } }

  var columns = Map<Text, Size>()
  for name in required_names + optional_names {
    if names.count(other => other == name) > 1 {
      fail Unreadable { line, reason: "the header has “{name}” twice" }
    }

    if names.find(name) is some(column) {
      columns[name] = column
    } else if required_names.has(name) {
      for cell in cells.filter(has_line_break) {
        if separators.names_in(cell, separator, [name]).is_empty() { continue }
        fail Unreadable { line, reason: "a quote runs on past “{name}” into the next line" }
      }

      fail Unreadable { line, reason: "the header has no “{name}” column" }
    }
  }

  Header { columns, size: cells.size }
}

// A column's name may have several lines, but a header has no command of its own.
fn hides_a_command(names: [Text], cells: [Text], separator: csv.Separator) -> Bool {
  if not cells.any(has_line_break) { return false }
  distance = match (names.find("time"), names.find("action")) {
    (some(at), some(action)) => some(Int(action) - at)
    else => none
  }

  unquoted(cells, separator).lines()[1..].any(line => is_command(line, separator, distance))
}

type Record { header: read Header, cells: [Text], line: Int }

fn Record.problem(self, reason: Str) -> Unreadable { Unreadable { line: @line, reason } }

// A row may stop early, as an undo's often does.
fn Record.cell(self, name: Str) -> Str {
  column = @header.columns.get(name) else return ""
  if column < @cells.size { @cells[column].trim() } else { "" }
}

fn Record.required(self, name: Str) -> Str {
  if @cell(name).is_empty() { fail @problem("it has no {name}") }
  @cell(name)
}

// A quoted cell may have several lines, as a note does. But so does all that lies between a quote
// that's left open and a later inch mark, and then more than one line has a time and an action.
fn Record.has_several_commands(self, separator: csv.Separator) -> Bool {
  if not @cells.any(has_line_break) { return false }
  (at, action) = (@header.columns["time"], @header.columns["action"])
  if count_commands(@cells, separator, action - at) > 1 { return true }

  // A note between the row's own time and action would keep its own command from being counted.
  var closed_up: List<Text> = copy @cells
  for i in min(at, action) + 1..min(max(at, action), @cells.size) { closed_up[i] = "" }
  count_commands(closed_up, separator, action - at) > 1
}

fn count_commands(cells: [Text], separator: csv.Separator, distance: Int) -> Int {
  unquoted(cells, separator).lines().count(line => is_command(line, separator, distance))
}

fn has_line_break(cell: Str) -> Bool { cell.has('\n') or cell.has('\r') }

// Returns a row as it would be written with no quotes.
fn unquoted(cells: [Text], separator: csv.Separator) -> Text {
  cells.join("{Char(separator)}").replace("\r", "\n")
}

// Looks for a time, and an action that's `distance` columns after it. A separator inside a cell may
// have pushed both along or, if there's a column between them, apart. `distance` is none if the
// header's own quote has hidden their columns.
fn is_command(line: Str, separator: csv.Separator, distance: Int?) -> Bool {
  var cells = line.split(separator).list()
  apart = distance else return cells.any(is_action) and cells.any(is_time)
  if apart < 0 { cells.reverse() }
  if apart.abs() > 1 {
    action = cells.find_last_where(is_action) else return false
    return action >= apart.abs() and cells[..action - apart.abs() + 1].any(is_time)
  }

  for i in 1..cells.size {
    if is_action(cells[i]) and is_time(cells[i - 1]) { return true }
  }

  false
}

fn is_action(cell: Str) -> Bool { verb_named(cell.trim().lower_ascii()) is not none }
fn is_time(cell: Str) -> Bool { stamps.parse(cell.trim()) is not none }

fn Record.stamp(self) -> Stamp {
  written = @required("time")
  stamps.parse(written)
    else fail @problem("“{written.first_bytes(40)}” isn't a time such as 2027-01-04 09:30:00")
}

fn Record.duration(self) -> Millis? {
  written = @cell("duration")
  if written.is_empty() { return none }
  millis = durations.parse(written)
    else fail @problem("“{written.first_bytes(40)}” isn't a duration in seconds, such as 12.5")
  millis
}

table verb_named(word: Str) -> Verb? {
  "create" => :create
  "edit"   => :modify
  "delete" => :delete
  "undo"   => :undo
  "redo"   => :redo
  else     => none
}

fn Record.row(self, at: Instant) -> Row {
  if @cells.size > @header.size and @cells[@header.size..].any(cell => not cell.is_blank()) {
    fail @problem("it has more cells than the header")
  }

  word = @required("action")
  verb = verb_named(word.lower_ascii())
    else fail @problem("“{word.first_bytes(40)}” isn't create, edit, delete, undo or redo")
  duration = @duration()
  if not verb.is_action() { return Row { at, verb, duration } }

  var row = Row {
    at,
    verb,
    tool: @required("tool"),
    object: @required("object"),
    value: @cell("value"),
    shape: shape.parse(@cell("shape")) else fail @problem("its shape isn't like “wall 0 0 6 0”"),
    batch: @cell("batch"),
    duration,
  }

  if verb == :modify {
    // If a log doesn't say what an edit changed, the best guess is that each tool changes one
    // thing.
    row.property = if @cell("property").is_empty() { @cell("tool") } else { @cell("property") }
  }

  row
}
