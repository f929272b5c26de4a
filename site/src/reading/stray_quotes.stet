// Finds a quote that was left open and then closed by a later one, such as an inch mark. That's
// valid CSV, and looks like a note of several lines. By rule 10, what gives it away is the commands
// that it has swallowed.
import csv
import ./header { Header }
import ./line_ends
import ./record
import ./separators
import ./stamps

const runs_on = "a quote runs on into a later command"

// Says why a header is bad, if a stray quote is to blame. A column's name may have several lines,
// but those after the first have no command, and don't hide a column that the header needs.
pub fn in_header(cells: [Text], header: Header, separator: csv.Separator) -> Text? {
  broken = cells.filter(line_ends.has_break)
  if broken.is_empty() { return none }
  if lines_with_commands(cells, header, separator).any(line => line > 0) { return runs_on }

  :missing(column) = try header.fault else return none
  if broken.all(cell => separators.names_in(cell, separator, [column.name]).is_empty()) {
    return none
  }

  "a quote runs on past “{column.name}” into the next line"
}

// Says the same of a row, which has just one command however many lines it has.
pub fn in_row(cells: [Text], header: Header, separator: csv.Separator) -> Text? {
  if not cells.any(line_ends.has_break) { return none }
  if lines_with_commands(cells, header, separator).size > 1 { return runs_on }

  // A note between the row's own time and action would keep its own command from being counted.
  (at, action) = (try header.place_of(:time), try header.place_of(:action))
  var closed_up: List<Text> = copy cells
  for i in min(at, action) + 1..min(max(at, action), cells.size) { closed_up[i] = "" }
  if lines_with_commands(closed_up, header, separator).size > 1 { runs_on } else { none }
}

// Which lines would have a time and an action, counting from 0, if the cells had no quotes.
fn lines_with_commands(cells: [Text], header: Header, separator: csv.Separator) -> List<Size> {
  spacing = spacing_in(header)
  unquoted = line_ends.as_line_feeds(cells.join("{Char(separator)}"))
  var found = List<Size>()
  for number, line in unquoted.lines() {
    if has_command(line.split(separator).list(), spacing) { found.push(number) }
  }

  found
}

// How a command's time and its action lie on a line. It's unknown if the header lacks either, as
// when its own quote has hidden them.
type Spacing = unknown | side_by_side(Order) | apart(Order, columns: Int)
type Order = time_first | action_first

fn spacing_in(header: Header) -> Spacing {
  (some(at), some(action)) = (header.place_of(:time), header.place_of(:action)) else return :unknown
  order = if at < action { Order.time_first } else { Order.action_first }
  columns = max(at, action) - min(at, action)
  if columns == 1 { :side_by_side(order) } else { :apart(order, columns) }
}

// A separator inside a cell may have pushed the time and the action along or, if there's a column
// between them, further apart.
fn has_command(cells: [Str], spacing: Spacing) -> Bool {
  match spacing {
    :unknown => cells.any(is_action) and cells.any(is_time)
    :side_by_side(:time_first) => are_side_by_side(cells)
    :side_by_side(:action_first) => are_side_by_side(cells.reversed())
    :apart(:time_first, columns) => are_apart(cells, columns)
    :apart(:action_first, columns) => are_apart(cells.reversed(), columns)
  }
}

// Whether an action comes straight after a time.
fn are_side_by_side(cells: [Str]) -> Bool {
  for i in 1..cells.size {
    if is_action(cells[i]) and is_time(cells[i - 1]) { return true }
  }

  false
}

// Whether an action comes at least this many columns after a time.
fn are_apart(cells: [Str], columns: Int) -> Bool {
  action = cells.find_last_where(is_action) else return false
  action >= columns and cells[..action - columns + 1].any(is_time)
}

fn is_action(cell: Str) -> Bool { record.parse_verb(cell.trim()) is not none }
fn is_time(cell: Str) -> Bool { stamps.parse(cell.trim()) is not none }
