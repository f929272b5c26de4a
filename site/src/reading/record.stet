// Reads one row of a log from its cells.
import ../rules/log { Instant, Millis, Row, Verb }
import ../rules/shape
import ./durations
import ./header { Column, Header }
import ./stamps { Stamp }

pub data Record { header: read Header, cells: [Text] }

pub data BadRow { reason: Text }

// A row may stop early, as an undo's often does.
fn Record.cell(self, column: Column) -> Str {
  place = @header.place_of(column) else return ""
  if place < @cells.size { @cells[place].trim() } else { "" }
}

fn Record.required(self, column: Column) -> Str {
  written = @cell(column)
  if written.is_empty() { fail BadRow { reason: "it has no {column.name}" } }
  written
}

fn miswritten(written: Str, wanted: Str) -> BadRow {
  BadRow { reason: "“{written.first_bytes(40)}” isn't {wanted}" }
}

pub fn Record.stamp(self) -> Stamp {
  written = @required(:time)
  stamps.parse(written) else fail miswritten(written, "a time such as 2027-01-04 09:30:00")
}

fn Record.verb(self) -> Verb {
  written = @required(:action)
  parse_verb(written) else fail miswritten(written, "create, edit, delete, undo or redo")
}

pub fn parse_verb(written: Str) -> Verb? {
  match written.lower_ascii() {
    "create" => :create
    "edit" => :modify
    "delete" => :delete
    "undo" => :undo
    "redo" => :redo
    else => none
  }
}

fn Record.duration(self) -> Millis? {
  written = @cell(:duration)
  if written.is_empty() { return none }
  millis =
    durations.parse(written) else fail miswritten(written, "a duration in seconds, such as 12.5")
  millis
}

// `at` is the row's time, once its zone is known.
pub fn Record.row(self, at: Instant) -> Row {
  if @cells.size > @header.size and @cells[@header.size..].any(cell => not cell.is_blank()) {
    fail BadRow { reason: "it has more cells than the header" }
  }

  (verb, duration) = (@verb(), @duration())
  if not verb.is_action() { return Row { at, verb, duration } }

  var row = Row {
    at,
    verb,
    tool: @required(:tool),
    object: @required(:object),
    value: @cell(:value),
    shape: shape.parse(@cell(:shape))
      else fail BadRow { reason: "its shape isn't like “wall 0 0 6 0”" },
    batch: @cell(:batch),
    duration,
  }

  if verb == :modify {
    // If a log doesn't say what an edit changed, the best guess is that each tool changes one
    // thing.
    row.property = if @cell(:property).is_empty() { @cell(:tool) } else { @cell(:property) }
  }

  row
}
