// A command log, as the rest of the page sees it. A command is one row or several.
import time
import ./shape { Shape }

// Milliseconds since 1970, within the years that a timestamp can name.
pub type Instant = Int where time.min_millis <= it <= time.max_millis

pub type Millis = Int where it >= 0

// Where a row is in the log, counting from 0. A command's number is another type, in commands.stet.
pub type RowPosition = Size

pub type Verb = create | modify | delete | undo | redo

// Creations, edits and deletions are the editing actions. Only they have a fate.
pub fn Verb.is_action(self) -> Bool {
  claim result == (self is not :undo | :redo)

  self is :create | :modify | :delete
}

// An undo or a redo has only its time, its verb and its duration, and only an edit has a property.
pub data Row {
  at: Instant,
  verb: Verb,
  tool: Text = "",
  object: Text = "",
  property: Text = "",
  value: Text = "",
  shape: Shape = [],  // The object's new outline, if this row changed it.
  batch: Text = "",
  duration: Millis? = none,  // How long the tool had been in hand, if the log says.
}

// Whether this row is part of the same command as the one above it.
pub fn Row.joins(self, above: Row) -> Bool {
  not @batch.is_empty() and @batch == above.batch and @verb.is_action() and above.verb.is_action()
}

// Rule 12, in words for claims to use: neighboring creations, edits and deletions with the same
// batch, if it isn't blank, are one command.
pub spec fn is_joined(rows: [Row], position: Int) -> Bool {
  0 < position < rows.size
    and rows[position - 1].verb is :create | :modify | :delete
    and rows[position].verb is :create | :modify | :delete
    and rows[position - 1].batch == rows[position].batch
    and rows[position].batch != ""
}

// The first row of the command that has the row at `position`.
pub spec fn start_of(rows: [Row], position: Size) -> Size {
  claim result <= position and not is_joined(rows, result)
  claim every other in result + 1..position + 1 { is_joined(rows, other) }

  if is_joined(rows, position) { start_of(rows, position - 1) } else { position }
}

// The position just after that command's last row.
pub spec fn end_of(rows: [Row], position: Size) -> Size {
  require position < rows.size
  decreases rows.size - position
  claim position < result <= rows.size and not is_joined(rows, result)
  claim every other in position + 1..result { is_joined(rows, other) }

  if is_joined(rows, position + 1) { end_of(rows, position + 1) } else { position + 1 }
}

// Each of a command's rows gives the same answer for where it starts and ends.
pub proof fn rows_agree(rows: [Row], position: Size) {
  require position < rows.size
  claim every other in start_of(rows, position)..end_of(rows, position) {
    start_of(rows, other) == start_of(rows, position)
      and end_of(rows, other) == end_of(rows, position)
  }
}

// All the rows of a command have its time and its tool.
pub type Log { pub readonly rows: List<Row> }
  claim not @rows.is_empty()
  claim every i in 1..@rows.size { @rows[i - 1].at <= @rows[i].at }
  claim every i, row in @rows {
    if is_joined(@rows, i) { row.at == @rows[i - 1].at and row.tool == @rows[i - 1].tool }
  }

// Returns none if there are no rows, if they aren't in order of time, or if a command names two
// tools.
pub fn Log.of(take rows: List<Row>) -> Log? {
  spec given = old rows
  claim (result is none)
    == (given.is_empty() or any i in 1..given.size {
      given[i].at < given[i - 1].at or (is_joined(given, i) and given[i].tool != given[i - 1].tool)
    })

  // A command's time is its last row's.
  claim if result is some(log) {
    log.rows.size == given.size and every i, row in given {
      identical(log.rows[i], Row { ..row, at: given[end_of(given, i) - 1].at })
    }
  }

  if rows.is_empty() { return none }
  for i in 1..rows.size {
    if rows[i].at < rows[i - 1].at { return none }
    if rows[i].joins(rows[i - 1]) and rows[i].tool != rows[i - 1].tool { return none }
  }

  for i in reverse 1..rows.size {
    invariant rows.size == given.size and every j, row in given {
      identical(rows[j], Row {
        ..row,
        at: if j >= i - 1 { given[end_of(given, j) - 1].at } else { row.at },
      })
    }

    if rows[i].joins(rows[i - 1]) { rows[i - 1].at = rows[i].at }
  }

  Log { rows }
}

pub fn Log.end_of_command(self, position: Size) -> Size {
  require position < @rows.size
  claim result == end_of(@rows, position)

  for next in position + 1..@rows.size {
    if not @rows[next].joins(@rows[next - 1]) { return next }
  }

  @rows.size
}
