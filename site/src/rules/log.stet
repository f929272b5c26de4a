// A command log, as the rest of the page sees it. A row is known by its position in the log.
import time
import ./shape { Shape }

// Milliseconds since 1970, within the years that a timestamp can name.
pub type Instant = Int where time.min_millis <= it <= time.max_millis

pub type Verb = create | modify | delete | undo | redo

// Creations, edits and deletions are the editing actions. Only they have a fate.
pub fn Verb.is_action(self) -> Bool {
  claim result == (self is not :undo | :redo)

  self is :create | :modify | :delete
}

// An undo or a redo has only its time and its verb, and only an edit has a property.
pub data Row {
  at: Instant,
  verb: Verb,
  tool: Text = "",
  object: Text = "",
  property: Text = "",
  value: Text = "",
  shape: Shape = [],  // The object's new outline, if this row changed it.
}

pub type Log { pub readonly rows: List<Row> }
  claim not @rows.is_empty()
  claim every i in 1..@rows.size { @rows[i - 1].at <= @rows[i].at }

// Returns none if there are no rows, or if they aren't in order of time.
pub fn Log.of(take rows: List<Row>) -> Log? {
  claim (result is none)
    == (rows.is_empty() or any i in 1..rows.size { rows[i].at < rows[i - 1].at })
  claim if result is some(log) { identical(log.rows, rows) }

  if rows.is_empty() { return none }
  for i in 1..rows.size {
    if rows[i].at < rows[i - 1].at { return none }
  }

  Log { rows }
}
