// Short ways to write logs in tests. Times are in seconds.
import ./commands { Commands }
import ./log { Row, Log, Millis, Verb }
import ./shape
import ./steps { Step }

// A gap of over five minutes is idle.
pub fn steps_of(rows: [Row]) -> List<Step> {
  steps.of(Log.of(rows) else panic("a test's log is in order"), 300_000)
}

pub fn commands_of(rows: [Row]) -> Commands { commands.of(steps_of(rows)) }

pub fn create(second: u32, object: Str, tool: Str = "Wall") -> Row {
  Row { at: Int(second) * 1000, verb: :create, tool, object }
}

pub fn modify(second: u32, object: Str, property: Str, tool: Str = "Move") -> Row {
  Row { at: Int(second) * 1000, verb: :modify, tool, object, property }
}

pub fn delete(second: u32, object: Str) -> Row {
  Row { at: Int(second) * 1000, verb: :delete, tool: "Delete", object }
}

pub fn undo(second: u32) -> Row { Row { at: Int(second) * 1000, verb: :undo } }

pub fn redo(second: u32) -> Row { Row { at: Int(second) * 1000, verb: :redo } }

// A script begins at this second, which is 09:00 on Monday, March 1, 2027.
pub const nine_o_clock: u32 = 1_803_891_600

// Reads a list such as "Wall 1, edit Wall 1, undo, Split [delete Wall 1, Wall 2 to Wall 4]". A bare
// name is a creation. Brackets hold one batch, and the word before them is its tool. The log begins
// by creating Slab at nine o'clock, and these commands follow.
pub fn script(text: Str, seconds_apart: u32 = 60) -> List<Row> {
  var rows: List<Row> = [create(nine_o_clock, "Slab", tool: "Floor")]
  var second = nine_o_clock
  var tool: Text? = none
  for word in text.split_text(", ") {
    if tool is none { second += seconds_apart }
    (before, after) = word.cut_text(" [")
    if after is not none { tool = before }
    for part in spelled_out((after else before).replace("]", "")) {
      var row = row_for(second, part)
      if tool is some(name) { (row.tool, row.batch) = (name, "{second}") }
      if row.verb == :modify { row.property = row.tool }
      rows.push(row)
    }

    if word.ends_with("]") { tool = none }
  }

  rows
}

fn row_for(second: u32, word: Str) -> Row {
  if word == "undo" { return undo(second) }
  if word == "redo" { return redo(second) }
  if word.strip_prefix("delete ") is some(object) { return delete(second, object) }
  if word.strip_prefix("edit ") is some(object) { return modify(second, object, "") }
  create(second, word)
}

// Moves a script's rows after the first to these many seconds past nine.
pub fn retimed(take rows: List<Row>, seconds: [Int]) -> List<Row> {
  for i, second in seconds { rows[i + 1].at = (nine_o_clock + second) * 1000 }

  rows
}

// Says that the tool was picked up this many seconds before the row's time.
pub fn lasting(row: Row, seconds: u32) -> Row { Row { ..row, duration: Int(seconds) * 1000 } }

pub fn outlined(row: Row, text: Str) -> Row {
  Row { ..row, shape: shape.parse(text) else panic("that's a shape") }
}

// Turns "Column 1 to Column 3" into three names.
fn spelled_out(word: Str) -> List<Text> {
  (first, some(last)) = word.cut_text(" to ") else return [word]
  (from, to) = (number_of(first), number_of(last))
  List.filled_by(to - from + 1, i => "{first.cut_last(' ').0} {from + i}")
}

fn number_of(name: Str) -> Int { name.cut_last(' ').1?.to_int() else panic("it has a number") }

// The positions of each command's rows, by a plain reading of rule 12 for the models to share.
pub fn grouped(rows: [Row]) -> List<List<Size>> {
  var groups = List<List<Size>>()
  var open = ""
  for position, row in rows {
    batch = if row.verb is :undo | :redo { "" } else { row.batch }
    if batch == "" or batch != open { groups.push([]) }
    groups[groups.size - 1].push(position)
    open = batch
  }

  groups
}

// Four walls are drawn six times under new numbers, and undone every time but the last.
pub fn room() -> List<Row> {
  drafts = List.filled_by(6, draft => List.filled_by(4, i => "Wall {draft * 4 + i + 1}").join(", "))
  script(drafts.join(", undo, undo, undo, undo, "), seconds_apart: 10)
}

// With so few objects, properties and tools, generated commands often meet.
pub table Object | text: Str {
  first_wall     | "Wall 1"
  second_wall    | "Wall 2"
  roof           | "Roof"
}

pub type Property = height | color
pub type Tool = pen | brush | ruler

pub table Pause | seconds: Int {
  instant       | 0
  brief         | 7
  at_the_limit  | 300
  just_idle     | 301
  lunch         | 3600
}

// These fall on both sides of the pauses and of the idle limit, and some leave just the limit over.
pub table Hold | millis: Millis? {
  blank        | none
  zero         | 0
  second       | 1000
  odd          | 6998
  whole_limit  | 300_000
  over_limit   | 300_001
  all_day      | 86_400_000
}

pub data Move {
  pause: Pause,
  verb: Verb,
  tool: Tool,
  object: Object,
  property: Property,
  is_joined: Bool,
  hold: Hold,
}

// A log always has a command, so this begins with one of its own.
pub fn rows_of(moves: [Move]) -> List<Row> {
  var rows: List<Row> = [create(0, "Roof")]
  var at = 0
  for move in moves {
    at += move.pause.seconds * 1000
    var row = Row { at, verb: move.verb }
    if move.verb.is_action() { (row.tool, row.object) = (move.tool.name, move.object.text) }

    if move.verb == :modify { row.property = move.property.name }
    rows.push(row)
  }

  rows
}

// Puts the row in the batch of the one above it, if both are actions.
pub fn join(edit rows: List<Row>, position: Size) {
  above = copy rows[position - 1]
  if not above.verb.is_action() or not rows[position].verb.is_action() { return }
  batch = if above.batch.is_empty() { "{position}" } else { above.batch }
  (rows[position - 1].batch, rows[position].batch, rows[position].tool) = (batch, batch, above.tool)
}

// The same log, with batches.
pub fn batched(moves: [Move]) -> List<Row> {
  var rows = rows_of(moves)
  for i, move in moves {
    if move.is_joined { join(edit rows, i + 1) }
  }

  rows
}

// The same log, with batches and durations.
pub fn timed(moves: [Move]) -> List<Row> {
  var rows = batched(moves)
  for i, move in moves { rows[i + 1].duration = move.hold.millis }

  rows
}
