// Short ways to write logs in tests. Times are in seconds.
import ./log { Row, Log, Verb }
import ./steps { Step }

// A gap of over five minutes is idle.
pub fn steps_of(rows: [Row]) -> List<Step> {
  steps.of(Log.of(rows) else panic("a test's log is in order"), 300_000)
}

pub fn create(second: u32, object: Str, tool: Str = "Wall") -> Row {
  Row { at: Int(second) * 1000, verb: :create, tool, object }
}

pub fn modify(second: u32, object: Str, property: Str, tool: Str = "Move") -> Row {
  Row { at: Int(second) * 1000, verb: :modify, tool, object, property }
}

pub fn delete(second: u32, object: Str) -> Row {
  Row { at: Int(second) * 1000, verb: :delete, tool: "Delete", object }
}

pub fn undo(second: u32) -> Row { Row { at: Int(second) * 1000, verb: :undo } }

pub fn redo(second: u32) -> Row { Row { at: Int(second) * 1000, verb: :redo } }

// Reads a list such as "Wall 1, delete Wall 1, undo", in which a bare name is a creation. The log
// begins by creating Slab, and the commands follow ten seconds apart.
pub fn script(text: Str) -> List<Row> {
  var rows: List<Row> = [create(0, "Slab")]
  for word in text.split_text(", ") {
    second = u32(rows.size * 10)
    rows.push(match word {
      "undo" => undo(second)
      "redo" => redo(second)
      else => if word.strip_prefix("delete ") is some(object) {
        delete(second, object)
      } else if word.strip_prefix("edit ") is some(object) {
        modify(second, object, "place")
      } else {
        create(second, word)
      }
    })
  }

  rows
}

// Four walls are drawn six times under new numbers, and undone every time but the last.
pub fn room() -> List<Row> {
  drafts = List.filled_by(6, draft => List.filled_by(4, i => "Wall {draft * 4 + i + 1}").join(", "))
  script(drafts.join(", undo, undo, undo, undo, "))
}

// With so few objects, properties and tools, generated commands often meet.
pub table Object | text: Str {
  first_wall     | "Wall 1"
  second_wall    | "Wall 2"
  roof           | "Roof"
}

pub type Property = height | color
pub type Tool = pen | brush | ruler

pub table Pause | seconds: Int {
  instant       | 0
  brief         | 7
  at_the_limit  | 300
  just_idle     | 301
  lunch         | 3600
}

pub data Move { pause: Pause, verb: Verb, tool: Tool, object: Object, property: Property }

// A log always has a command, so this begins with one of its own.
pub fn rows_of(moves: [Move]) -> List<Row> {
  var rows: List<Row> = [create(0, "Roof")]
  var at = 0
  for move in moves {
    at += move.pause.seconds * 1000
    var row = Row { at, verb: move.verb }
    if move.verb.is_action() { (row.tool, row.object) = (move.tool.name, move.object.text) }

    if move.verb == :modify { row.property = move.property.name }
    rows.push(row)
  }

  rows
}
