// Writes a log's file as a volunteer might, with no help from the reader.
import ../rules/log { Row }
import ../rules/shape { Stroke }
import ./recording

// The header of a file that's written by hand.
pub const usual_header = "time,action,tool,object,property,value,shape\n"

pub table Separator | text: Str {
  comma             | ","
  semicolon         | ";"
  tab               | "\t"
  bar               | "|"
}

pub table LineEnd | text: Str {
  unix            | "\n"
  windows         | "\r\n"
  old_mac         | "\r"
}

// The first record is the header. A test may change any cell before it asks for the text.
pub data LogFile { records: List<List<Text>> }

pub fn LogFile.new(
  rows: [Row],
  columns: Str = "time,action,tool,object,property,value",
) -> LogFile {
  names = columns.split(',').list().map(name => "{name}")
  LogFile { records: [names] + rows.map(row => names.map(name => cell_of(row, name))) }
}

fn cell_of(row: Row, column: Str) -> Text {
  match column {
    "time" => "{Moment.from_ms(row.at)}"
    "action" => if row.verb == :modify { "edit" } else { row.verb.name }
    "tool" => row.tool
    "object" => row.object
    "property" => row.property
    "value" => row.value
    "shape" => row.shape.map(stroke_text).join("; ")
    "batch" => row.batch
    else => panic("a test writes no other column from its rows")
  }
}

fn stroke_text(stroke: Stroke) -> Text {
  "{stroke.pen.name} {stroke.points.map(point => "{point.x} {point.y}").join(" ")}"
}

// Moves the first column to the end, this many times.
pub fn LogFile.rotated(self, turns: Size) -> LogFile {
  first = turns % @records[0].size
  LogFile { records: @records.map(record => record[first..] + record[..first]) }
}

// Puts every cell in quotes. Otherwise none is, whatever it holds.
pub fn LogFile.quoted(self) -> LogFile {
  LogFile { records: @records.map(record => record.map(cell => "\"{cell.replace(`"`, `""`)}\"")) }
}

pub fn LogFile.text(self, separator: Separator = :comma, line_end: LineEnd = :unix) -> Text {
  @records.map(record => record.join(separator.text)).join(line_end.text)
}

// The line at which the reader refuses a file, and why.
pub fn problem_with(text: Str) -> Text {
  _ = recording.read("log", text) catch problem { return "{problem.line}: {problem.reason}" }
  "none"
}
