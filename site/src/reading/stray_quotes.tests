import ../rules/log { Row }
import ./header { required_names }
import ../rules/logs { Move, create, rows_of }
import ./log_files { LineEnd, LogFile, Separator, problem_with, usual_header }
import ./recording { read }

test "a quote that's left open can't swallow the undo on the next line" {
  records = """
    2027-01-04 09:00:00,create,Wall,"Wall, north
    2027-01-04 09:00:05,undo
    2027-01-04 09:00:10,create,Wall,"Wall, south"
    """
  expect problem_with(usual_header + records)
    .starts_with("2: a quote runs on into line 4, where it isn't valid CSV")
}

test "an inch mark on a later line doesn't close a quote that was left open" {
  records = """
    2027-01-04 09:00:00,edit,Text,Note 1,text,"see plan
    2027-01-04 09:00:05,undo
    2027-01-04 09:00:10,edit,Properties,Wall 1,height,96"
    2027-01-04 09:00:15,create,Wall,Wall 2
    """
  expect problem_with(usual_header + records) == "2: a quote runs on into a later command"

  names_first = """
    object,time,action,tool
    "Wall, north,2027-01-04 09:00:00,create,Wall
    Pipe, 6",2027-01-04 09:00:05,create,Pipe
    """
  expect problem_with(names_first) == "2: a quote runs on into a later command"
}

table Remark | text: Str {
  plain      | "Kim"
  with_comma | `"Smith, J"`
  two_lines  | "\"Kim\nat home\""
}

test "a stray quote swallows no command, whatever is rightly quoted in the rows that it joins" {
  remark = each(Remark.plain, Remark.with_comma, Remark.two_lines).text
  (at, header_row) = ("2027-01-04 09:00:00", "before,time,user,action,after,tool,object\n")
  rows = each(
    ",{at},{remark},undo,\"see plan\n,{at},Kim,redo,6\"",
    "\"see plan,{at},Kim,undo\n6\",{at},{remark},redo",
  )
  expect problem_with(header_row + rows) == "2: a quote runs on into a later command"
}

test "an open quote swallows no command if its name's comma parts the time from the action" {
  rows = "create,Wall,\"Wall, north,2027-01-04 09:00:00\ncreate,Pipe,Pipe 6\",2027-01-04 09:00:10"
  expect problem_with("action,tool,object,time\n{rows}")
    == "2: a quote runs on into a later command"
}

test "a note may have several lines, even with a time or an action's name on one" {
  note =
    each("Printed\n2027-01-04 09:00:00", "Stair:\r\nredo", "2027-01-04 09:00:00\ndelete, or keep")
  row = Row { at: 0, verb: :modify, tool: "Edit", object: "A", property: "text", value: note }

  expect read("log", LogFile([row]).rotated(each(0..6)).quoted().text()).log.rows == [row]
}

// Pipe 1 to Pipe 102, under a header that ends in a spare column of this name.
fn pipes(spare_name: Str) -> LogFile {
  rows = List.filled_by(102, i => create(u32(i * 10), "Pipe {i + 1}"))
  var file = LogFile(rows, columns: "time,action,tool,object")
  file.records[0].push(spare_name)
  file
}

test "a stray quote in the header can't swallow the commands below it" {
  var file = pipes(`"note`)
  file.records[each(100, 1)].push(`6"`)
  expect problem_with(file.text()) == "1: a quote runs on into a later command"
}

test "a header isn't said to lack a column that a stray quote has hidden, whatever follows" {
  column = each(0..4)
  separator = each(",", ";")
  var names = copy required_names
  names[column] = "\"{names[column]}"
  problem = problem_with("{names.join(separator)}\n{each(`noon 6"`, `6" pipe`, `"x"`, "x")}")
  expect problem.starts_with("1: ") and problem.contains("quote")
}

test "a column's name may have several lines" {
  name = each("note\nby hand", "note\n2027-01-04 09:00:00", "note\n2027-01-04 09:00:00,by,edit")
  expect read("log", pipes("\"{name}\"").text()).log.rows.size == 102
}

// Where a stray quote is. Both numbers wrap round.
data Spot { row: u8, column: u8 }

test "two stray quotes lose no line, and a refusal names the first, wherever they are" (
  moves: List<Move>,
  separator: Separator,
  line_end: LineEnd,
  turns: u8,
  opening: Spot,
  closing: Spot,
  after_closing: Bool,
) {
  rows = rows_of(moves)
  var file = LogFile(rows).rotated(turns)
  count = file.records.size
  (opens_at, closes_at) = (Int(opening.row) % count, Int(closing.row) % count)
  edit opened = file.records[opens_at][Int(opening.column) % 6]
  opened = "\"{opened}"
  file.records[closes_at][Int(closing.column) % 6].add(if after_closing { `" pipe` } else { `"` })

  text = file.text(separator: separator, line_end: line_end)
  recording = read("log", text) catch problem {
    // Two quotes in the header may make one good name of several, and then the first row is too
    // long.
    is_joined_name = (opens_at, closes_at) == (0, 0) and problem.line == 2
    expect problem.line == min(opens_at, closes_at) + 1 or is_joined_name
    if opens_at != closes_at { expect problem.reason.contains("quote") }
    if opens_at < closes_at and not after_closing {
      expect problem.reason == "a quote runs on into a later command"
    }

    return
  }

  expect recording.log.rows.map(row => row.at) == rows.map(row => row.at)
}
