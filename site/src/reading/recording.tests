import ../rules/logs { Move, create, outlined, rows_of }
import ./log_files { LineEnd, LogFile, Separator, header, problem_with }

test "a log is read with its times, its zone and its short rows" {
  recording = read(
    "log",
    header + """
      1970-01-01T01:00:01+01:00,create,Wall,"Wall, north"
      1970-01-01T00:00:02.5Z, Edit ,Stretch,A,height,3 m

      1970-01-01 00:00:03,edit,Move,A
      ,,,,,
      1970-01-01 00:00:03,undo,Undo,A
      """,
  )
  expect recording.utc_offset == 60
  expect recording.log.rows == [
    Row { at: 1000, verb: :create, tool: "Wall", object: "Wall, north" },
    Row { at: 2500, verb: :modify, tool: "Stretch", object: "A", property: "height", value: "3 m" },
    Row { at: 3000, verb: :modify, tool: "Move", object: "A", property: "Move" },
    Row { at: 3000, verb: :undo },
  ]
}

test "columns are found by name, between semicolons too" {
  recording =
    read("log", "Object;user;Tool;ACTION;Time\r\nA;kim;Erase;delete;1970-01-01 00:00:00\r\n")
  expect recording.log.rows == [Row { at: 0, verb: :delete, tool: "Erase", object: "A" }]
}

test "a file that isn't a log is refused" {
  expect problem_with("") == "1: the file is empty"
  expect problem_with(header) == "1: no commands follow the header"
  expect problem_with("time,action,object") == "1: the header has no “tool” column"
  expect problem_with("time,action,tool,object,time") == "1: the header has “time” twice"
  expect problem_with(header + "\"open").starts_with("2: it isn't valid CSV")
}

test "a bad line is named" {
  start = header + "2027-01-04 09:00:00,undo\n"
  expect problem_with(start + "noon,undo") == "3: “noon” isn't a time such as 2027-01-04 09:30:00"
  expect problem_with(start + "2027-01-04 08:59:59,undo")
    == "3: its time is earlier than the line before"

  next = start + "2027-01-04 09:00:00,"
  expect problem_with(next + "orbit") == "3: “orbit” isn't create, edit, delete, undo or redo"
  expect problem_with(next + "create,,A") == "3: it has no tool"
  expect problem_with(next + "create,Wall") == "3: it has no object"
  expect problem_with(next + "create,Wall,A,,,wall 0") == "3: its shape isn't like “wall 0 0 6 0”"
  expect problem_with(next + "edit,Move,Wall,north,x,1,wall")
    == "3: it has more cells than the header"
}

test "no text makes the reader panic" (text: Text) {
  _ = problem_with(text)
  _ = problem_with(header + "2027-01-04 09:00:00," + text)
}

test "a log reads back command for command, whatever its separator and its order of columns" (
  moves: List<Move>,
  separator: Separator,
  turns: u8,
  value: Text,
) {
  rows = rows_of(moves)
    .map(row => if row.verb == :modify { Row { ..row, value: "<{value}>" } } else { row })

  expect read("log", LogFile(rows).rotated(turns).quoted().text(separator: separator)).log.rows
    == rows
}

type Fault = no_time | no_such_day | out_of_order | no_action | no_tool | no_object | extra_cell

test "one bad line refuses the whole log, wherever it is" (
  before: List<Move>,
  fault: Fault,
  after: List<Move>,
) {
  var file = LogFile(rows_of(before + after))
  position = before.size + 2
  at = rows_of(before)[before.size].at
  good = LogFile([Row { at, verb: :delete, tool: "Delete", object: "Roof" }]).records[1]
  file.records.insert(position, good)
  expect problem_with(file.quoted().text()) == "none"

  match fault {
    :no_time => file.records[position][0] = ""
    :no_such_day => file.records[position][0] = "2027-02-30 09:00:00"
    :out_of_order => file.records[position][0] = "{Moment.from_ms(at - 1)}"
    :no_action => file.records[position][1] = "undone"
    :no_tool => file.records[position][2] = " "
    :no_object => file.records[position][3] = ""
    :extra_cell => file.records[position].push("undo")
  }

  expect problem_with(file.quoted().text()).starts_with("{position + 1}: ")
}

test "a quote that's left open can't swallow the undo on the next line" {
  records = """
    2027-01-04 09:00:00,create,Wall,"Wall, north
    2027-01-04 09:00:05,undo
    2027-01-04 09:00:10,create,Wall,"Wall, south"
    """
  expect problem_with(header + records)
    .starts_with("2: a quote runs on into line 4, where it isn't valid CSV")
}

test "an inch mark on a later line doesn't close a quote that was left open" {
  records = """
    2027-01-04 09:00:00,edit,Text,Note 1,text,"see plan
    2027-01-04 09:00:05,undo
    2027-01-04 09:00:10,edit,Properties,Wall 1,height,96"
    2027-01-04 09:00:15,create,Wall,Wall 2
    """
  expect problem_with(header + records) == "2: a quote runs on into a later command"

  names_first = """
    object,time,action,tool
    "Wall, north,2027-01-04 09:00:00,create,Wall
    Pipe, 6",2027-01-04 09:00:05,create,Pipe
    """
  expect problem_with(names_first) == "2: a quote runs on into a later command"
}

// Where a stray quote is. Both numbers wrap round.
data Spot { row: u8, column: u8 }

test "two stray quotes lose no line, and a refusal names the first, wherever they are" (
  moves: List<Move>,
  separator: Separator,
  line_end: LineEnd,
  turns: u8,
  opening: Spot,
  closing: Spot,
  after_closing: Bool,
) {
  rows = rows_of(moves)
  var file = LogFile(rows).rotated(turns)
  count = file.records.size
  (opens_at, closes_at) = (Int(opening.row) % count, Int(closing.row) % count)
  edit opened = file.records[opens_at][Int(opening.column) % 6]
  opened = "\"{opened}"
  file.records[closes_at][Int(closing.column) % 6].add(if after_closing { `" pipe` } else { `"` })

  text = file.text(separator: separator, line_end: line_end)
  recording = read("log", text) catch problem {
    // Two quotes in the header may make one good name of several, and then the first row is too
    // long.
    is_joined_name = (opens_at, closes_at) == (0, 0) and problem.line == 2
    expect problem.line == min(opens_at, closes_at) + 1 or is_joined_name
    if opens_at != closes_at { expect problem.reason.contains("quote") }
    if opens_at < closes_at and not after_closing {
      expect problem.reason == "a quote runs on into a later command"
    }

    return
  }

  expect recording.log.rows.map(row => row.at) == rows.map(row => row.at)
}

table Remark | text: Str {
  plain      | "Kim"
  with_comma | `"Smith, J"`
  two_lines  | "\"Kim\nat home\""
}

test "a stray quote swallows no command, whatever is rightly quoted in the rows that it joins" {
  remark = each(Remark.plain, Remark.with_comma, Remark.two_lines).text
  (at, header_row) = ("2027-01-04 09:00:00", "before,time,user,action,after,tool,object\n")
  rows = each(
    ",{at},{remark},undo,\"see plan\n,{at},Kim,redo,6\"",
    "\"see plan,{at},Kim,undo\n6\",{at},{remark},redo",
  )
  expect problem_with(header_row + rows) == "2: a quote runs on into a later command"
}

test "an open quote swallows no command if its name's comma parts the time from the action" {
  rows = "create,Wall,\"Wall, north,2027-01-04 09:00:00\ncreate,Pipe,Pipe 6\",2027-01-04 09:00:10"
  expect problem_with("action,tool,object,time\n{rows}")
    == "2: a quote runs on into a later command"
}

test "a header isn't said to lack a column that a stray quote has hidden, whatever follows" {
  column = each(0..4)
  separator = each(",", ";")
  var names = copy required_names
  names[column] = "\"{names[column]}"
  problem = problem_with("{names.join(separator)}\n{each(`noon 6"`, `6" pipe`, `"x"`, "x")}")
  expect problem.starts_with("1: ") and problem.contains("quote")
}

test "a note's lines are counted in a bad line's number, however lines end" (
  line_end: LineEnd,
  breaks: u8,
) {
  note = "\"{"and so on\n".repeat(breaks)}\""
  text = "{header}2027-01-04 09:00:00,edit,Text,A,text,{note}\n2027-01-04 09:00:00,create,Wall"
  expect problem_with(text.replace("\n", line_end.text)) == "{Int(breaks) + 3}: it has no object"
}

test "a note may have several lines, even with a time or an action's name on one" {
  note =
    each("Printed\n2027-01-04 09:00:00", "Stair:\r\nredo", "2027-01-04 09:00:00\ndelete, or keep")
  row = Row { at: 0, verb: :modify, tool: "Edit", object: "A", property: "text", value: note }

  expect read("log", LogFile([row]).rotated(each(0..6)).quoted().text()).log.rows == [row]
}

test "a file from Excel or an old Mac is read" {
  text = "{header}1970-01-01 00:00:01,undo\n1970-01-01 00:00:02,redo\n"
  expect read("log", each("\u{feff}{text}", text.replace("\n", "\r"))).log.rows
    == [Row { at: 1000, verb: :undo }, Row { at: 2000, verb: :redo }]
}

test "a header with a great many columns doesn't slow every row" {
  records = "1970-01-01 00:00:01,edit,Move,A\n".repeat(50_000)
  expect read("log", "time,action,tool,object{",".repeat(500_000)}\n{records}").log.rows.size
    == 50_000
}

const with_batches = "time,action,tool,object,batch\n"

test "a batch's rows all take the time of its last, and an undo's batch is ignored" {
  rows = read(
    "log",
    with_batches + """
      1970-01-01 00:00:01,create,Split,A,x
      1970-01-01 00:00:02,edit,Split,A, x

      1970-01-01 00:00:03,delete,Split,B,x
      1970-01-01 00:00:04,undo,Undo,,x
      1970-01-01 00:00:05,create,Wall,C,x
      1970-01-01 00:00:06,create,Door,D,X
      1970-01-01 00:00:07,create,Door,E," "
      1970-01-01 00:00:08,create,Roof,F," "
      """,
  ).log.rows
  expect rows.map(row => row.at / 1000) == [3, 3, 3, 4, 5, 6, 7, 8]
  expect rows.map(row => row.batch) == ["x", "x", "x", "", "x", "X", "", ""]
}

test "a batch is refused at the first row that names another tool" {
  start = with_batches + "2027-01-04 09:00:00,create,Floor,Slab\n"
  rest = ["Pen,A,x", "Brush,B,x", "Ruler,C,x"].map(cells => "2027-01-04 09:01:00,create,{cells}\n")
  expect problem_with(start + rest.join(""))
    == "4: its tool isn't the same as the rest of its batch's"
}

test "a batch's own rows have to be in order of time" {
  text = "2027-01-04 09:00:05,create,Pen,A,x\n2027-01-04 09:00:04,create,Pen,B,x"
  expect problem_with(with_batches + text) == "3: its time is earlier than the line before"
}

const names_with_commas: List<Text> = ["Wall 1", "Wall 2, north", "Wall 3, south"]

test "names with unquoted commas are refused at the first, though the shapes have semicolons" {
  objects = names_with_commas + List.filled_by(each(0, 22), i => "Wall {i + 4}")
  rows = objects.map(object => outlined(create(0, object), "wall 0 0 1 1; line 1 1 2 2"))
  expect problem_with(LogFile(rows, columns: "time,action,tool,object,shape").text())
    == "3: it has more cells than the header"
  expect problem_with(LogFile(rows, columns: "time,action,object,shape").text())
    == "1: the header has no “tool” column"
}

test "those names need no quotes between semicolons or tabs" {
  rows = names_with_commas.map(object => create(0, object))
  file = LogFile(rows, columns: "time,action,tool,object")
  expect read("log", file.text(separator: each(Separator.semicolon, Separator.tab))).log.rows
    == rows
}

// Text such as "x,x;x", which another separator would split.
fn marked(marks: [Separator]) -> Text { "x{marks.map(mark => "{mark.text}x").join("")}" }

type Required = time | action | tool | object

test "whatever its rows hold, a log opens whole, or is told truly what's wrong with it first" (
  separator: Separator,
  line_end: LineEnd,
  blank_above: Bool,
  missing: Required?,
  spare_name: List<Separator>,
  is_quoted: Bool,
  notes: List<List<Separator>>,
) {
  var records: List<List<Text>> = [["time", "action", "tool", "object", marked(spare_name)]]
  if is_quoted or spare_name.has(separator) { records[0] = records[0].map(cell => "\"{cell}\"") }
  for note in notes {
    records.push(["2027-01-04 09:00:00", "create", "Pen", "A", marked(note)])
  }

  if missing is some(column) {
    for edit record in records { record.remove(Int(column)) }
  }

  if blank_above { records.insert(0, ["", " ", ""]) }
  text = LogFile { records }.text(separator: separator, line_end: line_end)
  header_line = if blank_above { 2 } else { 1 }
  if missing is some(column) {
    expect problem_with(text) == "{header_line}: the header has no “{column.name}” column"
  } else if notes.find_where(note => note.has(separator)) is some(bad) {
    expect problem_with(text) == "{header_line + 1 + bad}: it has more cells than the header"
  } else if notes.is_empty() {
    expect problem_with(text) == "{header_line}: no commands follow the header"
  } else {
    expect read("log", text).log.rows.size == notes.size
  }
}

test "a header is found among other separators, and isn't called bad CSV for its names" {
  row = "\n2027-01-04 09:00:00;undo"
  expect problem_with("time;action;tool;object;\"x,time,action,tool,object,x\"{row}") == "none"
  expect problem_with("\u{feff}\"by\nhand, x\";time;action;tool;object\n;2027-01-04 09:00:00;undo")
    == "none"
  expect problem_with("\"Zeit\";\"Befehl\"{row}") == "1: the header has no “time” column"
  expect problem_with("time;action;tool;object;x,\"y\"{row}").starts_with("1: it isn't valid CSV")
}

// Pipe 1 to Pipe 102, under a header that ends in a spare column of this name.
fn pipes(spare_name: Str) -> LogFile {
  rows = List.filled_by(102, i => create(u32(i * 10), "Pipe {i + 1}"))
  var file = LogFile(rows, columns: "time,action,tool,object")
  file.records[0].push(spare_name)
  file
}

test "a stray quote in the header can't swallow the commands below it" {
  var file = pipes(`"note`)
  file.records[each(100, 1)].push(`6"`)
  expect problem_with(file.text()) == "1: a quote runs on into a later command"
}

test "a column's name may have several lines" {
  name = each("note\nby hand", "note\n2027-01-04 09:00:00", "note\n2027-01-04 09:00:00,by,edit")
  expect read("log", pipes("\"{name}\"").text()).log.rows.size == 102
}
