import ../rules/logs { Move, rows_of }
import ./log_files { LogFile, Separator, problem_with, usual_header }

test "a log is read with its times, its zone and its short rows" {
  recording = read(
    "log",
    usual_header + """
      1970-01-01T01:00:01+01:00,create,Wall,"Wall, north"
      1970-01-01T00:00:02.5Z, Edit ,Stretch,A,height,3 m

      1970-01-01 00:00:03,edit,Move,A
      ,,,,,
      1970-01-01 00:00:03,undo,Undo,A
      """,
  )
  expect recording.utc_offset == 60
  expect recording.log.rows == [
    Row { at: 1000, verb: :create, tool: "Wall", object: "Wall, north" },
    Row { at: 2500, verb: :modify, tool: "Stretch", object: "A", property: "height", value: "3 m" },
    Row { at: 3000, verb: :modify, tool: "Move", object: "A", property: "Move" },
    Row { at: 3000, verb: :undo },
  ]
}

test "a file that isn't a log is refused" {
  expect problem_with("") == "1: the file is empty"
  expect problem_with(usual_header) == "1: no commands follow the header"
  expect problem_with(usual_header + "\"open").starts_with("2: it isn't valid CSV")
}

test "a bad line is named" {
  start = usual_header + "2027-01-04 09:00:00,undo\n"
  expect problem_with(start + "noon,undo") == "3: “noon” isn't a time such as 2027-01-04 09:30:00"
  expect problem_with(start + "2027-01-04 08:59:59,undo")
    == "3: its time is earlier than the line before"

  next = start + "2027-01-04 09:00:00,"
  expect problem_with(next + "orbit") == "3: “orbit” isn't create, edit, delete, undo or redo"
  expect problem_with(next + "create,,A") == "3: it has no tool"
  expect problem_with(next + "create,Wall") == "3: it has no object"
  expect problem_with(next + "create,Wall,A,,,wall 0") == "3: its shape isn't like “wall 0 0 6 0”"
  expect problem_with(next + "edit,Move,Wall,north,x,1,wall")
    == "3: it has more cells than the header"
}

test "no text makes the reader panic" (text: Text) {
  _ = problem_with(text)
  _ = problem_with(usual_header + "2027-01-04 09:00:00," + text)
}

test "a log reads back command for command, whatever its separator and its order of columns" (
  moves: List<Move>,
  separator: Separator,
  turns: u8,
  value: Text,
) {
  rows = rows_of(moves)
    .map(row => if row.verb == :modify { Row { ..row, value: "<{value}>" } } else { row })

  expect read("log", LogFile(rows).rotated(turns).quoted().text(separator: separator)).log.rows
    == rows
}

type Fault = no_time | no_such_day | out_of_order | no_action | no_tool | no_object | extra_cell

test "one bad line refuses the whole log, wherever it is" (
  before: List<Move>,
  fault: Fault,
  after: List<Move>,
) {
  var file = LogFile(rows_of(before + after))
  position = before.size + 2
  at = rows_of(before)[before.size].at
  good = LogFile([Row { at, verb: :delete, tool: "Delete", object: "Roof" }]).records[1]
  file.records.insert(position, good)
  expect problem_with(file.quoted().text()) == "none"

  match fault {
    :no_time => file.records[position][0] = ""
    :no_such_day => file.records[position][0] = "2027-02-30 09:00:00"
    :out_of_order => file.records[position][0] = "{Moment.from_ms(at - 1)}"
    :no_action => file.records[position][1] = "undone"
    :no_tool => file.records[position][2] = " "
    :no_object => file.records[position][3] = ""
    :extra_cell => file.records[position].push("undo")
  }

  expect problem_with(file.quoted().text()).starts_with("{position + 1}: ")
}

const with_batches = "time,action,tool,object,batch\n"

test "a batch's rows all take the time of its last, and an undo's batch is ignored" {
  rows = read(
    "log",
    with_batches + """
      1970-01-01 00:00:01,create,Split,A,x
      1970-01-01 00:00:02,edit,Split,A, x

      1970-01-01 00:00:03,delete,Split,B,x
      1970-01-01 00:00:04,undo,Undo,,x
      1970-01-01 00:00:05,create,Wall,C,x
      1970-01-01 00:00:06,create,Door,D,X
      1970-01-01 00:00:07,create,Door,E," "
      1970-01-01 00:00:08,create,Roof,F," "
      """,
  ).log.rows
  expect rows.map(row => row.at / 1000) == [3, 3, 3, 4, 5, 6, 7, 8]
  expect rows.map(row => row.batch) == ["x", "x", "x", "", "x", "X", "", ""]
}

test "a batch is refused at the first row that names another tool" {
  start = with_batches + "2027-01-04 09:00:00,create,Floor,Slab\n"
  rest = ["Pen,A,x", "Brush,B,x", "Ruler,C,x"].map(cells => "2027-01-04 09:01:00,create,{cells}\n")
  expect problem_with(start + rest.join(""))
    == "4: its tool isn't the same as the rest of its batch's"
}

test "a batch's own rows have to be in order of time" {
  text = "2027-01-04 09:00:05,create,Pen,A,x\n2027-01-04 09:00:04,create,Pen,B,x"
  expect problem_with(with_batches + text) == "3: its time is earlier than the line before"
}
