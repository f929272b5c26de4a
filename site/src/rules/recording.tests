const header = "time,action,tool,object,property,value,shape\n"

fn problem_with(text: Str) -> Text {
  _ = read("log", text) catch problem { return "{problem.line}: {problem.reason}" }
  "none"
}

test "a log is read with its times, its zone and its short rows" {
  recording = read(
    "log",
    header + """
      1970-01-01T01:00:01+01:00,create,Wall,"Wall, north"
      1970-01-01T00:00:02.5Z, Edit ,Stretch,A,height,3 m

      1970-01-01 00:00:03,edit,Move,A
      ,,,,,
      1970-01-01 00:00:03,undo,Undo,A
      """,
  )
  expect recording.utc_offset == 60
  expect recording.log.commands == [
    Command { at: 1000, verb: :create, tool: "Wall", object: "Wall, north" },
    Command {
      at: 2500,
      verb: :modify,
      tool: "Stretch",
      object: "A",
      property: "height",
      value: "3 m",
    },
    Command { at: 3000, verb: :modify, tool: "Move", object: "A", property: "Move" },
    Command { at: 3000, verb: :undo },
  ]
}

test "columns are found by name, between semicolons too" {
  recording =
    read("log", "Object;user;Tool;ACTION;Time\r\nA;kim;Erase;delete;1970-01-01 00:00:00\r\n")
  expect recording.log.commands == [Command { at: 0, verb: :delete, tool: "Erase", object: "A" }]
}

test "a file that isn't a log is refused" {
  expect problem_with("") == "1: the file is empty"
  expect problem_with(header) == "1: no commands follow the header"
  expect problem_with("time,action,object") == "1: the header has no “tool” column"
  expect problem_with("time,action,tool,object,time") == "1: the header has “time” twice"
  expect problem_with(header + "\"open").starts_with("2: it isn't valid CSV")
}

test "a bad line is named" {
  start = header + "2027-01-04 09:00:00,undo\n"
  expect problem_with(start + "noon,undo") == "3: “noon” isn't a time such as 2027-01-04 09:30:00"
  expect problem_with(start + "2027-01-04 08:59:59,undo")
    == "3: its time is earlier than the line before"

  next = start + "2027-01-04 09:00:00,"
  expect problem_with(next + "orbit") == "3: “orbit” isn't create, edit, delete, undo or redo"
  expect problem_with(next + "create,,A") == "3: it has no tool"
  expect problem_with(next + "create,Wall") == "3: it has no object"
  expect problem_with(next + "create,Wall,A,,,wall 0") == "3: its shape isn't like “wall 0 0 6 0”"
  expect problem_with(next + "edit,Move,Wall,north,x,1,wall")
    == "3: it has more cells than the header"
}

test "no text makes the reader panic" (text: Text) {
  _ = problem_with(text)
  _ = problem_with(header + "2027-01-04 09:00:00," + text)
}
