import ../rules/logs { create, outlined }
import ./log_files { LineEnd, LogFile, Separator, problem_with }
import ./recording { read }

test "a header is found among other separators, and isn't called bad CSV for its names" {
  row = "\n2027-01-04 09:00:00;undo"
  expect problem_with("time;action;tool;object;\"x,time,action,tool,object,x\"{row}") == "none"
  expect problem_with("\u{feff}\"by\nhand, x\";time;action;tool;object\n;2027-01-04 09:00:00;undo")
    == "none"
  expect problem_with("\"Zeit\";\"Befehl\"{row}") == "1: the header has no “time” column"
  expect problem_with("time;action;tool;object;x,\"y\"{row}").starts_with("1: it isn't valid CSV")
}

const names_with_commas: List<Text> = ["Wall 1", "Wall 2, north", "Wall 3, south"]

test "names with unquoted commas are refused at the first, though the shapes have semicolons" {
  objects = names_with_commas + List.filled_by(each(0, 22), i => "Wall {i + 4}")
  rows = objects.map(object => outlined(create(0, object), "wall 0 0 1 1; line 1 1 2 2"))
  expect problem_with(LogFile(rows, columns: "time,action,tool,object,shape").text())
    == "3: it has more cells than the header"
  expect problem_with(LogFile(rows, columns: "time,action,object,shape").text())
    == "1: the header has no “tool” column"
}

test "those names need no quotes between semicolons or tabs" {
  rows = names_with_commas.map(object => create(0, object))
  file = LogFile(rows, columns: "time,action,tool,object")
  expect read("log", file.text(separator: each(Separator.semicolon, Separator.tab))).log.rows
    == rows
}

// Text such as "x,x;x", which another separator would split.
fn marked(marks: [Separator]) -> Text { "x{marks.map(mark => "{mark.text}x").join("")}" }

type Required = time | action | tool | object

test "whatever its rows hold, a log opens whole, or is told truly what's wrong with it first" (
  separator: Separator,
  line_end: LineEnd,
  blank_above: Bool,
  missing: Required?,
  spare_name: List<Separator>,
  is_quoted: Bool,
  notes: List<List<Separator>>,
) {
  var records: List<List<Text>> = [["time", "action", "tool", "object", marked(spare_name)]]
  if is_quoted or spare_name.has(separator) { records[0] = records[0].map(cell => "\"{cell}\"") }
  for note in notes {
    records.push(["2027-01-04 09:00:00", "create", "Pen", "A", marked(note)])
  }

  if missing is some(column) {
    for edit record in records { record.remove(Int(column)) }
  }

  if blank_above { records.insert(0, ["", " ", ""]) }
  text = LogFile { records }.text(separator: separator, line_end: line_end)
  header_line = if blank_above { 2 } else { 1 }
  if missing is some(column) {
    expect problem_with(text) == "{header_line}: the header has no “{column.name}” column"
  } else if notes.find_where(note => note.has(separator)) is some(bad) {
    expect problem_with(text) == "{header_line + 1 + bad}: it has more cells than the header"
  } else if notes.is_empty() {
    expect problem_with(text) == "{header_line}: no commands follow the header"
  } else {
    expect read("log", text).log.rows.size == notes.size
  }
}
