import ../rules/log { Row }
import ./log_files { LineEnd, problem_with, usual_header }
import ./recording { read }

test "a file from Excel or an old Mac is read" {
  text = "{usual_header}1970-01-01 00:00:01,undo\n1970-01-01 00:00:02,redo\n"
  expect read("log", each("\u{feff}{text}", text.replace("\n", "\r"))).log.rows
    == [Row { at: 1000, verb: :undo }, Row { at: 2000, verb: :redo }]
}

test "a note's lines are counted in a bad line's number, however lines end" (
  line_end: LineEnd,
  breaks: u8,
) {
  note = "\"{"and so on\n".repeat(breaks)}\""
  text =
    "{usual_header}2027-01-04 09:00:00,edit,Text,A,text,{note}\n2027-01-04 09:00:00,create,Wall"
  expect problem_with(text.replace("\n", line_end.text)) == "{Int(breaks) + 3}: it has no object"
}
