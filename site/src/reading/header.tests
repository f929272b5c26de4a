import ../rules/log { Row }
import ./log_files { problem_with }
import ./recording { read }

test "columns are found by name, between semicolons too" {
  recording =
    read("log", "Object;user;Tool;ACTION;Time\r\nA;kim;Erase;delete;1970-01-01 00:00:00\r\n")
  expect recording.log.rows == [Row { at: 0, verb: :delete, tool: "Erase", object: "A" }]
}

test "a header that lacks a column, or has one twice, is refused for the first such column" {
  expect problem_with("time,action,object") == "1: the header has no “tool” column"
  expect problem_with("time,action,tool,object,time") == "1: the header has “time” twice"
  expect problem_with("time,action,action,object") == "1: the header has “action” twice"
  expect problem_with("time,action,object,object") == "1: the header has no “tool” column"
}

test "a header with a great many columns doesn't slow every row" {
  records = "1970-01-01 00:00:01,edit,Move,A\n".repeat(50_000)
  expect read("log", "time,action,tool,object{",".repeat(500_000)}\n{records}").log.rows.size
    == 50_000
}
