import test_tabs { css, open_tab }
import ../reading/log_files { usual_header }
import ../rules/log { Row }
import ../rules/logs { room, script }
import ./visits {
  box_of, column_of, drop_log, file_of, open_log, open_primer, press_and_settle, second_thoughts,
  three_arrays,
}

with test_tabs

test "three stairs are a struggle, and two doors aren't" {
  tab = open_primer()
  expect tab.texts(css(".struggles h2")) == ["1 struggle"]
  expect tab.texts(css(".struggles tbody :is(button, small)"))
    == ["Stair 1 to Stair 3", "Stair Sketch · Mon 4 Jan, 09:02:50", "kept try 3 of 3"]
  expect column_of(tab, "struggles", 3) == ["2 min 20 s"]
  expect tab.count(css(".dots .fate-undone + .fate-deleted + .fate-surviving")) == 1
}

test "a room that's drawn six times is listed as four struggles" {
  tab = open_log(file_of(room()))
  expect tab.texts(css(".struggles h2")) == ["4 struggles"]
  expect tab.texts(css(".struggles .row-link"))
    == ["Wall 1 to Wall 21", "Wall 2 to Wall 22", "Wall 3 to Wall 23", "Wall 4 to Wall 24"]
  expect tab.texts(css(".struggles .outcome")) == List.filled(4, "kept try 6 of 6")
  expect column_of(tab, "struggles", 3) == ["50 s", "50 s", "50 s", "50 s"]
}

test "a run that was passed over isn't joined to the one that took its place" {
  start = "Stair 1, delete Stair 1, Stair 2, undo, undo, Stair 2, delete Stair 1, delete Stair 2"
  rows = script("{start}, Stair 2, undo, Stair 3", seconds_apart: 10)
  tab = open_log(file_of(rows.map(row => Row { ..row, tool: "Stair" })))
  expect tab.texts(css(".struggles tbody :is(button, small)"))
    == ["Stair 2 to Stair 3", "Stair · Mon 1 Mar, 09:01:00", "kept try 3 of 3"]
  expect column_of(tab, "struggles", 3) == ["20 s"]
}

test "the costliest struggle comes first, and its cost follows the idle limit" {
  tab = open_log(second_thoughts)
  expect tab.texts(css(".struggles tbody :is(button, small)")) == [
    "Stair 1 to Stair 3", "Stair · Mon 1 Mar, 09:01:15", "kept none of 3",
    "Wall 1: place", "Move, Nudge · Mon 1 Mar, 09:00:20", "kept try 3 of 3",
  ]
  expect column_of(tab, "struggles", 3) == ["2 min 15 s", "50 s"]
  tab.type("Idle limit", "1 min")
  expect tab.texts(css(".struggles .row-link")) == ["Wall 1: place", "Stair 1 to Stair 3"]
  expect column_of(tab, "struggles", 3) == ["50 s", "15 s"]
}

test "a long struggle shows its last twelve tries" {
  tab = open_log(usual_header + "2027-03-01 09:00:00,edit,Move,A,x\n".repeat(14))
  expect tab.count(css(".dots .fate-overwritten")) == 11
  expect tab.count(css(".dots .fate-surviving:last-child")) == 1
  expect tab.texts(css(".struggles .outcome")) == ["kept try 14 of 14"]
}

test "a count of over a thousand tries has its commas" {
  moves = usual_header + "2027-03-01 09:00:00,edit,Move,A,x\n".repeat(1200)
  tab = open_log(moves)
  expect tab.texts(css(".struggles .outcome")) == ["kept try 1,200 of 1,200"]
  drop_log(tab, "lost.csv", moves + "2027-03-01 09:00:00,delete,Delete,A")
  expect tab.texts(css(".struggles .outcome")) == ["kept none of 1,200"]
}

test "a struggle is listed under each tool that it tried" {
  tab = open_log(second_thoughts)
  for tool in ["Move", "Nudge"] {
    tab.click(css(".tools button", text: tool))
    expect tab.texts(css(".struggles .row-link")) == ["Wall 1: place"]
  }
}

test "a struggle's bracket spans its attempts, and picks them out" {
  tab = open_primer()
  (bracket, last) = (tab.bounding_box(css(".bracket rect")), box_of(tab, 14))
  expect (bracket.x - box_of(tab, 7).x).abs() < 0.5
  expect (bracket.x + bracket.width - last.x - last.width).abs() < 0.5
  press_and_settle(tab, css(".bracket"))
  expect tab.texts(css(".command:not(.dimmed) .tool"))
    == ["Stair Sketch", "Stair Sketch", "Stair Sketch"]
  expect tab.count(css(".figure.picked")) == 3
}

test "picking a tool lists only its struggles" {
  tab = open_primer()
  tab.click(css(".tools button", text: "Railing"))
  expect tab.texts(css(".struggles h2")) == ["0 struggles with Railing"]
  expect tab.is_visible("Nothing here took that many tries.")
  tab.click(css(".tools button", text: "Stair Sketch"))
  tab.click(css(".struggles .row-link"))
  tab.click("Stop picking out Stair 1 to Stair 3")
  expect tab.texts(css(".struggles h2")) == ["1 struggle with Stair Sketch"]
}

test "a struggle in the week is zoomed to, and forgotten with its log" {
  tab = open_tab("/")
  press_and_settle(
    tab,
    css(".struggles .row-link", text: tab.texts(css(".struggles .row-link"))[0]),
  )
  expect tab.count(css(".command:not(.dimmed)")) == tab.count(css("tr:has([aria-current]) .dots i"))
  tab.type("Log", "Garden studio, a primer")
  expect tab.count(css(".command:not(.dimmed)")) == 17
}

test "a struggle over arrays says how many actions its largest try had" {
  tab = open_log(file_of(script(three_arrays)))
  expect tab.texts(css(".struggles tbody :is(button, small)")) == [
    "Column 1 to Column 19",
    "Array · Mon 1 Mar, 09:01:00",
    "kept try 3 of 3",
    "largest had 12 actions",
  ]
  expect column_of(tab, "struggles", 3) == ["2 min"]
}

test "the largest try needn't be the last" {
  tab = open_log(file_of(script("edit Desk, Move [edit Desk, edit Chair], edit Desk")))
  expect tab.texts(css(".struggles .largest")) == ["largest had 2 actions"]
}

test "a struggle's bracket spans its commands, and picks out all their objects" {
  tab = open_log(file_of(script(three_arrays)))
  (bracket, last) = (tab.bounding_box(css(".bracket rect")), box_of(tab, 6))
  expect (bracket.x - box_of(tab, 2).x).abs() < 0.5
  expect (bracket.x + bracket.width - last.x - last.width).abs() < 0.5
  press_and_settle(tab, css(".bracket"))
  expect tab.count(css(".command:not(.dimmed)")) == 3 and tab.count(css(".figure.picked")) == 30
  expect tab.value("Command number") == "6"
}
