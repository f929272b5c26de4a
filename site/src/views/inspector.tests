import test_tabs { BrowserTab, css, open_tab, wait }
import ../rules/logs { retimed, script }
import ./visits { box_of, caption, file_of, open_log, open_primer, press_and_settle, three_arrays }

with test_tabs

fn lines(tab: BrowserTab) -> List<Text> { tab.texts(css(".details :is(h3, .facts, .story > *)")) }

fn is_at(tab: BrowserTab, number: Int) -> Bool { lines(tab)[1].starts_with("{number} of ") }

test "a click on a command tells its story, which leads to what ended it" {
  tab = open_primer()
  tab.click(css("[data-number='11']"))
  expect lines(tab) == [
    "Created Stair 2",
    "11 of 17 · Mon 4 Jan, 09:04:55 · Stair Sketch · 1 min 20 s",
    "Deleted",
    "Deleted on Mon 4 Jan, 09:05:45",
  ]
  tab.click("Deleted on Mon 4 Jan, 09:05:45")
  expect lines(tab)[0] == "Deleted Stair 2"
  expect (tab.bounding_box(css(".cursor .outline")).x - box_of(tab, 13).x).abs() < 3.0
}

test "an action that was undone and redone survives" {
  tab = open_primer()
  tab.type("Command number", "5")
  tab.click("Took back: Set the height of Wall 1 to 270 cm")
  expect lines(tab)[2..5]
    == ["Surviving", "Undone on Mon 4 Jan, 09:01:40", "Redone on Mon 4 Jan, 09:01:50"]
}

test "a surviving deletion isn't described as if its object stood" {
  tab = open_primer()
  tab.type("Command number", "13")
  expect lines(tab)[0] == "Deleted Stair 2"
  expect lines(tab)[2..] == ["Surviving", "This deletion is still in force at the end of the log."]
}

test "only the creations and edits that survive are said to stand" {
  tab = open_primer()
  var standing = List<Int>()
  for number in 1..=17 {
    tab.type("Command number", "{number}")
    if lines(tab).has("It still stands at the end of the log.") { standing.push(number) }
  }

  expect standing == [1, 2, 4, 14, 17]
}

test "the command after a break isn't charged for it" {
  tab = open_primer()
  for _ in 0..3 { tab.click("Previous command") }
  expect lines(tab)[1] == "15 of 17 · Mon 4 Jan, 11:06:35 · Door · not charged, after 2 h idle"
}

test "a replay pauses, resumes, stops at the end and starts over" {
  tab = open_primer()
  tab.click("Replay")
  wait(1200ms)
  tab.click("Pause")
  wait(1s)
  expect is_at(tab, 3)
  tab.type("Speed", "Brisk")
  press_and_settle(tab, "Replay")
  expect is_at(tab, 17)
  tab.type("Speed", "Slow")
  tab.click("Replay")
  tab.click("Next command")
  expect is_at(tab, 2) and tab.is_visible("Replay")
}

test "a replay starts slow for up to 100 commands, and brisk for more" {
  (count, speed) = each((100, "slow"), (101, "brisk"))
  tab = open_log(file_of(script(List.filled(count - 1, "edit Slab").join(", "))))
  expect tab.attribute("Command number", "max") == "{count}" and tab.value("Speed") == speed
}

test "the timeline keeps up with the selection" {
  tab = open_tab("/")
  press_and_settle(tab, "Commands")
  tab.type("Command number", "40")
  expect tab.count(css("[data-number='40']")) == 1
}

test "changing to a shorter log in the middle of a replay and a zoom starts afresh" {
  tab = open_tab("/")
  tab.type("Command number", "900")
  tab.click("Replay")
  tab.click("Commands")
  tab.type("Log", "Garden studio, a primer")
  wait(500ms)
  expect lines(tab).is_empty() and tab.is_visible("Replay") and tab.count(css(".command")) == 17
  tab.type("Log", "Courtyard library")
  expect tab.value("Command number") == tab.attribute("Command number", "max")
}

test "stepping goes by commands, and the plan gains or loses each one's work at once" {
  tab = open_log(file_of(script(three_arrays)))
  expect tab.attribute("Command number", "max") == "6" and tab.count(css(".command")) == 6
  expect caption(tab) == "13 objects standing, and 18 thrown away."
  for i, (standing, thrown_away) in [(1, 0), (9, 0), (1, 8), (11, 8), (1, 18), (13, 18)] {
    tab.click("Next command")
    expect is_at(tab, i + 1)
    expect caption(tab)
      == "{standing.with_noun("object", "objects")} standing, and {thrown_away} thrown away."
    expect tab.count(css(".figure:not(.gone)")) == standing
      and tab.count(css(".figure.gone")) == thrown_away
    expect tab.count(css(".figure.picked")) == [1, 8, 8, 10, 10, 12][i]
  }
}

test "a replay goes by commands" {
  tab = open_log(file_of(script(three_arrays)))
  tab.click("Replay")
  wait(1700ms)
  tab.click("Pause")
  expect lines(tab)[..2]
    == ["10 actions with Array", "4 of 6 · Mon 1 Mar, 09:03:00 · Array · 1 min"]
}

test "an undo or a redo of several actions says how many, and leads to them" {
  tab = open_log(file_of(script("Array [Column 1 to Column 4], undo, redo, delete Column 4")))
  tab.type("Command number", "3")
  expect lines(tab) == [
    "Undo of 4 actions",
    "3 of 5 · Mon 1 Mar, 09:02:00 · Undo · 1 min",
    "Took back: 4 actions with Array",
  ]
  tab.click("Next command")
  expect lines(tab)[0] == "Redo of 4 actions"
  tab.click("Restored: 4 actions with Array")
  expect is_at(tab, 2)
}

test "a command is at its last row's time, and the idle gap runs up to that" {
  tab = open_log(file_of(retimed(script("Array [Column 1, Column 2]"), [180, 360])))
  tab.click("Previous command")
  expect lines(tab)[1] == "2 of 2 · Mon 1 Mar, 09:06:00 · Array · not charged, after 6 min idle"
}

fn picked_row(tab: BrowserTab) -> List<Text> {
  tab.texts(css(".picked-row :is(h4, .facts, .story > *)"))
}

const partly_deleted = "Array [Column 1 to Column 4], undo, redo, delete Column 4"

test "a command gives its rows' fates, and a row leads to what ended it" {
  tab = open_log(file_of(script(partly_deleted)))
  tab.click(css("[data-number='2']"))
  expect lines(tab) == [
    "4 actions with Array",
    "2 of 5 · Mon 1 Mar, 09:01:00 · Array · 1 min",
    "3 surviving",
    "1 deleted",
  ]
  expect tab.texts(css(".rows .action")) == List.filled_by(4, i => "Created Column {i + 1}")
  expect tab.texts(css(".rows .fate")) == ["Surviving", "Surviving", "Surviving", "Deleted"]
  tab.click(css(".rows .action", text: "Created Column 4"))
  expect picked_row(tab) == [
    "Created Column 4", "Row 4 of 4", "Deleted", "Undone on Mon 1 Mar, 09:02:00",
    "Redone on Mon 1 Mar, 09:03:00", "Deleted on Mon 1 Mar, 09:04:00",
  ]
  tab.click("Deleted on Mon 1 Mar, 09:04:00")
  expect lines(tab)[0] == "Deleted Column 4" and tab.count(css(".rows")) == 0
}

test "an outline in the plan picks its row, and stepping on forgets that" {
  tab = open_log(file_of(script(partly_deleted)))
  tab.resize(1400, 1200)
  drawing = tab.bounding_box(css(".sheet svg"))
  tab.click(css(".figure[data-tip='Column 2']"))
  expect tab.bounding_box(css(".sheet svg")) == drawing
  expect is_at(tab, 2) and picked_row(tab)[..3] == ["Created Column 2", "Row 2 of 4", "Surviving"]
  expect tab.texts(css(".rows [aria-selected=true] .action")) == ["Created Column 2"]
  expect tab.count(css(".figure.picked")) == 1 and tab.count(css(".thread")) == 0
  for button in ["Next command", "Previous command"] { tab.click(button) }
  expect picked_row(tab) == ["Pick a row to follow it to its fate."]
  expect tab.count(css(".figure.picked")) == 4 and tab.count(css(".thread")) == 1
}

test "the keyboard reaches the last of a thousand rows, and follows it to a row of another batch" {
  rows = script("Array [Column 1 to Column 1000], Delete [delete Column 7, delete Column 1000]")
  tab = open_log(file_of(rows))
  tab.type("Command number", "2")
  tab.focus("Back to the final design")
  for key in ["tab", "end", "enter"] { tab.press(key) }
  expect picked_row(tab)[..3] == ["Created Column 1000", "Row 1,000 of 1,000", "Deleted"]
  expect tab.count(css(".rows .action")) < 100
  for key in ["up", "enter"] { tab.press(key) }
  expect picked_row(tab)[0] == "Created Column 999"
  for key in ["down", "enter", "tab", "enter"] { tab.press(key) }
  expect is_at(tab, 3) and picked_row(tab)[..2] == ["Deleted Column 1000", "Row 2 of 2"]
}

test "typing a name among the rows goes to it, and sets off no shortcut" {
  tab = open_log(file_of(script("Paste [Wall 1, Pillar 1, Oven 1], Wall 2")))
  tab.type("Command number", "2")
  tab.focus("Rows")
  for key in ["p", "i", "l"] { tab.press(key) }
  wait(2s)
  tab.press("enter")
  expect is_at(tab, 2) and picked_row(tab)[0] == "Created Pillar 1"
  expect tab.is_disabled("Zoom out")
}

test "a fate's count goes to each of its rows in turn" {
  rows = script("Array [Column 1 to Column 300], Delete [delete Column 250, delete Column 7]")
  tab = open_log(file_of(rows))
  tab.type("Command number", "2")
  for column in [7, 250, 7] {
    tab.click("2 deleted")
    expect picked_row(tab)[0] == "Created Column {column}"
    expect tab.texts(css(".rows [aria-selected=true] .action")) == ["Created Column {column}"]
  }
}

test "a row that its own command overwrote leads to the row that did" {
  tab = open_log(file_of(script("Move [edit Desk, edit Desk, edit Desk]")))
  tab.click("Previous command")
  expect lines(tab)[2..] == ["1 surviving", "2 overwritten"]
  tab.click("2 overwritten")
  tab.click("Overwritten on Mon 1 Mar, 09:01:00")
  expect picked_row(tab)[1..3] == ["Row 2 of 3", "Overwritten"] and tab.count(css(".thread")) == 0
}

// The array has two rows, so each later command's number differs from its row's.
const moved_column = """
  time,action,tool,object,batch
  2027-01-04 09:00:00,create,Floor,Slab
  2027-01-04 09:00:10,create,Array,Column 1,a
  2027-01-04 09:00:10,create,Array,Column 2,a
  2027-01-04 09:02:10,edit,Move,Column 2
  2027-01-04 09:02:20,delete,Delete,Column 2
  """

test "a command after a batch has its own number and story, and an edit may name only its tool" {
  tab = open_log(moved_column)
  tab.type("Command number", "3")
  expect lines(tab) == [
    "Edited Column 2 (Move)",
    "3 of 4 · Mon 4 Jan, 09:02:10 · Move · 2 min",
    "Deleted",
    "Deleted on Mon 4 Jan, 09:02:20",
  ]
}

test "a new idle limit leaves the tool, the command and the row that were picked" {
  tab = open_log(moved_column)
  tab.type("Command number", "2")
  tab.click("1 deleted")
  tab.click(css(".tools button", text: "Array"))
  expect tab.texts(css(".summary h2"))[0].starts_with("11% of 2 min 20 s of")
  tab.type("Idle limit", "1 min")
  expect tab.texts(css(".summary h2"))[0].starts_with("75% of 20 s of")
  expect tab.texts(css(".tools [aria-current]")) == ["Array"]
  expect tab.is_visible("Stop picking out Array")
  expect is_at(tab, 2) and picked_row(tab)[1] == "Row 2 of 2"
}
