import test_tabs { BrowserTab, css, open_tab, wait }
import ../rules/logs
import ./visits { drop_rows, box_of, open_case, three_arrays, open_primer, press_and_settle }

with test_tabs

fn lines(tab: BrowserTab) -> List<Text> { tab.texts(css(".details h3, .facts, .story > *")) }

fn is_at(tab: BrowserTab, number: Int) -> Bool { lines(tab)[1].starts_with("{number} of ") }

test "a click on a command tells its story, which leads to what ended it" {
  tab = open_primer()
  tab.click(css("[data-number='11']"))
  expect lines(tab) == [
    "Created Stair 2",
    "11 of 17 · Mon 4 Jan, 09:04:55 · Stair Sketch · 1 min 20 s",
    "Deleted",
    "Deleted on Mon 4 Jan, 09:05:45",
  ]
  tab.click("Deleted on Mon 4 Jan, 09:05:45")
  expect lines(tab)[0] == "Deleted Stair 2"
  expect (tab.bounding_box(css(".cursor .outline")).x - box_of(tab, 13).x).abs() < 3.0
}

test "an action that was undone and redone survives" {
  tab = open_primer()
  tab.type("Command number", "5")
  tab.click("Took back: Set the height of Wall 1 to 270 cm")
  expect lines(tab)[2..5]
    == ["Surviving", "Undone on Mon 4 Jan, 09:01:40", "Redone on Mon 4 Jan, 09:01:50"]
}

test "a surviving deletion isn't described as if its object stood" {
  tab = open_primer()
  tab.type("Command number", "13")
  expect lines(tab)[0] == "Deleted Stair 2"
  expect lines(tab)[2..] == ["Surviving", "This deletion is still in force at the end of the log."]
}

test "only the creations and edits that survive are said to stand" {
  tab = open_primer()
  var standing = List<Int>()
  for number in 1..=17 {
    tab.type("Command number", "{number}")
    if lines(tab).has("It still stands at the end of the log.") { standing.push(number) }
  }

  expect standing == [1, 2, 4, 14, 17]
}

test "the command after a break isn't charged for it" {
  tab = open_primer()
  for _ in 0..3 { tab.click("Previous command") }
  expect lines(tab)[1] == "15 of 17 · Mon 4 Jan, 11:06:35 · Door · not charged, after 2 h idle"
}

test "a replay pauses, resumes, stops at the end and starts over" {
  tab = open_primer()
  tab.click("Replay")
  wait(1200ms)
  tab.click("Pause")
  wait(1s)
  expect is_at(tab, 3)
  tab.type("Speed", "Brisk")
  press_and_settle(tab, "Replay")
  expect is_at(tab, 17)
  tab.type("Speed", "Slow")
  tab.click("Replay")
  tab.click("Next command")
  expect is_at(tab, 2) and tab.is_visible("Replay")
}

test "the timeline keeps up with the selection" {
  tab = open_tab("/")
  press_and_settle(tab, "Commands")
  tab.type("Command number", "40")
  expect tab.count(css("[data-number='40']")) == 1
}

test "changing to a shorter log in the middle of a replay and a zoom starts afresh" {
  tab = open_tab("/")
  tab.type("Command number", "900")
  tab.click("Replay")
  tab.click("Commands")
  tab.type("Log", "Garden studio, a primer")
  wait(500ms)
  expect lines(tab).is_empty() and tab.is_visible("Replay") and tab.count(css(".command")) == 17
  tab.type("Log", "Courtyard library")
  expect tab.value("Command number") == tab.attribute("Command number", "max")
}

fn caption(tab: BrowserTab) -> Text { tab.texts(css(".plan .caption"))[0] }

test "stepping goes by commands, and the plan gains or loses each one's work at once" {
  tab = open_case(three_arrays)
  expect tab.attribute("Command number", "max") == "6" and tab.count(css(".command")) == 6
  expect caption(tab) == "13 objects standing, and 18 thrown away."
  for i, (standing, thrown_away) in [(1, 0), (9, 0), (1, 8), (11, 8), (1, 18), (13, 18)] {
    tab.click("Next command")
    expect is_at(tab, i + 1)
    expect caption(tab)
      == "{standing.with_noun("object", "objects")} standing, and {thrown_away} thrown away."
    expect tab.count(css(".figure:not(.gone)")) == standing
      and tab.count(css(".figure.gone")) == thrown_away
    expect tab.count(css(".figure.picked")) == [1, 8, 8, 10, 10, 12][i]
  }
}

test "a replay goes by commands" {
  tab = open_case(three_arrays)
  tab.click("Replay")
  wait(1700ms)
  tab.click("Pause")
  expect lines(tab)[..2]
    == ["10 actions with Array", "4 of 6 · Mon 1 Mar, 09:03:00 · Array · 1 min"]
}

test "an undo or a redo of several actions says how many, and leads to them" {
  tab = open_case("Array [Column 1 to Column 4], undo, redo, delete Column 4")
  tab.type("Command number", "3")
  expect lines(tab) == [
    "Undo of 4 actions",
    "3 of 5 · Mon 1 Mar, 09:02:00 · Undo · 1 min",
    "Took back: 4 actions with Array",
  ]
  tab.click("Next command")
  expect lines(tab)[0] == "Redo of 4 actions"
  tab.click("Restored: 4 actions with Array")
  expect is_at(tab, 2)
}

test "a command is at its last row's time, and the idle gap runs up to that" {
  tab = open_primer()
  drop_rows(tab, "log.csv", logs.retimed(logs.case("Array [Column 1, Column 2]"), [180, 360]))
  tab.click("Previous command")
  expect lines(tab)[1] == "2 of 2 · Mon 1 Mar, 09:06:00 · Array · not charged, after 6 min idle"
}
