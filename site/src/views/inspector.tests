import test_tabs { BrowserTab, css, open_tab, wait }
import ./visits { box_of, open_primer, press_and_settle }

with test_tabs

fn lines(tab: BrowserTab) -> List<Text> { tab.texts(css(".details h3, .facts, .story > *")) }

fn is_at(tab: BrowserTab, number: Int) -> Bool { lines(tab)[1].starts_with("{number} of ") }

test "a click on a command tells its story, which leads to what ended it" {
  tab = open_primer()
  tab.click(css("[data-number='11']"))
  expect lines(tab) == [
    "Created Stair 2",
    "11 of 17 · Mon 4 Jan, 09:04:55 · Stair Sketch · 1 min 20 s",
    "Deleted",
    "Deleted on Mon 4 Jan, 09:05:45",
  ]
  tab.click("Deleted on Mon 4 Jan, 09:05:45")
  expect lines(tab)[0] == "Deleted Stair 2"
  expect (tab.bounding_box(css(".cursor .outline")).x - box_of(tab, 13).x).abs() < 3.0
}

test "an action that was undone and redone survives" {
  tab = open_primer()
  tab.type("Command number", "5")
  tab.click("Took back: Set the height of Wall 1 to 270 cm")
  expect lines(tab)[2..5]
    == ["Surviving", "Undone on Mon 4 Jan, 09:01:40", "Redone on Mon 4 Jan, 09:01:50"]
}

test "a surviving deletion isn't described as if its object stood" {
  tab = open_primer()
  tab.type("Command number", "13")
  expect lines(tab)[0] == "Deleted Stair 2"
  expect lines(tab)[2..] == ["Surviving", "This deletion is still in force at the end of the log."]
}

test "only the creations and edits that survive are said to stand" {
  tab = open_primer()
  var standing = List<Int>()
  for number in 1..=17 {
    tab.type("Command number", "{number}")
    if lines(tab).has("It still stands at the end of the log.") { standing.push(number) }
  }

  expect standing == [1, 2, 4, 14, 17]
}

test "the command after a break isn't charged for it" {
  tab = open_primer()
  for _ in 0..3 { tab.click("Previous command") }
  expect lines(tab)[1] == "15 of 17 · Mon 4 Jan, 11:06:35 · Door · not charged, after 2 h idle"
}

test "a replay pauses, resumes, stops at the end and starts over" {
  tab = open_primer()
  tab.click("Replay")
  wait(1200ms)
  tab.click("Pause")
  wait(1s)
  expect is_at(tab, 3)
  tab.type("Speed", "Brisk")
  press_and_settle(tab, "Replay")
  expect is_at(tab, 17)
  tab.type("Speed", "Slow")
  tab.click("Replay")
  tab.click("Next command")
  expect is_at(tab, 2) and tab.is_visible("Replay")
}

test "the timeline keeps up with the selection" {
  tab = open_tab("/")
  press_and_settle(tab, "Commands")
  tab.type("Command number", "40")
  expect tab.count(css("[data-number='40']")) == 1
}

test "changing to a shorter log in the middle of a replay and a zoom starts afresh" {
  tab = open_tab("/")
  tab.type("Command number", "900")
  tab.click("Replay")
  tab.click("Commands")
  tab.type("Log", "Garden studio, a primer")
  wait(500ms)
  expect lines(tab).is_empty() and tab.is_visible("Replay") and tab.count(css(".command")) == 17
  tab.type("Log", "Courtyard library")
  expect tab.value("Command number") == tab.attribute("Command number", "max")
}
