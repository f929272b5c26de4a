import test_tabs { BrowserTab, css }
import ../reading/log_files { usual_header }
import ./visits { open_log, open_primer, uncharged_time }

with test_tabs

test "the summary gives each fate its time and its count" {
  tab = open_primer()
  expect tab.texts(css(".summary h2")) == ["45% of 6 min 40 s of editing reached the final design."]
  expect tab.texts(css(".worst")) == ["Stair Sketch lost the most: 2 min 20 s."]
  expect tab.texts(css(".summary dt")) == ["Surviving", "Undone", "Overwritten", "Deleted"]
  expect tab.texts(css(".summary .time")) == ["3 min", "1 min 25 s", "20 s", "1 min 55 s"]
  expect tab.texts(css(".summary .count")) == [
    "6 actions in the final design",
    "3 actions taken back for good",
    "1 action replaced later",
    "2 actions lost with the object",
  ]
  expect (tab.attribute(css(".summary .tally-bar .fate-deleted"), "style") else "").contains(
    "28.75%"
  )
  expect tab.has_text(
    css(".uncharged"),
    "for 50 s of undoing and redoing, or for 2 h in 1 idle gap of",
  )
}

test "a lower idle limit turns the 80 seconds before the second stair into a break" {
  tab = open_primer()
  tab.type("Idle limit", "1 min")
  expect tab.texts(css(".summary .time")) == ["3 min", "1 min 25 s", "20 s", "35 s"]
  expect tab.has_text(css(".uncharged"), "for 2 h 1 min in 2 idle gaps")
}

// A log with a creation at each time.
fn walls_at(times: [Str]) -> Text {
  usual_header
    + List.filled_by(times.size, i => "2027-03-01 {times[i]},create,Wall,Wall {i}\n").join("")
}

test "a row with no zone makes up no idle time" {
  (first, second) = each(("+01:00", ""), ("-05:00", ""), ("", "+01:00"))
  tab = open_log(walls_at(["09:00:00{first}", "09:00:10{second}"]))
  expect tab.texts(css(".summary h2")) == ["100% of 10 s of editing reached the final design."]
  expect tab.has_text(css(".uncharged"), "There are no idle gaps")
  tab.click("Previous command")
  expect tab.texts(css(".facts")) == ["2 of 2 · Mon 1 Mar, 09:00:10 · Wall · 10 s"]
}

test "a row with no zone takes the nearest above it, and is shown in the first row's" {
  tab = open_log(walls_at(["09:00:00+01:00", "10:00:10+02:00", "10:00:20"]))
  expect tab.texts(css(".summary h2")) == ["100% of 20 s of editing reached the final design."]
  expect tab.has_text(css(".uncharged"), "There are no idle gaps")
  tab.click("Previous command")
  expect tab.texts(css(".facts")) == ["3 of 3 · Mon 1 Mar, 09:00:20 · Wall · 10 s"]
}

test "at each idle limit, the summary counts the idle gaps or says that there are none" {
  tab = open_log(walls_at(["09:00:00", "09:02:00", "09:12:00"]))
  tab.click("Previous command")
  for (limit, sentence) in [
    ("30 min", "There are no idle gaps of over"),
    ("5 min", "No tool is charged for 10 min in 1 idle gap of over"),
    ("10 min", "There are no idle gaps of over"),
    ("1 min", "No tool is charged for 12 min in 2 idle gaps of over"),
    ("2 min", "No tool is charged for 10 min in 1 idle gap of over"),
  ] {
    tab.type("Idle limit", limit)
    expect uncharged_time(tab) == sentence
  }
}

test "the summary speaks of undoing and redoing only if some time went on it" {
  tab = open_log(usual_header + "2027-03-01 09:00:00,create,Wall,A\n2027-03-01 09:10:00,undo")
  expect uncharged_time(tab) == "No tool is charged for 10 min in 1 idle gap of over"
  tab.type("Idle limit", "30 min")
  expect uncharged_time(tab)
    == "No tool is charged for 10 min of undoing and redoing. There are no idle gaps of over"
}
