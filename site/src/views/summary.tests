import test_tabs { css }
import ./visits { open_primer }

with test_tabs

test "the summary gives each fate its time and its count" {
  tab = open_primer()
  expect tab.texts(css(".summary h2")) == ["45% of 6 min 40 s of editing reached the final design."]
  expect tab.texts(css(".worst")) == ["Stair Sketch lost the most: 2 min 20 s."]
  expect tab.texts(css(".summary dt")) == ["Surviving", "Undone", "Overwritten", "Deleted"]
  expect tab.texts(css(".summary .time")) == ["3 min", "1 min 25 s", "20 s", "1 min 55 s"]
  expect tab.texts(css(".summary .count")) == [
    "6 actions in the final design",
    "3 actions taken back for good",
    "1 action replaced later",
    "2 actions lost with the object",
  ]
  expect (tab.attribute(css(".summary .tally-bar .fate-deleted"), "style") else "").contains(
    "28.75%"
  )
  expect tab.has_text(
    css(".uncharged"),
    "for 50 s of undoing and redoing, or for 2 h in 1 idle gap of",
  )
}

test "a lower idle limit turns the 80 seconds before the second stair into a break" {
  tab = open_primer()
  tab.type("Idle limit", "1 min")
  expect tab.texts(css(".summary .time")) == ["3 min", "1 min 25 s", "20 s", "35 s"]
  expect tab.has_text(css(".uncharged"), "for 2 h 1 min in 2 idle gaps")
}
