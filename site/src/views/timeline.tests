import test_tabs { BrowserTab, css, open_tab, wait }
import ../reading/log_files { usual_header }
import ./visits { box_of, open_log, open_primer, press_and_settle }

with test_tabs

const surface = css("#chart")

fn days(tab: BrowserTab) -> List<Text> { tab.texts(css("#chart .day text")) }

test "the buttons zoom from a week to single commands, and back" {
  tab = open_tab("/")
  expect tab.is_disabled("Zoom out")
  press_and_settle(tab, "Day")
  expect days(tab) == ["Wed 6 Jan"]
  press_and_settle(tab, "Commands")
  expect 2 <= tab.count(css(".command")) <= 40 and tab.count(css(".column")) == 0
  press_and_settle(tab, "All")
  expect days(tab).size == 5 and tab.is_disabled("Zoom out")
}

test "two quick presses zoom twice as far" {
  tab = open_primer()
  before = box_of(tab, 10).width + 1.0
  tab.click("Zoom in")
  press_and_settle(tab, "Zoom in")
  press_and_settle(tab, "Zoom out")
  expect (box_of(tab, 10).width + 1.0 - before * 2.0).abs() < 0.5
}

test "a double click picks a command, and makes it four times as wide" {
  tab = open_primer()
  before = box_of(tab, 10).width + 1.0
  tab.double_click(css("[data-number='10']"))
  wait(500ms)
  expect tab.value("Command number") == "10"
  expect (box_of(tab, 10).width + 1.0).is_near(before * 4.0, 0.5)
}

test "the wheel zooms, and a drag moves the commands with it" {
  tab = open_primer()
  tab.scroll_by(surface, 0.0, -300.0)
  zoomed = box_of(tab, 10)
  expect tab.is_enabled("Zoom out")

  tab.point_at(surface, 300.0, 300.0)
  tab.pointer_down()
  tab.point_at(surface, 340.0, 300.0)
  tab.pointer_up()
  tab.point_at(surface, 400.0, 300.0)
  expect (box_of(tab, 10).x - zoomed.x - 40.0).abs() < 0.5
}

test "a touch that's canceled leaves no finger behind to pinch against" {
  tab = open_primer()
  tab.finger_down(surface, 100.0, 300.0)
  tab.cancel_touch()
  tab.finger_down(surface, 200.0, 300.0, finger: 2)
  tab.finger_move(surface, 400.0, 300.0, finger: 2)
  tab.finger_up(finger: 2)
  expect tab.is_disabled("Zoom out")
}

test "unfolding gives the idle gap its true length, and changes no total" {
  tab = open_primer()
  tab.click("Fold idle gaps")
  expect tab.texts(css(".gap text")) == ["Idle for 2 h"]
  expect tab.bounding_box(css(".gap rect")).width > 0.9 * tab.bounding_box(surface).width
  expect tab.count(css(".command")) == 17 and tab.texts(css(".summary h2 strong")) == ["45%"]
}

// Picks the struggle or the tool of this name at four widths, and presses its × with the mouse.
fn expect_clear_of_the_controls(tab: BrowserTab, name: Str) {
  for width in [390, 768, 1024, 1440] {
    tab.resize(width, 800)
    press_and_settle(tab, name)
    picked = tab.bounding_box("Stop picking out {name}")
    others = tab.bounding_boxes(css(".timeline > header :is(h2, label, .zoom)"))
    expect others.size == 3 and not others.any(other => other.overlaps(picked))

    tab.point_at(css(".spotlit button"), picked.width - 16.0, picked.height / 2.0)
    tab.pointer_down()
    tab.pointer_up()
    expect tab.count(css(".spotlit")) == 0 and tab.is_checked("Fold idle gaps")
  }
}

test "a picked struggle's name covers no control, and its × puts it away" {
  set_time_limit(120s)
  expect_clear_of_the_controls(open_tab("/"), "Curtain wall 22 to Curtain wall 27")
}

test "a long name of a struggle or a tool covers no control either" {
  set_time_limit(120s)
  (wall, tool) = ("Basic Wall: Exterior Brick 350mm", "Wall".repeat(20))
  tries = List.filled_by(3, i => {
    "2027-03-01 09:0{i}:00,create,{tool},{wall} [{41231 + i}]\n2027-03-01 09:0{i}:10,undo\n"
  })

  tab = open_log(usual_header + tries.join(""))
  expect_clear_of_the_controls(tab, each("{wall} [41231] to {wall} [41233]", tool))
}
