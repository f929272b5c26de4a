import test_tabs { BrowserTab, css, open_tab, wait }
import ../rules/logs { script }
import ./visits { box_of, file_of, open_log, open_primer, three_arrays }

with test_tabs

fn numbers_with(tab: BrowserTab, fate: Str) -> List<Int> {
  List.filled_by(17, i => i + 1).filter(n => tab.count(css(".fate-{fate}[data-number='{n}']")) == 1)
}

test "each command has the color of its fate" {
  tab = open_primer()
  expect numbers_with(tab, "surviving") == [1, 2, 4, 13, 14, 17]
  expect numbers_with(tab, "undone") == [7, 8, 15]
  expect numbers_with(tab, "overwritten") == [3]
  expect numbers_with(tab, "deleted") == [11, 12]
  expect numbers_with(tab, "none") == [5, 6, 9, 10, 16]
}

test "abandoned actions hang below the trunk, and each is as wide as its time" {
  tab = open_primer()
  (wall, stair, railing, second_stair) =
    (box_of(tab, 2), box_of(tab, 7), box_of(tab, 8), box_of(tab, 11))
  expect wall.y + wall.height < stair.y < railing.y
  expect second_stair.y == wall.y and box_of(tab, 4).y == wall.y
  expect tab.count(css("#chart .stem")) == 3

  // These took 80 and 40 seconds, and each gives up a pixel to the gap after it.
  expect ((second_stair.width + 1.0) - 2.0 * (wall.width + 1.0)).abs() < 0.5
}

test "a week is drawn as columns, under the names of its days" {
  tab = open_tab("/")
  expect tab.texts(css("#chart .day text"))
    == ["Mon 4 Jan", "Tue 5 Jan", "Wed 6 Jan", "Thu 7 Jan", "Fri 8 Jan"]
  expect tab.count(css(".column")) > 100 and tab.count(css(".command")) == 0
}

test "on the first screen, the times at the edge and by Wednesday's line are left out" {
  tab = open_tab("/")
  tab.resize(1400, 900)
  wait(100ms)
  expect tab.texts(css("#chart .tick text")).filter(label => not label.is_empty()).join(" ")
    == "10:00 10:00 12:00 10:00 14:00 10:00 10:00"
}

fn expect_clear_labels(tab: BrowserTab) {
  chart = tab.bounding_box(css("#chart"))
  lines = tab.bounding_boxes(css(":is(.tick, .day) line"))
  for label in tab.bounding_boxes(css(":is(.tick, .day, .gap) text")) {
    if label.width == 0.0 { continue }
    expect chart.x <= label.x and label.x + label.width <= chart.x + chart.width
    expect not lines.any(line => {
      label.x <= line.x <= label.x + label.width and line.y < label.y + label.height
    })
  }
}

test "at any width and zoom, each label on the ruler is whole, with no line through it" {
  set_time_limit(120s)
  tab = open_tab("/")
  tab.set_reduced_motion(true)
  for level in ["All", "Day", "Hour", "Commands"] {
    tab.click(level)
    for width in [390, 560, 730, 900, 1060, 1230, 1400, 1700] {
      tab.resize(width, 900)
      wait(100ms)
      expect_clear_labels(tab)
    }
  }
}

test "with the gaps unfolded, each night's length is clear of midnight's line" {
  set_time_limit(120s)
  tab = open_tab("/")
  tab.click("Fold idle gaps")
  for width in [390, 900, 1400] {
    tab.resize(width, 900)
    wait(100ms)
    expect_clear_labels(tab)
    expect tab.texts(css(".gap text")).count(label => label.starts_with("Idle for")) == 4
  }
}

test "a command is one mark, with its rows' fates in proportion" {
  move = "Move [edit A, edit A, edit B, edit C, edit D, edit E, edit F, edit G]"
  tab = open_log(file_of(script("{move}, Delete [delete B, delete C]")))
  whole = box_of(tab, 2)
  bands =
    ["surviving", "overwritten", "deleted"].map(fate => tab.bounding_box(css(".band.fate-{fate}")))
  expect bands.map(band => (band.y - whole.y, band.height))
    == [(30.0, 50.0), (20.0, 10.0), (0.0, 20.0)]
  expect bands.all(band => band.x == whole.x and band.width == whole.width)
  expect tab.count(css(".command")) == 3 and tab.count(css(".band")) == 3
}

test "a banded mark is clipped, and its label changes color where its bands meet" {
  tab = open_log(file_of(script("Move [edit A, edit A, edit B, edit C], Array [D, E]")))
  expect tab.count(css(".banded")) == 1 and tab.count(css(".banded .band")) == 2
  expect (tab.attribute(css("[data-number='2'] .tool"), "style") else "").contains("#ink-1")
  expect tab.count(
    css(
      "#ink-1 > .fate-overwritten[offset='0'] + .fate-overwritten[offset='0.25']"
        + " + .fate-surviving[offset='0.25'] + .fate-surviving[offset='1']"
    )
  ) == 1
}

test "a mark says that it has several actions, and hangs one level down when it's undone" {
  tab = open_log(file_of(script("{three_arrays}, Wall 1, undo")))
  tab.resize(1400, 900)
  wait(100ms)
  expect tab.texts(css(".command text")).filter(label => not label.is_empty()) == [
    "Slab", "Array ×8", "Undo ×8", "Array ×10", "Undo ×10", "Array", "12 actions", "Wall", "Undo",
  ]
  expect tab.count(css(".pile")) == 5 and tab.count(css("[data-number='7'] .pile")) == 0
  expect box_of(tab, 2).y == box_of(tab, 7).y and box_of(tab, 4).y == box_of(tab, 7).y
}
