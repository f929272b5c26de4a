import test_tabs { css, open_tab }
import ../reading/log_files { usual_header }
import ../rules/logs { retimed, script }
import ./visits {
  column_of, downloaded_rows, drop_log, file_of, open_log, open_primer, second_thoughts,
  three_arrays,
}

with test_tabs

test "tools are ranked by time lost, and the Door isn't charged for the break" {
  tab = open_primer()
  expect column_of(tab, "tools", 1)
    == ["Stair Sketch", "Railing", "Properties", "Delete", "Door", "Floor Slab", "Wall"]
  expect column_of(tab, "tools", 2) == ["2 min 20 s", "1 min", "20 s", "0 s", "0 s", "0 s", "0 s"]
  expect column_of(tab, "tools", 4) == ["74%", "100%", "40%", "0%", "0%", "–", "0%"]
  expect column_of(tab, "tools", 5) == ["3", "2", "2", "1", "2", "1", "1"]
}

test "the bars share one scale, and stay with their tools through a sort" {
  tab = open_primer()
  tab.click("Share lost")
  expect column_of(tab, "tools", 1)[5..] == ["Stair Sketch", "Railing"]
  bars = tab.bounding_boxes(css(".tools .fate-undone"))
  expect (bars[0].width / bars[1].width - 60.0 / 25.0).abs() < 0.1
}

test "the longest bar fits in its cell" {
  tab = open_primer()
  bar = tab.bounding_boxes(css(".tools .tally-bar"))[0]
  cell = tab.bounding_boxes(css(".tools td:has(.tally-bar)"))[0]
  expect bar.x + bar.width <= cell.x + cell.width
}

test "picking a tool dims every other command, until it's picked again" {
  tab = open_primer()
  tab.click(css(".tools button", text: "Railing"))
  expect tab.count(css(".command.dimmed")) == 15
  expect tab.count(css(":is([data-number='8'], [data-number='12']):not(.dimmed)")) == 2
  tab.click(css(".tools button", text: "Railing"))
  expect tab.count(css(".dimmed")) == 0
}

test "over the week, the stairs show only on Thursday" {
  tab = open_tab("/")
  tab.click(css(".tools button", text: "Stair Sketch"))
  days = tab.bounding_boxes(css("#chart .day"))
  stairs = tab.bounding_box(css("#chart .lit"))

  // A column is six pixels wide, and the first may begin on Wednesday.
  expect days[3].x < stairs.x + 6.0 and stairs.x + stairs.width < days[4].x
  tab.click("Stop picking out Stair Sketch")
  expect tab.count(css("#chart .lit")) == 0
}

test "logs are ranked together, and one's undo doesn't reach into another" {
  start = usual_header + "2027-03-01 09:00:00,undo\n2027-03-01 09:00:10,edit,Move,A,x\n"
  tab = open_log(start + "2027-03-01 09:00:30,edit,Move,A,x")
  drop_log(tab, "second.csv", start + "2027-03-01 09:00:50,edit,Move,A,x")
  expect column_of(tab, "tools", 2) == ["10 s"] and column_of(tab, "tools", 4) == ["20%"]
  tab.click("All 2 logs")
  expect column_of(tab, "tools", 2) == ["20 s"] and column_of(tab, "tools", 4) == ["25%"]
}

test "the ranking goes on covering all logs when one is closed, and the summary only ever one" {
  tab = open_primer()
  for (name, second) in [("a.csv", 10), ("b.csv", 20), ("c.csv", 40)] {
    drop_log(tab, name, file_of(retimed(script("Wall 1, undo"), [second, second + 5])))
  }

  tab.click("All 3 logs")
  expect downloaded_rows(tab)[0] == "Wall,3,70,0,70,0,0"
  expect tab.texts(css(".worst")) == ["Wall lost the most: 40 s."]
  tab.click("Close log")
  expect tab.texts(css("[aria-label=Log] option")) == ["a.csv", "b.csv"] and tab.value("Log") == "0"
  expect tab.is_checked("All 2 logs") and downloaded_rows(tab)[0] == "Wall,2,30,0,30,0,0"
  expect tab.texts(css(".worst")) == ["Wall lost the most: 10 s."]
}

test "the idle limit starts at 5 minutes, and the ranking follows it for one log or for all" {
  tab = open_log(
    usual_header + """
      2027-03-01 08:00:00,create,Stair,A
      2027-03-01 08:01:30,create,Stair,B
      2027-03-01 08:01:35,undo
      """
  )
  drop_log(tab, "second.csv", second_thoughts)
  expect tab.value("Idle limit") == "5"
  expect column_of(tab, "tools", 2)[..2] == ["2 min 15 s", "50 s"]

  // A gap of just ten minutes isn't over that limit.
  tab.type("Idle limit", "10 min")
  expect column_of(tab, "tools", 2)[..2] == ["12 min 15 s", "50 s"]
  tab.click("All 2 logs")
  expect column_of(tab, "tools", 2)[..2] == ["13 min 45 s", "50 s"]
  expect downloaded_rows(tab)[0] == "Stair,5,825,0,225,0,600"

  tab.type("Idle limit", "1 min")
  expect column_of(tab, "tools", 1)[..2] == ["Move", "Stair"]
  expect column_of(tab, "tools", 2)[..2] == ["50 s", "15 s"]
  expect tab.texts(css(".worst")) == ["Move lost the most: 50 s."]
}

test "the ranking can be downloaded" {
  tab = open_primer()
  tab.click("Download the ranking")
  expect tab.downloads()[0].body.starts_with("\u{feff}")  // Reading it as lines drops this mark.
  expect tab.downloads()[0].text().lines()[..3].map(line => "{line}") == [
    "tool,uses,lost_seconds,surviving_seconds,undone_seconds,overwritten_seconds,deleted_seconds",
    "Stair Sketch,3,140,50,60,0,80",
    "Railing,2,60,0,25,0,35",
  ]
}

test "Uses counts commands, also when pooled or downloaded, and the summary counts actions" {
  tab = open_log(file_of(script(three_arrays)))
  expect [1, 2, 4, 5].map(column => column_of(tab, "tools", column)[0])
    == ["Array", "2 min", "67%", "3"]
  expect tab.texts(css(".summary .count"))[..2]
    == ["13 actions in the final design", "18 actions taken back for good"]

  rows = retimed(script("Array [Column 1 to Column 3], delete Column 1"), [10, 10, 10])
  drop_log(tab, "second.csv", file_of(rows))
  expect downloaded_rows(tab)[0] == "Array,1,3.334,6.666,0,0,3.334"
  tab.click("All 2 logs")
  expect column_of(tab, "tools", 5)[0] == "4"
  expect downloaded_rows(tab)[0] == "Array,4,123.334,66.666,120,0,3.334"
}

test "an array after an idle gap is charged nothing, until the limit is raised" {
  rows = retimed(script("Array [Column 1 to Column 12], undo"), List.filled(12, 600) + [660])
  tab = open_log(file_of(rows))
  expect tab.texts(css(".summary h2")) == ["No editing time was charged in this log."]
  expect tab.has_text(css(".uncharged"), "or for 10 min in 1 idle gap of over")
  tab.type("Idle limit", "30 min")
  expect tab.texts(css(".worst")) == ["Array lost the most: 10 min."]
}
