// Logs with durations, from the file to the page's figures.
import test_tabs { BrowserTab, css }
import ./visits { box_of, column_of, downloaded_rows, drop_log, open_log, uncharged_time }

with test_tabs

// The log begins by creating Slab at 09:00:00. The rows have times without dates.
fn log_of(rows: Str, slab: Str = "") -> Text {
  "time,action,tool,object,batch,duration\n"
    + "09:00:00,create,Floor,Slab,,{slab}\n{rows}".lines().map(row => "2027-03-01 {row}\n").join("")
}

fn without_durations(text: Str) -> Text {
  text.lines().map(line => line.cut_last(',').0).join("\n")
}

fn ranking(tab: BrowserTab) -> List<Text> {
  (tools, lost) = (column_of(tab, "tools", 1), column_of(tab, "tools", 2))
  List.filled_by(tools.size, i => "{tools[i]} {lost[i]}")
}

fn facts_of(tab: BrowserTab, number: Int) -> Text {
  tab.type("Command number", "{number}")
  tab.texts(css(".details .facts")).join("")
}

const long_study = """
  09:04:00,create,Wall,Wall 1,,10
  09:04:05,undo,,,,
  09:05:05,create,Door,Door 1,,
  09:05:10,undo,,,,
  09:05:40,create,Roof,Roof,,30
  """

test "a wall isn't blamed for the time spent studying the plan" {
  tab = open_log(log_of(long_study))
  expect ranking(tab) == ["Door 1 min", "Wall 10 s", "Floor 0 s", "Roof 0 s"]
  expect tab.texts(css(".summary h2")) == ["30% of 1 min 40 s of editing reached the final design."]
  expect uncharged_time(tab)
    == "No tool is charged for 10 s of undoing and redoing, or for 3 min 50 s between commands. There are no idle gaps of over"
  expect facts_of(tab, 2) == "2 of 6 · Mon 1 Mar, 09:04:00 · Wall · 10 s"
}

test "that wall's mark begins at 09:03:50, after an empty stretch" {
  tab = open_log(log_of(long_study))
  tick = tab.bounding_box(css(".tick", text: "09:03")).x
  second = (tab.bounding_box(css(".tick", text: "09:04")).x - tick) / 60.0
  (slab, wall) = (box_of(tab, 1), box_of(tab, 2))
  expect (wall.x - tick - 50.0 * second).abs() < 1.0
  expect (wall.width + 1.0 - 10.0 * second).abs() < 0.5
  expect (wall.x - (slab.x + slab.width + 1.0) - 230.0 * second).abs() < 1.0
  expect tab.count(css("#chart .gap")) == 0
}

test "without the column, that wall leads the ranking" {
  tab = open_log(without_durations(log_of(long_study)))
  expect ranking(tab) == ["Wall 4 min", "Door 1 min", "Floor 0 s", "Roof 0 s"]
  expect uncharged_time(tab)
    == "No tool is charged for 10 s of undoing and redoing. There are no idle gaps of over"
}

test "the first command isn't timed, and no other takes more than its gap" {
  (duration, seconds, sentence) = each(
    ("12.5", "10", ""),
    ("0", "0", "No tool is charged for 10 s between commands. "),
    ("2.0019", "2.001", "No tool is charged for 8 s between commands. "),
    ("99999999999999999999999", "10", ""),
  )
  tab = open_log(log_of("09:00:10,create,Wall,Wall 1,,{duration}", slab: "45"))
  expect downloaded_rows(tab) == ["Floor,1,0,0,0,0,0", "Wall,1,0,{seconds},0,0,0"]
  expect uncharged_time(tab) == "{sentence}There are no idle gaps of over"
  expect facts_of(tab, 1).ends_with("not timed, since it's the first")
}

test "a batch's rows share its last row's duration" {
  (second, third, scores, sentence) = each(
    ("", "10", "Array,1,3.334,6.666,0,0,3.334", "No tool is charged for 50 s between commands. "),
    ("10", "", "Array,1,20,40,0,0,20", ""),
  )
  tab = open_log(log_of("""
    09:01:00,create,Array,Column 1,a,50
    09:01:00,create,Array,Column 2,a,{second}
    09:01:00,create,Array,Column 3,a,{third}
    09:01:05,delete,Delete,Column 1,,
    """))
  expect downloaded_rows(tab)[0] == scores
  expect uncharged_time(tab) == "{sentence}There are no idle gaps of over"
}

test "a struggle costs its lost tries' durations, and can be pooled with a log that has none" {
  text =
    log_of("09:01:00,edit,Move,Desk,,5\n09:02:00,edit,Move,Desk,,7\n09:03:00,edit,Move,Desk,,9")
  tab = open_log(text)
  expect tab.texts(css(".struggles .outcome")) == ["kept try 3 of 3"]
  expect column_of(tab, "struggles", 3) == ["12 s"]
  expect uncharged_time(tab)
    == "No tool is charged for 2 min 39 s between commands. There are no idle gaps of over"

  drop_log(tab, "plain.csv", without_durations(text))
  tab.click("All 2 logs")
  expect ranking(tab)[0] == "Move 2 min 12 s" and column_of(tab, "tools", 5)[0] == "6"
}

test "an undo takes its duration too" {
  tab = open_log(log_of("09:00:20,create,Wall,Wall 1,,\n09:01:20,undo,,,,1"))
  expect ranking(tab)[0] == "Wall 20 s"
  expect uncharged_time(tab)
    == "No tool is charged for 1 s of undoing and redoing, or for 59 s between commands. There are no idle gaps of over"
}

test "a log with a bad duration isn't opened" {
  tab = open_log(log_of("09:01:00,create,Wall,Wall 1,,1:30"))
  expect tab.is_visible(
    "log.csv wasn't opened. At line 3, “1:30” isn't a duration in seconds, such as 12.5."
  )
  expect tab.is_visible("Made-up sample")
}

// The wall comes after a break, the door is held through one, and the roof takes no time after one.
const breaks = """
  09:20:10,create,Wall,Wall 1,,10
  09:21:10,undo,,,,2
  09:31:10,create,Door,Door 1,,480
  09:41:10,create,Roof,Roof,,0
  """

test "a duration is charged after an idle gap, unless it's over the limit itself" {
  tab = open_log(log_of(breaks))
  expect uncharged_time(tab)
    == "No tool is charged for 2 s of undoing and redoing, for 58 s between commands, or for 40 min in 3 idle gaps of over"
  expect tab.texts(css("#chart .gap text"))
    == ["Idle for 20 min", "Idle for 10 min", "Idle for 10 min"]
  expect facts_of(tab, 2).ends_with("Wall · 10 s, after 20 min idle")
  expect facts_of(tab, 4).ends_with("Door · not charged, after 10 min idle")
  expect facts_of(tab, 5).ends_with("Roof · 0 s, after 10 min idle")

  tab.type("Idle limit", "10 min")
  expect uncharged_time(tab)
    == "No tool is charged for 2 s of undoing and redoing, for 12 min 58 s between commands, or for 20 min in 1 idle gap of over"
  expect facts_of(tab, 4).ends_with("Door · 8 min")
}
