import test_tabs { css, open_tab, wait }
import ../reading/log_files { usual_header }
import ./visits { column_of, drop_log, open_log, open_primer }

with test_tabs

const shed = usual_header + """
  2027-03-01T23:59:50-05:00,create,Wall,North wall
  2027-03-02T00:00:00-05:00,create,Wall,South wall
  2027-03-02T00:00:30-05:00,create,Roof,Roof
  2027-03-02T00:00:35-05:00,undo
  """

test "a log of one's own replaces the samples, and is shown on its own clock" {
  tab = open_tab("/")
  tab.type("Command number", "900")
  drop_log(tab, "shed.csv", shed)
  expect tab.texts(css("[aria-label=Log] option")) == ["shed.csv"]
  expect tab.texts(css(".summary h2")) == ["25% of 40 s of editing reached the final design."]
  expect tab.texts(css("#chart .day text")) == ["Mon 1 Mar", "Tue 2 Mar"]
  expect tab.texts(css(".names button:not(.gone)")) == ["South wall", "North wall"]
  expect tab.texts(css(".names .gone")) == ["Roof"]
  expect not tab.is_visible("Made-up sample")
  tab.click("Close log")
  expect tab.is_visible("Made-up sample")
}

test "a command's time is on the first row's clock, whichever zone its own row gives or takes" {
  tab = open_log(shed + "\n2027-03-02 05:01:00,redo\n2027-03-02 10:02:00Z,undo")
  tab.type("Command number", "1")
  expect tab.texts(css(".plan h2")) == ["Mon 1 Mar, 23:59:50"]
  tab.type("Command number", "5")
  expect tab.texts(css(".plan h2")) == ["Tue 2 Mar, 05:01:00"]
  tab.type("Command number", "6")
  expect tab.texts(css(".plan h2")) == ["Tue 2 Mar, 05:02:00"]
}

test "closing a log closes the one that's showing, and forgets the command that was picked" {
  tab = open_primer()
  drop_log(tab, "tiny.csv", usual_header + "2027-03-01 09:00:00,undo")
  drop_log(tab, "shed.csv", shed)
  tab.type("Command number", "3")
  expect not tab.is_visible("The final design")
  tab.click("Close log")
  expect tab.texts(css("[aria-label=Log] option")) == ["tiny.csv"]
  expect tab.is_visible("The final design") and tab.count(css(".command")) == 1
}

test "a bad log is refused by its line, and leaves the page as it was" {
  tab = open_primer()
  drop_log(tab, "bad.csv", shed + "\nsoon,undo")
  expect tab.has_text(css(".toast"), "bad.csv wasn't opened. At line 6, “soon” isn't a time")
  expect tab.texts(css(".summary h2 strong")) == ["45%"]
}

test "a log with a stray quote is refused, in words that say where it is" {
  row = "2027-01-04 09:00:00,create,Pipe,"
  (text, why) = each(
    (
      "time,action,\"tool\nby hand\",object\n{row}Pipe 1",
      "At line 1, a quote runs on past “tool” into the next line.",
    ),
    (
      "time,action,tool,object\n{row}Pipe 6\"",
      "At line 2, it isn't valid CSV (an unquoted cell contains a quote).",
    ),
  )
  tab = open_log(text)
  expect tab.is_visible("log.csv wasn't opened. {why}") and tab.is_visible("Made-up sample")
}

test "a log that's dropped on the help is opened, and the help gets out of its way" {
  tab = open_primer()
  tab.click("How it works")
  tab.add_file("shed.csv", "text/csv", shed.bytes)
  tab.drop_files(css("dialog"), ["shed.csv"])
  wait(100ms)
  expect tab.texts(css("[aria-label=Log] option")) == ["shed.csv"]
  expect tab.count(css("dialog")) == 0
}

test "all that the page shows takes a drop, out to the window's edges" {
  tab = open_primer()
  tab.resize(1900, 1600)
  drop_log(tab, "bad.csv", usual_header + "soon,undo")
  tab.click("How it works")
  expect tab.count(css("dialog, .toast")) == 2
  expect tab.texts(css("body *:not(.drop-zone, .drop-zone *, :has(.drop-zone))")).is_empty()
  expect tab.bounding_box(css(".drop-zone")) == tab.bounding_box(css("html"))
}

test "a file that isn't text is refused" {
  tab = open_primer()
  tab.add_file("model.rvt", "application/octet-stream", [0xd0, 0xcf, 0xff])
  tab.drop_files(css("main"), ["model.rvt"])
  expect tab.has_text(css(".toast"), "It couldn't be read as UTF-8 text.")
}

test "a file of 10 MB is read, and one that's a byte longer is refused" {
  set_time_limit(120s)
  tab = open_primer()
  start = "time,action,tool,object\n2027-03-01 09:00:00,undo\n"
  largest = start + " ".repeat(10_000_000 - start.size)
  tab.add_file("over.csv", "text/csv", "{largest} ".bytes)
  tab.add_file("largest.csv", "text/csv", largest.bytes)
  tab.drop_files(css("main"), ["over.csv", "largest.csv"])
  wait(100ms)
  expect tab.has_text(css(".toast"), "over.csv wasn't opened. It's over 10 MB.")
  expect tab.texts(css("[aria-label=Log] option")) == ["largest.csv"]
}

test "the same log isn't opened twice, but another with its name is" {
  tab = open_log(shed)
  drop_log(tab, "copy.csv", shed)
  expect tab.has_text(css(".toast"), "copy.csv is the same as a log that's already open.")
  drop_log(tab, "log.csv", shed + "\n2027-03-03 00:00:00,redo")
  expect tab.texts(css("[aria-label=Log] option")) == ["log.csv", "log.csv (2)"]
}

test "a log of one stray undo shows empty panels, and can be replayed" {
  tab = open_log(usual_header + "9999-12-31 23:59:59,undo")
  expect tab.texts(css(".summary h2")) == ["No editing time was charged in this log."]
  expect column_of(tab, "tools", 1).is_empty()
    and tab.is_visible("This log has no editing actions.")
  for button in ["Day", "Hour", "Commands", "Fold idle gaps", "Replay"] { tab.click(button) }
  expect tab.is_visible("The log has nothing for it to undo.")
}
