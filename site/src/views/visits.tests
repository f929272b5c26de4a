// What the page's tests share: opening a log, and reading the page back.
import test_tabs { BoundingBox, BrowserTab, css, open_tab, wait }
import ../reading/log_files { LogFile, usual_header }
import ../rules/log { Row }
import ../rules/logs { outlined }

// The primer is short enough that every figure in these tests was worked out by hand.
pub fn open_primer() -> BrowserTab {
  tab = open_tab("/")
  tab.type("Log", "Garden studio, a primer")
  tab
}

// Opens the page, and drops a file called log.csv on it.
pub fn open_log(text: Str) -> BrowserTab {
  tab = open_primer()
  drop_log(tab, "log.csv", text)
  tab
}

pub fn drop_log(tab: BrowserTab, name: Str, text: Str) {
  tab.add_file(name, "text/csv", text.bytes)
  tab.drop_files(css("main"), [name])
  wait(100ms)
}

// Waits for the timeline to finish gliding.
pub fn press_and_settle(tab: BrowserTab, target: Str) {
  tab.click(target)
  wait(500ms)
}

pub fn box_of(tab: BrowserTab, number: Int) -> BoundingBox {
  tab.bounding_box(css(".command[data-number='{number}'] rect:first-child"))
}

// The texts down one column of a panel's table, counting columns from 1.
pub fn column_of(tab: BrowserTab, panel: Str, column: Int) -> List<Text> {
  tab.texts(css(".{panel} tbody tr:has(.row-link) > :nth-child({column})"))
}

pub fn caption(tab: BrowserTab) -> Text { tab.texts(css(".plan .caption")).join("\n") }

// The summary's sentence on the time that no tool is charged for, up to the idle limit.
pub fn uncharged_time(tab: BrowserTab) -> Text { tab.texts(css(".uncharged span")).join("") }

// Downloads the ranking. A row has a tool, its uses, and its seconds lost, surviving, undone,
// overwritten and deleted.
pub fn downloaded_rows(tab: BrowserTab) -> List<Text> {
  tab.click("Download the ranking")
  file = tab.downloads().last() else panic("nothing was downloaded")
  file.text().lines()[1..].map(line => "{line}")
}

// The file for these rows, in which each creation and edit gets an outline of its own.
pub fn file_of(rows: [Row]) -> Text {
  drawn = List.filled_by(rows.size, i => {
    if rows[i].verb is :create | :modify {
      outlined(rows[i], "wall {i} 0 {i}.5 9")
    } else {
      rows[i]
    }
  })

  LogFile(drawn, columns: "time,action,tool,object,shape,batch").text()
}

// Three moves, of which two are lost, and then three stairs that are all lost. The second stair
// comes two minutes after the command before, and the third after ten.
pub const second_thoughts = usual_header + """
  2027-03-01 09:00:00,create,Wall,Wall 1
  2027-03-01 09:00:20,edit,Move,Wall 1,place
  2027-03-01 09:00:50,edit,Move,Wall 1,place
  2027-03-01 09:01:00,edit,Nudge,Wall 1,place
  2027-03-01 09:01:15,create,Stair,Stair 1
  2027-03-01 09:01:20,undo
  2027-03-01 09:03:20,create,Stair,Stair 2
  2027-03-01 09:03:25,undo
  2027-03-01 09:13:25,create,Stair,Stair 3
  2027-03-01 09:13:30,delete,Delete,Stair 3
  """

pub const three_arrays = "Array [Column 1 to Column 8], undo, Array [Column 9 to Column 18], undo, Array [Column 19 to Column 30]"
