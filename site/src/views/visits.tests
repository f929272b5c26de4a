// Ways into the page that its tests share.
import test_tabs { BoundingBox, BrowserTab, css, open_tab, wait }
import ../rules/log { Row }
import ../rules/logs
import ../words

// The primer is short enough that every figure in these tests was worked out by hand.
pub fn open_primer() -> BrowserTab {
  tab = open_tab("/")
  tab.type("Log", "Garden studio, a primer")
  tab
}

// Waits for the timeline to finish gliding.
pub fn press_and_settle(tab: BrowserTab, target: Str) {
  tab.click(target)
  wait(500ms)
}

pub fn box_of(tab: BrowserTab, number: Int) -> BoundingBox {
  tab.bounding_box(css(".command[data-number='{number}'] rect:first-child"))
}

// The texts down one column of a panel's table, counting columns from 1.
pub fn column_of(tab: BrowserTab, panel: Str, column: Int) -> List<Text> {
  tab.texts(css(".{panel} tbody tr:has(.row-link) > :nth-child({column})"))
}

// Three moves, of which two are lost, and then three stairs that are all lost. The second stair
// comes two minutes after the command before, and the third after ten.
pub const second_thoughts = """
  2027-03-01 09:00:00,create,Wall,Wall 1
  2027-03-01 09:00:20,edit,Move,Wall 1,place
  2027-03-01 09:00:50,edit,Move,Wall 1,place
  2027-03-01 09:01:00,edit,Nudge,Wall 1,place
  2027-03-01 09:01:15,create,Stair,Stair 1
  2027-03-01 09:01:20,undo
  2027-03-01 09:03:20,create,Stair,Stair 2
  2027-03-01 09:03:25,undo
  2027-03-01 09:13:25,create,Stair,Stair 3
  2027-03-01 09:13:30,delete,Delete,Stair 3
  """

pub fn open_log(tab: BrowserTab, name: Str, rows: Str) {
  drop_text(tab, name, "time,action,tool,object,property\n{rows}")
}

pub fn drop_text(tab: BrowserTab, name: Str, text: Str) {
  tab.add_file(name, "text/csv", text.bytes)
  tab.drop_files(css("main"), [name])
  wait(100ms)
}

// Each creation and edit gets an outline of its own, and no edit names a property.
pub fn drop_rows(tab: BrowserTab, name: Str, rows: [Row]) {
  var text = "time,action,tool,object,shape,batch\n"
  for i, row in rows {
    action = if row.verb == :modify { "edit" } else { row.verb.name }
    shape = if row.verb is :create | :modify { "wall {i} 0 {i}.5 9" } else { "" }
    text.add(
      "2027-03-01 {words.second(row.at)},{action},{row.tool},{row.object},{shape},{row.batch}\n"
    )
  }

  drop_text(tab, name, text)
}

// Opens a log that's written as `logs.script` reads it.
pub fn open_case(text: Str) -> BrowserTab {
  tab = open_primer()
  drop_rows(tab, "case.csv", logs.script(text))
  tab
}

pub const three_arrays = "Array [Column 1 to Column 8], undo, Array [Column 9 to Column 18], undo, Array [Column 19 to Column 30]"
