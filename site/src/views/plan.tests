import test_tabs { BrowserTab, css, wait }
import ./visits { open_primer }

with test_tabs

const objects: List<Text> = ["Slab", "Wall 1", "Stair 1", "Stair 2", "Stair 3", "Door 1", "Door 2"]

fn drawn_as(tab: BrowserTab, selector: Str) -> List<Text> {
  objects.filter(object => tab.count(css(".figure{selector}[data-tip='{object}']")) == 1)
}

test "the final design stands over the ghosts of lost work, which can be hidden" {
  tab = open_primer()
  expect drawn_as(tab, ":not(.gone)") == ["Slab", "Wall 1", "Stair 3", "Door 2"]
  expect drawn_as(tab, ".gone.fate-undone") == ["Stair 1", "Door 1"]
  expect drawn_as(tab, ".gone.fate-deleted") == ["Stair 2"]
  expect tab.attribute(css("[data-tip='Slab'] polyline"), "points") == "0,0 8,0 8,-5 0,-5"
  tab.click("Lost work")
  expect drawn_as(tab, ".gone").is_empty()
  expect tab.texts(css(".plan .caption")) == ["4 objects standing, and 3 thrown away."]
}

test "partway through, doomed work still stands, in the color of its fate" {
  tab = open_primer()
  tab.type("Command number", "12")
  expect tab.texts(css(".plan h2")) == ["Mon 4 Jan, 09:05:30"]
  expect drawn_as(tab, "") == ["Slab", "Wall 1", "Stair 1", "Stair 2"]
  expect drawn_as(tab, ".gone") == ["Stair 1"]
  expect drawn_as(tab, ".picked.fate-deleted") == ["Stair 2"]
}

fn caption_for(rows: [Str]) -> List<Text> {
  tab = open_primer()
  lines = rows.map(row => "2027-03-01 09:00:00,{row}").join("\n")
  tab.add_file("log.csv", "text/csv", "time,action,tool,object,shape\n{lines}".bytes)
  tab.drop_files(css("main"), ["log.csv"])
  wait(100ms)
  tab.texts(css(".plan .caption"))
}

test "a wall that's moved isn't thrown away" {
  moves = List.filled_by(3, i => "edit,Move,A,wall 0 {i} 8 {i}")
  expect caption_for(["create,Wall,A,wall 0 5 8 5", moves[0], moves[1], moves[2]])
    == ["1 object standing, and 0 thrown away."]
}

test "objects with no outline are counted, though they aren't drawn" {
  expect caption_for(["create,Wall,A,wall 0 0 8 0", "create,Tag,B", "create,Tag,C", "undo"])
    == ["2 objects standing, and 1 thrown away. Only those with outlines are drawn."]
}

test "objects that were there before the log began are counted" {
  expect caption_for(["edit,Move,A", "edit,Move,B", "delete,Delete,C"])
    == ["2 objects standing, and 1 thrown away."]
}
