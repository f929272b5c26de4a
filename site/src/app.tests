import test_tabs { css, open_tab, wait }
import ./views/visits {
  box_of, caption, column_of, downloaded_rows, open_log, open_primer, uncharged_time,
}

with test_tabs

test "README.md's example gives the figures that it says" {
  tab = open_log("""
    time,action,tool,object,property,value,shape,batch,duration
    2027-01-04 09:00:40,create,Wall,Wall 1,,,wall 0 0 8 0
    2027-01-04 09:01:00,edit,Properties,Wall 1,height,240 cm,,,4.5
    2027-01-04 09:01:10,undo
    2027-01-04 09:01:20,redo
    2027-01-04 09:01:45,delete,Delete,Wall 1
    2027-01-04 09:02:30,create,Array,Column 1,,,,a
    2027-01-04 09:02:30,create,Array,Column 2,,,,a
    """)
  expect tab.texts(css(".summary h2")) == ["94% of 1 min 15 s of editing reached the final design."]
  expect tab.texts(css(".worst")) == ["Properties lost the most: 5 s."]
  expect uncharged_time(tab)
    == "No tool is charged for 20 s of undoing and redoing, or for 16 s between commands. There are no idle gaps of over"
  expect caption(tab)
    == "2 objects standing, and 1 thrown away. Only those with outlines are drawn."
  expect column_of(tab, "tools", 1) == ["Properties", "Array", "Delete", "Wall"]
  expect downloaded_rows(tab) == [
    "Properties,1,4.5,0,0,0,4.5", "Array,1,0,45,0,0,0", "Delete,1,0,25,0,0,0", "Wall,1,0,0,0,0,0",
  ]
}

test "the arrows step through the log, and Escape goes back to the final design" {
  tab = open_primer()
  tab.focus("Replay")
  for key in ["right", "right", "right", "left"] { tab.press(key) }
  expect tab.texts(css(".details h3")) == ["Created Wall 1"]
  tab.press("escape")
  expect tab.is_visible("The final design")
}

test "I and O zoom in and out, P replays and pauses, and ? opens the help" {
  tab = open_primer()
  tab.focus("Replay")
  before = box_of(tab, 10).width + 1.0
  for (key, scale) in [("i", 2.0), ("o", 1.0)] {
    tab.press(key)
    wait(500ms)
    expect (box_of(tab, 10).width + 1.0).is_near(before * scale, 0.5)
  }

  tab.press("p")
  wait(1200ms)
  expect tab.is_visible("Pause") and tab.value("Command number") == "3"
  tab.press("p")
  wait(2s)
  expect tab.is_visible("Replay") and tab.value("Command number") == "3"
  tab.press("?")
  expect tab.texts(css("dialog h2")) == ["How it works"]
}

test "an arrow on the slider moves by one command, and not by two" {
  tab = open_primer()
  tab.type("Command number", "5")
  tab.press_in("Command number", "right")
  expect tab.value("Command number") == "6"
}

test "the help shows a log to copy, and closes" {
  tab = open_primer()
  tab.click("How it works")
  expect tab.has_text(css("dialog"), "time,action,tool,object,property,value,shape")
  tab.click("Close")
  expect tab.count(css("dialog")) == 0
}

test "the help gives the rule for which object replaces which, and says that it's a guess" {
  tab = open_primer()
  tab.click("How it works")
  expect tab.has_text(css("dialog"), "so this is a guess")
  expect tab.has_text(css("dialog"), "first passes over every run that has a try standing")
  expect tab.has_text(css("dialog"), "continues the one tried most recently")
  expect tab.has_text(css("dialog"), "no more than 30 minutes before")
  expect tab.has_text(css("dialog ol"), "the one that went most recently")
}

test "the help says how a log's gaps are filled, and what a name's number is" {
  tab = open_primer()
  tab.click("How it works")
  for rule in [
    "by a deletion or an undo, brings it back",
    "takes the zone of the nearest row above it",
    "begins with work still there to undo may be misjudged",
    "such as #4711, is only matched whole",
  ] {
    expect tab.has_text(css("dialog"), rule)
  }
}

test "the help explains batches, and shows a log that has them" {
  tab = open_primer()
  tab.click("How it works")
  for rule in [
    "with the same batch, if it isn't blank, are one command",
    "An undo or a redo takes a whole command",
    "in a different order each time can be missed",
    "time,action,tool,object,batch,shape",
  ] {
    expect tab.has_text(css("dialog"), rule)
  }
}

test "the help explains durations, and how they meet the idle limit" {
  tab = open_primer()
  tab.click("How it works")
  for rule in [
    "the seconds from picking up the tool to the row's time",
    "never more than the time since the command before",
    "What's left over is time between commands",
    "If the command itself takes longer than the limit",
  ] {
    expect tab.has_text(css("dialog"), rule)
  }
}

test "the third sample has an array that's tried three times, and then partly deleted" {
  tab = open_tab("/")
  expect tab.texts(css("[aria-label=Log] option"))
    == ["Courtyard library", "Garden studio, a primer", "Colonnade, in batches"]
  tab.type("Log", "Colonnade, in batches")
  expect caption(tab) == "6 objects standing, and 9 thrown away."
  expect tab.texts(css(".struggles .outcome")) == ["kept try 3 of 3"]
  tab.click("Column 1 to Column 8")
  expect tab.texts(css(".details .verdict")) == ["4 surviving", "2 deleted"]
}

test "the page fits a phone" {
  tab = open_tab("/")
  tab.resize(390, 800)
  expect not tab.overflows_horizontally(css("html"))
}

// A card's label is no element of its own, and begins where its cell does.
test "on a phone, “Sort by” and the cards' labels line up with the titles" {
  tab = open_primer()
  tab.resize(390, 800)
  for panel in [".tools", ".struggles"] {
    title = tab.bounding_box(css("{panel} h2"))
    for part in [".row-link", ".table-order > :first-child", "tr:has(.row-link) > :nth-child(2)"] {
      expect tab.bounding_boxes(css("{panel} {part}")).all(box => (box.x - title.x).abs() < 0.5)
    }
  }
}

// The rows are cards up to 768 pixels, and a table above that.
test "at any width, all that's in a table keeps its title's distance from both borders" {
  set_time_limit(120s)
  tab = open_primer()
  for width in [320, 390, 600, 768, 769, 1400] {
    tab.resize(width, 800)
    for panel in [".tools", ".struggles"] {
      (border, title) = (tab.bounding_box(css(panel)), tab.bounding_box(css("{panel} h2")))
      right = border.x + border.width - (title.x - border.x)
      contents = tab.bounding_boxes(css("{panel} :is(.table-order, td) > *"))
      cells = tab.bounding_boxes(css("{panel} td:not(:first-child)"))
      expect (contents + cells).all(box => box.x > title.x - 0.5)
      expect contents.all(box => box.x + box.width < right + 0.5)
      expect (tab.bounding_boxes(css("{panel} .row-link"))[0].x - title.x).abs() < 0.5
    }
  }
}

test "the ranking isn't cut off at 1100 pixels" {
  tab = open_tab("/")
  tab.resize(1100, 800)
  expect not tab.overflows_horizontally(css(".tools .findings"))
}

test "neither table overhangs its panel, which would hide its scrollbar" {
  tab = open_tab("/")
  tab.resize(1400, 800)
  for panel in [".tools", ".struggles"] {
    (outer, inner) = (tab.bounding_box(css(panel)), tab.bounding_box(css("{panel} .findings")))
    expect outer.x <= inner.x and inner.x + inner.width <= outer.x + outer.width
  }
}

test "random use never breaks the page" {
  set_time_limit(120s)
  open_primer().run_random_steps(60)
}

test "random use never breaks the page when it has batches" {
  set_time_limit(120s)
  tab = open_tab("/")
  tab.type("Log", "Colonnade, in batches")
  tab.click("Column 1 to Column 8")
  tab.run_random_steps(40)
}
