import test_tabs { css, open_tab }
import ./views/visits { caption, open_primer }

with test_tabs

test "the arrows step through the log, and Escape goes back to the final design" {
  tab = open_primer()
  tab.focus("Replay")
  for key in ["right", "right", "right", "left"] { tab.press(key) }
  expect tab.texts(css(".details h3")) == ["Created Wall 1"]
  tab.press("escape")
  expect tab.is_visible("The final design")
}

test "an arrow on the slider moves by one command, and not by two" {
  tab = open_primer()
  tab.type("Command number", "5")
  tab.press_in("Command number", "right")
  expect tab.value("Command number") == "6"
}

test "the help shows a log to copy, and closes" {
  tab = open_primer()
  tab.click("How it works")
  expect tab.has_text(css("dialog"), "time,action,tool,object,property,value,shape")
  tab.click("Close")
  expect tab.count(css("dialog")) == 0
}

test "the help gives the rule for which object replaces which, and says that it's a guess" {
  tab = open_primer()
  tab.click("How it works")
  expect tab.has_text(css("dialog"), "so this is a guess")
  expect tab.has_text(css("dialog"), "first passes over every run that has a try standing")
  expect tab.has_text(css("dialog"), "continues the one tried most recently")
  expect tab.has_text(css("dialog"), "no more than 30 minutes before")
  expect tab.has_text(css("dialog ol"), "the one that went most recently")
}

test "the help says how a log's gaps are filled, and what a name's number is" {
  tab = open_primer()
  tab.click("How it works")
  for rule in [
    "by a deletion or an undo, brings it back",
    "takes the zone of the nearest row above it",
    "begins with work still there to undo may be misjudged",
    "such as #4711, is only matched whole",
  ] {
    expect tab.has_text(css("dialog"), rule)
  }
}

test "the help explains batches, and shows a log that has them" {
  tab = open_primer()
  tab.click("How it works")
  for rule in [
    "with the same batch, if it isn't blank, are one command",
    "An undo or a redo takes a whole command",
    "in a different order each time can be missed",
    "time,action,tool,object,batch,shape",
  ] {
    expect tab.has_text(css("dialog"), rule)
  }
}

test "the help explains durations, and how they meet the idle limit" {
  tab = open_primer()
  tab.click("How it works")
  for rule in [
    "the seconds from picking up the tool to the row's time",
    "never more than the time since the command before",
    "What's left over is time between commands",
    "If the command itself takes longer than the limit",
  ] {
    expect tab.has_text(css("dialog"), rule)
  }
}

test "the third sample has an array that's tried three times, and then partly deleted" {
  tab = open_tab("/")
  expect tab.texts(css("[aria-label=Log] option"))
    == ["Courtyard library", "Garden studio, a primer", "Colonnade, in batches"]
  tab.type("Log", "Colonnade, in batches")
  expect caption(tab) == "6 objects standing, and 9 thrown away."
  expect tab.texts(css(".struggles .outcome")) == ["kept try 3 of 3"]
  tab.click("Column 1 to Column 8")
  expect tab.texts(css(".details .verdict")) == ["4 surviving", "2 deleted"]
}

test "the page fits a phone" {
  tab = open_tab("/")
  tab.resize(390, 800)
  expect not tab.overflows_horizontally(css("html"))
}

// A card's label is no element of its own, and begins where its cell does.
test "on a phone, “Sort by” and the cards' labels line up with the titles" {
  tab = open_primer()
  tab.resize(390, 800)
  for panel in [".tools", ".struggles"] {
    title = tab.bounding_box(css("{panel} h2"))
    for part in [".row-link", ".table-order > :first-child", "tr:has(.row-link) > :nth-child(2)"] {
      expect tab.bounding_boxes(css("{panel} {part}")).all(box => (box.x - title.x).abs() < 0.5)
    }
  }
}

// The rows are cards up to 768 pixels, and a table above that.
test "at any width, all that's in a table keeps its title's distance from both borders" {
  set_time_limit(120s)
  tab = open_primer()
  for width in [320, 390, 600, 768, 769, 1400] {
    tab.resize(width, 800)
    for panel in [".tools", ".struggles"] {
      (border, title) = (tab.bounding_box(css(panel)), tab.bounding_box(css("{panel} h2")))
      right = border.x + border.width - (title.x - border.x)
      contents = tab.bounding_boxes(css("{panel} :is(.table-order, td) > *"))
      cells = tab.bounding_boxes(css("{panel} td:not(:first-child)"))
      expect (contents + cells).all(box => box.x > title.x - 0.5)
      expect contents.all(box => box.x + box.width < right + 0.5)
      expect (tab.bounding_boxes(css("{panel} .row-link"))[0].x - title.x).abs() < 0.5
    }
  }
}

test "the ranking isn't cut off at 1100 pixels" {
  tab = open_tab("/")
  tab.resize(1100, 800)
  expect not tab.overflows_horizontally(css(".tools .findings"))
}

test "neither table overhangs its panel, which would hide its scrollbar" {
  tab = open_tab("/")
  tab.resize(1400, 800)
  for panel in [".tools", ".struggles"] {
    (outer, inner) = (tab.bounding_box(css(panel)), tab.bounding_box(css("{panel} .findings")))
    expect outer.x <= inner.x and inner.x + inner.width <= outer.x + outer.width
  }
}

test "random use never breaks the page" {
  set_time_limit(120s)
  open_primer().run_random_steps(60)
}

test "random use never breaks the page when it has batches" {
  set_time_limit(120s)
  tab = open_tab("/")
  tab.type("Log", "Colonnade, in batches")
  tab.click("Column 1 to Column 8")
  tab.run_random_steps(40)
}
