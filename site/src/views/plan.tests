import random
import test_tabs { BoundingBox, BrowserTab, css, wait }
import ./visits { caption, drop_log, open_log, open_primer }

with test_tabs

const objects: List<Text> = ["Slab", "Wall 1", "Stair 1", "Stair 2", "Stair 3", "Door 1", "Door 2"]

fn drawn_as(tab: BrowserTab, selector: Str) -> List<Text> {
  objects.filter(object => tab.count(css(".figure{selector}[data-tip='{object}']")) == 1)
}

test "the final design stands over the ghosts of lost work, which can be hidden" {
  tab = open_primer()
  expect drawn_as(tab, ":not(.gone)") == ["Slab", "Wall 1", "Stair 3", "Door 2"]
  expect drawn_as(tab, ".gone.fate-undone") == ["Stair 1", "Door 1"]
  expect drawn_as(tab, ".gone.fate-deleted") == ["Stair 2"]
  expect tab.count(css(".gone + .figure:not(.gone)")) == 1
  expect tab.count(css(".figure:not(.gone) + .gone")) == 0
  expect tab.attribute(css("[data-tip='Slab'] polyline"), "points") == "0,5 8,5 8,0 0,0"
  tab.click("Lost work")
  expect drawn_as(tab, ".gone").is_empty()
  expect caption(tab) == "4 objects standing, and 3 thrown away."
}

test "partway through, doomed work still stands, in the color of its fate" {
  tab = open_primer()
  tab.type("Command number", "12")
  expect tab.texts(css(".plan h2")) == ["Mon 4 Jan, 09:05:30"]
  expect drawn_as(tab, "") == ["Slab", "Wall 1", "Stair 1", "Stair 2"]
  expect drawn_as(tab, ".gone") == ["Stair 1"]
  expect drawn_as(tab, ".picked.fate-deleted") == ["Stair 2"]
}

// A log whose rows all have one time. Each has an action, a tool, an object, and perhaps a shape
// and a batch.
fn all_at_once(rows: [Text]) -> Text {
  "time,action,tool,object,shape,batch\n" + rows.map(row => "2027-03-01 09:00:00,{row}\n").join("")
}

fn caption_for(rows: [Text]) -> Text { caption(open_log(all_at_once(rows))) }

test "a wall that's moved isn't thrown away" {
  moves = List.filled_by(3, i => "edit,Move,A,wall 0 {i} 8 {i}")
  expect caption_for(["create,Wall,A,wall 0 5 8 5", moves[0], moves[1], moves[2]])
    == "1 object standing, and 0 thrown away."
}

test "objects with no outline are counted, though they aren't drawn" {
  expect caption_for(["create,Wall,A,wall 0 0 8 0", "create,Tag,B", "create,Tag,C", "undo"])
    == "2 objects standing, and 1 thrown away. Only those with outlines are drawn."
}

test "objects that were there before the log began are counted" {
  expect caption_for(["edit,Move,A", "edit,Move,B", "delete,Delete,C"])
    == "2 objects standing, and 1 thrown away."
}

test "a wall that's edited after it has gone is drawn, and counted, as standing" {
  tab = open_log(all_at_once([
    "create,Wall,A,wall 0 0 8 0",
    "delete,Delete,A",
    "edit,Move,A,wall 0 1 8 1",
  ]))
  expect tab.attribute(css(".figure.fate-surviving:not(.gone) polyline"), "points") == "0,0 8,0"
  expect tab.attribute(css(".figure.fate-deleted.gone polyline"), "points") == "0,1 8,1"
  expect caption(tab) == "1 object standing, and 1 thrown away."
}

test "a log with no outlines names the wall that an edit brought back" {
  tab = open_log(all_at_once(["create,Wall,A", "delete,Delete,A", "edit,Move,A", "edit,Paint,A"]))
  expect tab.has_text(css(".names p"), "the objects that it created or brought back.")
  expect tab.texts(css(".figure:not(.gone)")) == ["A"]
  expect tab.texts(css(".figure.fate-deleted.gone")) == ["A"]
  expect caption(tab) == "1 object standing, and 1 thrown away."
}

test "a ghost's name keeps the focus when picking it goes back to where it stood" {
  tab = open_log(all_at_once(["create,Wall,A", "undo", "create,Wall,B"]))
  tab.press_in(css(".figure.gone"), "enter")
  expect tab.texts(css(".figure")) == ["A"] and tab.is_focused(css(".figure:not(.gone)"))
}

test "an edit with no outline doesn't bring back the outline that was thrown away" {
  expect caption_for(["create,Wall,A,wall 0 0 8 0", "delete,Delete,A", "edit,Paint,A"])
    == "1 object standing, and 1 thrown away. Only those with outlines are drawn."
}

// Chairs that all stand, and then stairs that are each undone at once.
fn chairs_and_stairs(chairs: Size, stairs: Size, shape: Str) -> Text {
  rows = List.filled_by(chairs, i => "create,Chair,Chair {i},{shape}")
    + List.filled_by(stairs * 2, i => if i % 2 == 0 {
      "create,Stair,Stair {i / 2 + 1},{shape}"
    } else {
      "undo"
    })

  all_at_once(rows)
}

// A log has outlines or it has none, and the plan has the same objects either way.
const shapes_or_none: List<Text> = ["line 0 0 1 1", ""]

// Expects `count` figures of this kind, which run from the one that's numbered `first`.
fn expect_figures(tab: BrowserTab, kind: Str, family: Str, first: Int, count: Int) {
  expect tab.count(css(".figure{kind}")) == count
  for name in ["{family} {first}", "{family} {first + count - 1}"] {
    expect tab.count(css(".figure{kind}[data-tip='{name}']"))
        + tab.count(css(".figure{kind}", text: name))
      == 1
  }
}

test "lost work is shown beside 1,500 objects that stand" {
  set_time_limit(120s)
  tab = open_log(chairs_and_stairs(1500, 3, shapes_or_none[each(0, 1)]))
  expect_figures(tab, ":not(.gone)", "Chair", 0, 1500)
  expect_figures(tab, ".gone", "Stair", 1, 3)
  expect caption(tab) == "1,500 objects standing, and 3 thrown away."
  tab.click(css(".struggles .row-link"))
  expect_figures(tab, ".picked", "Stair", 1, 3)
}

test "only the latest 1,500 standing are shown, and the caption says so" {
  set_time_limit(120s)
  tab = open_log(chairs_and_stairs(1600, 3, shapes_or_none[each(0, 1)]))
  expect_figures(tab, ":not(.gone)", "Chair", 100, 1500)
  expect_figures(tab, ".gone", "Stair", 1, 3)
  expect caption(tab)
    == "1,600 objects standing, and 3 thrown away. Only the latest 1,500 standing are shown."
}

test "only the latest 1,500 ghosts are shown, and with none showing no limit is spoken of" {
  set_time_limit(120s)
  tab = open_log(chairs_and_stairs(10, 1600, shapes_or_none[each(0, 1)]))
  expect_figures(tab, ":not(.gone)", "Chair", 0, 10)
  expect_figures(tab, ".gone", "Stair", 101, 1500)
  expect caption(tab)
    == "10 objects standing, and 1,600 thrown away. Only the latest 1,500 of the lost are shown."
  tab.click("Lost work")
  expect_figures(tab, "", "Chair", 0, 10)
  expect caption(tab) == "10 objects standing, and 1,600 thrown away."
}

test "the caption says so if both kinds are cut short" {
  set_time_limit(120s)
  tab = open_log(chairs_and_stairs(1501, 1501, shapes_or_none[0]))
  expect_figures(tab, ":not(.gone)", "Chair", 1, 1500)
  expect_figures(tab, ".gone", "Stair", 2, 1500)
  expect caption(tab).ends_with(
    "away. Only the latest 1,500 standing are shown. Only the latest 1,500 of the lost are shown."
  )
}

// Opens a log of lines, whose ends are in tenths, and returns where each is on the screen.
fn places_of(tab: BrowserTab, lines: [List<Int>], east: Int, north: Int) -> List<BoundingBox> {
  rows = List.filled_by(lines.size, i => {
    ends = List.filled_by(4, j => F64(lines[i][j] + if j % 2 == 0 { east } else { north }) / 10.0)
    "create,Pen,Line {i},line {ends.map(end => end.to_fixed(1)).join(" ")}"
  })

  drop_log(tab, "log.csv", all_at_once(rows))
  tab.bounding_boxes(css(".figure"))
}

test "moving every outline by the same amount doesn't change the plan" {
  set_time_limit(120s)
  tab = open_primer()
  var rng = random.new(3)
  for digits in 1..=12 {
    size = Int(10).pow(rng.between(2, 6))
    lines = List.filled_by(4, _ => List.filled_by(4, _ => rng.below(size)))
    reach = 9 * Int(10).pow(digits)
    near = places_of(tab, lines, 0, 0)
    far = places_of(tab, lines, rng.between(-reach, reach), rng.between(-reach, reach))
    expect near.size == 4 and far.size == 4
    for i, box in near {
      expect box.x.is_near(far[i].x, 0.5) and box.width.is_near(far[i].width, 0.5)
      expect box.y.is_near(far[i].y, 0.5) and box.height.is_near(far[i].height, 0.5)
    }
  }
}

// A plain editor keeps a whole copy of the model for each undo level, and knows nothing of
// outlines. This returns how many objects it has after each command, and how many others it has
// ever had. A command has an action and an object for each of its rows.
fn head_counts(commands: [List<(Text, Text)>]) -> List<(Int, Int)> {
  var versions: List<Set<Text>> = [Set()]
  var current = 0, ever = 0
  var named = Set<Text>()
  var counts = List<(Int, Int)>()
  for rows in commands {
    match rows[0].0 {
      "undo" => current = max(current - 1, 0)
      "redo" => current = min(current + 1, versions.size - 1)
      else => for i, (action, object) in rows {
        was_there = named.add(object) and action != "create"
        if was_there {
          for edit version in versions { version.add(object) }
        }

        var next = copy versions[current]
        is_back = action == "edit" and not next.has(object)
        if was_there or is_back or action == "create" { ever += 1 }
        if action is "create" | "edit" { next.add(object) }
        if action == "delete" { next.swap_remove(object) }
        if i == 0 { current += 1 }
        versions.truncate(current)
        versions.push(next)
      }
    }

    counts.push((versions[current].size, ever - versions[current].size))
  }

  counts
}

test "at each command, the caption counts an editor's objects, whichever of them have outlines" {
  set_time_limit(120s)
  tab = open_primer()
  actions: List<Text> = ["create", "create", "edit", "edit", "delete", "undo", "undo", "redo"]
  var rng = random.new(1)
  for outlines_in_three in [3, 2, 1, 0, 3, 2, 1, 0] {
    commands = List.filled_by(16, _ => (actions[rng.below(actions.size)], "Wall {rng.below(4)}"))
    rows = commands.map(((action, object)) => {
      "{action},Pen,{object},{if rng.below(3) < outlines_in_three { "wall 0 0 1 1" } else { "" }}"
    })

    drop_log(tab, "log.csv", all_at_once(rows))
    expect_head_counts(tab, commands.map(command => List.filled(1, command)))
  }
}

fn expect_head_counts(tab: BrowserTab, commands: [List<(Text, Text)>]) {
  for i, (standing, thrown_away) in head_counts(commands) {
    tab.type("Command number", "{i + 1}")
    expect caption(tab).cut('.').0
      == "{standing.with_noun("object", "objects")} standing, and {thrown_away} thrown away"
  }
}

test "the caption counts an editor's objects when commands have several rows too" {
  set_time_limit(120s)
  tab = open_primer()
  actions: List<Text> = ["create", "edit", "delete"]
  var rng = random.new(2)
  for _ in 0..4 {
    commands = List.filled_by(16, _ => match rng.below(6) {
      0..=1 => List<(Text, Text)>.filled(1, ("undo", ""))
      2 => List<(Text, Text)>.filled(1, ("redo", ""))
      else => List.filled_by(rng.between(2, 4), _ => (actions[rng.below(3)], "Wall {rng.below(5)}"))
    })

    var lines = List<Text>()
    for batch, rows in commands {
      for (action, object) in rows { lines.push("{action},Pen,{object},,{batch}") }
    }

    drop_log(tab, "log.csv", all_at_once(lines))
    expect_head_counts(tab, commands)
  }
}
