# Work That Survived

This web page replays an architect's command log, and colors each action by whether it reached the final design. It's for people who make architecture software and are sent such logs by volunteers. It shows them which tools make architects try again and again, and how much time that loses.

The page has no server. Logs are read in the browser, and are never sent or saved. It's written in Stet, whose pages are experimental, and has only been tried in Chromium.

## Finding the tool that loses the most time

**1. Start the page.** Run this in the project's folder, and go to http://127.0.0.1:8080. It needs Stet, and Node 22.15 or later.

    stet run --watch

**2. Open a log.** Save this one as example.csv. Then press "Open logs" and choose it, or drop it on the page.

```csv
time,action,tool,object,property,value,shape,batch,duration
2027-01-04 09:00:40,create,Wall,Wall 1,,,wall 0 0 8 0
2027-01-04 09:01:00,edit,Properties,Wall 1,height,240 cm,,,4.5
2027-01-04 09:01:10,undo
2027-01-04 09:01:20,redo
2027-01-04 09:01:45,delete,Delete,Wall 1
2027-01-04 09:02:30,create,Array,Column 1,,,,a
2027-01-04 09:02:30,create,Array,Column 2,,,,a
```

**3. Read the answer.** The summary at the top says "94% of 1 min 15 s of editing reached the final design." Below that it says "Properties lost the most: 5 s." That's because the edit of the wall's height took 4.5 seconds, and was lost when the wall was deleted. No tool is charged for 20 s of undoing and redoing, or for 16 s between commands. The plan's caption is "2 objects standing, and 1 thrown away. Only those with outlines are drawn."

The table "Tools that lose the most time" ranks all four tools, with Properties first. Its download button gives the exact seconds:

```csv
tool,uses,lost_seconds,surviving_seconds,undone_seconds,overwritten_seconds,deleted_seconds
Properties,1,4.5,0,0,0,4.5
Array,1,0,45,0,0,0
Delete,1,0,25,0,0,0
Wall,1,0,0,0,0,0
```

Wall loses nothing, though its wall was deleted, because a log's first command isn't timed. If you open several logs, a switch such as "All 3 logs" ranks their tools together.

## The rest of the page

Until you open a log, the page has three made-up ones. It begins on a week of work on a library. "Garden studio, a primer" has just 17 commands, and shows every fate. "Colonnade, in batches" has an array that's tried three times and then partly deleted. "How it works" lists the keys.

- **The timeline** zooms from the whole log to single commands, by its buttons, the wheel or a pinch. Struggles are bracketed above it, two at a time at most, and abandoned branches hang below it. A time label is left out if it can't be whole and clear. Time between commands is left empty, and is never folded. Pick a command to follow its fate.
- **A command of several rows** is one mark, which looks like a pile and has its rows' fates in proportion. Picking it counts those fates and lists the rows, except while a replay runs. Pick a row from the list, or by its outline in the plan, to follow it to its fate. In the list, the arrows, Home, End or typing a name move, and Enter picks. A fate's count goes to each row that met it in turn.
- **Replay** rebuilds the plan a command at a time, and leaves lost work as ghosts. Its caption counts objects, with outlines or without. Each creation makes one, as does an edit that brings one back, and one that was there already counts from when the log first names it.
- **The plan** is the same wherever the model is placed, even on a survey grid. It has the latest 1,500 standing outlines and, with "Lost work" on, the latest 1,500 ghosts as well. The latest are those whose rows come last in the log, and the caption says which kind was cut short. The same goes for the names in a log with no outlines.
- **Pick a tool or a struggle** to find it on the timeline. Its name is shown above, shortened if it doesn't fit, and its × puts it away.

## Writing a log

A log is a CSV file of up to 10 MB, with its oldest command first. Its header is the first row that isn't blank, and that alone says whether cells are separated by commas, semicolons, tabs or bars.

The header has to name the columns `time`, `action`, `tool` and `object`. An action is `create`, `edit`, `delete`, `undo` or `redo`. These five columns are optional:

- `property` and `value` say what an edit changed, and to what.
- `shape` is the object's outline. It's strokes between semicolons, and each is `wall`, `glass`, `line`, `dashed` or `area`, followed by the x and y of its points.
- `batch` makes one command of several rows, by rule 12.
- `duration` is the seconds from picking up the tool to the row's time, and is used by rule 3.

## Limits

- A log that's opened beside a longer copy of itself is pooled twice.
- The plan's scale takes in lost outlines too, so one far-off slip can shrink the design to a dot.
- A click on the timeline goes by its time alone, so a click on a hanging branch may pick a command on the trunk.
- A tooltip can cover the mark beside it, and then takes the first click on that mark.
- An `area` is picked by its outline, and not by its inside.
- A stray quote goes unnoticed if the commands that it swallows can't be recognized by rule 10.
- Only 0 to 9 are digits in a name.
- Hundreds of logs open much faster if the ranking is switched to all logs afterward.

A 10 MB log opens in a few seconds, even if it's all one command or has a duration on every row. There are two known exceptions. One has thousands of runs open within one half hour that all share a try, which keeps going and coming back between new creations. Each time, all those runs are looked at again, so 3,000 runs and 3,000 returns take about 20 seconds. The other has one command that deletes thousands of objects that were each made by a command of their own, and is undone and redone thousands of times with a new creation after each. With 3,000 of each it takes about 5 seconds. In both, twice as many of each take four times as long.

## The rules

1. **Each creation, edit and deletion has exactly one fate.** It's *undone* if an undo was the last thing to touch it. Otherwise the first later action that's still in force and wipes it out decides. It's *deleted* if that deleted its object, and *overwritten* if that edited the same property or created the object afresh. If there's none, it's *surviving*.
2. **An action that's undone and redone is judged by what happened afterward.** There's one undo stack, and a new action abandons whatever could have been redone. An undo with nothing in the log to take back does nothing. So a recording that begins with work still there to undo may be misjudged: after Wall 1, undo, undo, redo, Wall 1 survives, though that redo may have restored something older.
3. **A tool is charged its commands' own time, and never a long idle gap.**
   1. A command takes the time since the one before. If it has a duration, it takes that long instead, but never more than the time since the one before. A batch's duration is its last row's, even if that's blank. The first command isn't timed.
   2. A command that takes longer than the idle limit, which starts at 5 minutes, is charged nothing, and the whole gap since the command before is idle.
   3. What a duration leaves over is time between commands, and belongs to no tool. The summary gives it, and the timeline leaves it empty before the command's mark. If it's itself over the idle limit, it's an idle gap instead. So a wall that takes 10 seconds after lunch is charged 10 seconds, and the lunch is still folded.
   4. A command's rows share its time equally, to the millisecond, and the earliest take the odd ones. The idle limit applies to the whole command's time, and not to each row's part of it.
   5. Undos and redos are timed in the same way, but no tool is charged for them.

   A duration never changes a fate, or which tries make a struggle. It's written as digits, perhaps with a point and more digits, and anything finer than a millisecond is dropped. On any row, one that's neither that nor blank makes the line bad.
4. **Tools are ranked by the time spent on their actions that didn't survive.** Those that tie are in order of name, by character code, so "Zone" comes before "align" and "Pen 10" before "Pen 2".
5. **A struggle is a run of three or more attempts at one result,** each within 30 minutes of the last. They're edits of one property of one object, or creations that rule 6 joins. Every such run is listed, and no action is in two. Its cost is the time of every lost row of its tries, and the try that it kept is the latest one that survived.
6. **Which object replaces which is a guess,** since a log can't say for certain. A creation first passes over every run that has a try standing at that moment, unless that try has the creation's own name. It looks at the latest attempt of each other run of creations, if that was made no more than 30 minutes before.
   1. If one has the same name, the creation continues that run.
   2. Otherwise it looks at those with the same name apart from its number that are gone from the model at that moment, by an undo or a deletion. It continues the run of the one that went most recently, even if a later undo brings that one back.
   3. If there's none, it starts a new run.

   A run that's passed over can still be continued later. Where two runs fit equally, because their latest attempts have one name, the creation continues the one tried most recently.

   An object is known by its name, so "Wall 1" isn't gone while an older "Wall 1" stands in its place. No try is made beside an earlier one of its run that has another name, and no struggle over creations has two tries that both survive.

   A name's number is all the digits, spaces and marks `# - _ . ( ) [ ]` at its end. So "Wall", "Wall.003" and "Wall (4)" are one family, but "Level 2 wall" and "Level 3 wall" are two. "Stud 2x4", "Stud 2x6" and "Stud 2x8" are one, since trying each size is a struggle too. A name that has nothing else, such as "#4711", is only matched whole.
7. **A deletion that stays in force counts as surviving,** even if its name is used again.
8. **Every edit replaces its property,** so ten small moves are nine overwritten actions. An edit that names no property is taken to change one named after its tool.
9. **An object that's edited without being created** is taken to have been there already. **An edit of an object that's gone,** by a deletion or an undo, brings it back, since the log has missed its return. Undoing that edit takes it away again, and redoing it brings it back. The plan, its caption and rule 6 follow this, but the edit is never a try in a run of creations, and the work that went with the object stays lost. That includes its outline, so it's only drawn again once an edit gives it one. In a log with no outlines, the plan names it.
10. **A log with a bad or out-of-order line is refused whole,** since any undo after it could land on the wrong action. The first bad row is named, by the line that it begins on. A quoted cell may have several lines, but a row is bad if they have the time and the action of more than one command, since a stray quote has then joined two. The header is bad if it has any below its first line. A time and an action count if they're on one line, in the header's order: side by side if their columns are, and otherwise at least as far apart.
11. **A time with no zone takes the zone of the nearest row above it that gives one** or, if there's none, of the first row below that does. A log with no zones is read as UTC. Times are shown in the first row's zone.
12. **Neighboring creations, edits and deletions with the same batch are one command,** if it isn't blank. Any other row is a command by itself. An undo's or a redo's batch is ignored, and a batch that comes up again later is a new command. A command may mix kinds of action, and may name an object twice. Its rows must all name one tool, or the log is refused at the first that doesn't. Its time is its last row's, though its rows must be in order of time too.
13. **An undo or a redo takes a whole command.** Rows take effect in order, and are taken back in reverse order. Each is still an action with its own fate, so nine columns of an array can survive while three are deleted.
14. **Each figure counts one kind of thing.** The ranking's Uses counts commands, the summary counts actions, and the plan's caption counts objects.
15. **A command is one try at most.** Its lead is its first row that's a creation or an edit. Rules 5 and 6 see the try as that row alone, at the command's time: it's named by its lead, and kept if its lead survives. The other rows are never tries, though they still make objects come and go. So the lead sees what the rows above it have deleted, and not what those below it will. The list of struggles says how many actions the largest try had, if that's more than one.

    This has a limit: tries at a selection that's logged in a different order each time can be missed.

## What's proved, and what's only tested

All three rules in SPEC.md are proved, for every log and every idle limit:

- Each editing action ends as exactly one of surviving, undone, overwritten or deleted with its object.
- An action that was undone and then redone is judged by what happened afterward.
- A gap that's over the idle limit is never charged to a tool. The command after it is charged nothing, or just its own duration if that's within the limit.

So are the ranking's figures and order, and which tries make a struggle. Reading a file into rows, and showing the figures on the page, are only tested.

### Proved

**Commands (rule 12)**
- Rows are one command just when rule 12 says so, and they all get the last row's time stamp. No command has two tools.
- Every row is in just one command, and a command has its own rows' time and fates.

**Undo and redo (rules 2 and 13)**
- Each undo and redo takes the command that a plain editor with one undo stack would. An undo takes the newest command in force, and a command that's undone when a new one is made never comes back.
- An action counts as undone exactly when its command isn't in force at the end, and then an undo was the last thing to touch it. A redo straight after an undo puts that command back, and leaves the same commands to undo and redo as before.
- A command is undone whole or not at all: if one row is undone, they all are, by the same undo.

**Fates (rules 1 and 7, and that an edit replaces its property)**
- Every action has a fate, no undo or redo has one, and the fate is the only one that rule 1 allows.
- No creation or edit survives a later deletion of its object that stays in force, and that deletion always survives. Two creations of one object never both survive, and nor do two edits of one of its properties.
- Every creation or edit that survives is of an object that stands at the end.

**Time (rule 3)**
- A command with no duration is charged the whole gap before it, or nothing if that's over the idle limit, and leaves no time between commands. So a log without durations is timed by its gaps alone.
- A command with a duration is charged that or its gap, whichever is shorter, or nothing if both are over the limit.
- No command is ever charged more than the limit, and the first is charged nothing.
- What's left of a gap is idle if it's over the limit, and otherwise time between commands.
- A duration never changes a fate, or which tries make a struggle: two logs that differ only in their durations have the same ones.
- A command's rows share its charge equally, with the odd milliseconds going to the earliest, and their times add up to exactly that charge.
- Every millisecond from the first command to the last is counted once, in the right total: one of the four fates, undoing and redoing, time between commands, or idle gaps. The counts of actions and of idle gaps are exact.

**The ranking (rule 4)**
- Each tool that made an action is in it once, and no other is. Its time for each fate is that of its own actions, and its uses count its commands.
- The tools are in order of time lost and then of name, and their losses add up to the log's.

**Struggles (rules 5, 6, 9, 13 and 15)**
- The struggles are exactly those that rules 5, 6 and 15 give. None is missed or made up, and each try continues the right run.
- Rule 6 always knows whether a try's object is standing or gone, and when it went. That includes an object that was there before the log began, or that an edit brings back.
- When names are compared without their numbers, just the number is taken off.
- No struggle over creations has two tries that both survive, and no try is made while an earlier one of another name is standing. For a try of several rows, both go by its lead alone, so other rows may survive from more than one try.
- Each try comes within 30 minutes of the one before. No command is in two struggles, or twice in one.
- A struggle's cost, its kept try and the size of its largest try are those that rules 5 and 15 give.

**The timeline**
- Commands and gaps lie end to end, in order, and each command is at least three seconds wide. Time between commands has its full length, just before the command.
- Each point along it belongs to the command that's there or, in a gap, to the next one.
- Zooming and dragging never go past either end of the length that the page gives for the timeline.
- An undone command hangs one level below the command that it was made on top of. Every other creation, edit and deletion stays on the trunk. Undos and redos can hang below it too, and their level is only tested.

### Where the proofs stop

They begin once a file has been read into rows, and end at the figures, before any is rounded or drawn. Working out each action's fate and time is proved to finish without a crash. The rest is proved to be right whenever it gives an answer, but not to always give one.

The proofs go by the rules as rules/editor.stet and rules/tries.stet restate them, and those could have a slip. So tests also compare the fates and the struggles with separate, simple models, on generated logs with batches and without.

### Only tested

- **Reading a file is tested.** That covers the 10 MB limit, rules 10 and 11, the batch column and the line that's named for a second tool, how a duration is written, and the property of an edit that names none. Generated logs are read back, with zones on any of their rows, and refused with one bad line put anywhere. None loses a line to two stray quotes, in its header or below, and none is told that its header lacks a column that it has, whatever separators its rows hold.
- **The plan's objects and their count are tested.** Both are compared with a plain editor's after each command, and the limit on each kind is tried on generated logs.
- **The plan is tested far from the origin.** Random plans are moved by up to 900 billion and measured on the screen, and a script compares pictures of one plan in five places, and clicks it.
- **The rest of the timeline is tested.** That includes that a mark is as wide as its time, its fates' proportions, the times on the ruler, and which command a click picks.
- **A picked row's story and the downloaded CSV are tested.**
- **All that the page shows is tested,** including that it passes on the right log and idle limit, pools several logs and sorts its tables. Page tests read back the figures against answers worked out by hand, and one has the example above. A script checks, from 390 to 1400 pixels, that both tables and a command's rows show every figure and a whole scrollbar. Another checks, from 390 to 1700, that a picked name covers nothing in a panel's header, and that its × can be pressed.
- **Speed is tested.** Four scripts open logs of up to 10 MB, and none may take five times as long as a plain log of that size.

That a log is never sent or saved is partly checked by the compiler. package.stet bars the page's code from requests, links, connections to other computers or tabs, sharing, cookies and the browser's storage. Only the viewer that shows the help's samples may use the clipboard, and only the ranking's panel may download a file. That doesn't cover the style sheets, or what's copied or downloaded.

## The code

    stet test             # runs the tests, which need Chromium
    stet test --scripts   # also runs the scripts in test/ on the built page
    stet prove            # proves the claims
    stet release          # writes the site to site/dist

The page is in site/src, where app.stet puts it together and words.stet writes times, shares and names for people to read. A log passes through reading/, rules/ and timeline/, which have no vars or views, and then through state/ and views/. A module's tests and styles are beside it, under the same name.

A *row* is one creation, edit, deletion, undo or redo, and a *step* is a row with its fate and its time. A *command* is one row or several. A row is known by a `RowPosition`, and a command by a `CommandNumber`, which is a type of its own so that the two can't be mixed up. Apart from commands.stet, the files in rules/ know a command by the row that it starts at.

**reading/ turns a file into rows.**

| File | What it does |
|-|-|
| recording.stet | It reads a whole file, or says which line is bad. |
| separators.stet, line_ends.stet | They find where cells and lines end. |
| header.stet, record.stet | They read the header, and one row. |
| stamps.stet, durations.stet | They read times with their zones, and durations. |
| stray_quotes.stet | It finds a quote that has swallowed a command. |

**rules/ works out the figures.**

| File | What it does |
|-|-|
| log.stet, shape.stet | They define a row, a log and an outline. |
| history.stet, fates.stet, charges.stet | They replay the undo stack, judge each action, and time each command. |
| steps.stet, commands.stet | They join each row to those answers, and gather the rows into commands. |
| totals.stet, ranking.stet, story.stet | They add up the time, rank the tools, and tell what happened to one action. |
| passages.stet | It says which actions made an object come or go, for the plan and for rule 6. |
| model.stet | It works out what the plan draws and counts. |
| struggles.stet, runs.stet | They put each try in a run, and keep the long runs as struggles. |
| edit_runs.stet, creation_runs.stet | They say which run an edit continues, and which a creation does. |
| open_runs.stet | It applies rule 6 without looking at every run. traffic.stet says what came and went, lineup.stet keeps the runs in order, lookout.stet says which have a try standing, and names.stet takes the number off a name. |
| editor.stet, tries.stet | They restate the rules for the claims, and never run. |
| The files that end in _proof | They hold lemmas, and never run either. |

The restated rules and the tests' plain models have their own copies of the limits, on purpose. Keep them apart from the code that they check.

**timeline/ lays the commands out.** axis.stet puts them end to end, viewport.stet says which stretch shows, and frame.stet turns that into pixels. scene.stet places the marks, columns.stet stands in for them from far away, and ruler.stet and brackets.stet add the times and the struggles.

**state/ has what the page remembers.** study.stet has the open logs and all that's worked out from them, and opening.stet adds a file to those. player.stet has the picked command, spotlight.stet the picked tool or struggle, and camera.stet the zoom. session.stet makes the changes that touch several of these, and hotkeys.stet takes the keys.

**views/ draws it.** masthead.stet, summary.stet, timeline.stet, plan.stet, tools.stet, struggle_list.stet and help.stet are the page's parts. The timeline's panel holds chart.stet, transport.stet and inspector.stet, and tally_bar.stet is the bar of four fates.

**samples/ has the three made-up logs.** samples.stet lists them. Two are CSV files, and library.stet has architect.stet simulate the third, with toolbox.stet and sketch.stet.

**The tests share three files.** rules/logs.tests writes rows, often by `script`, reading/log_files.tests writes rows as a file, and views/visits.tests opens a file on the page. Outside site/src, the scripts in test/ check what takes the built page: large logs, many widths and pictures. They drive it by support/chromium.mjs, and support/large_logs.mjs writes and judges the large ones. proofs/found/ keeps the proofs that took a long search.

The page uses Stet's look, data_table, tree_view, code_view, gestures, uploads, icons, dialog, toasts, tooltips and shortcuts. It leaves out extra/zoomable, which magnifies a picture both ways: the timeline zooms only in time and is laid out afresh at each scale, so it uses extra/gestures. A command's rows are in a flat tree_view and not a data_table, since that's one stop for the Tab key, and scrolls to the row that's picked.
