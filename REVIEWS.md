# Reviews

The owner has answered both reviews below. Five of their bugs are fixed. The sixth, that many logs open slowly, is among README.md's limits, and on all nine questions the page stays as it is.

## 2027-01-09, of commit e7becec

Three bugs were found. The fates, times, ranking and struggles were right for every well-formed log that was tried.

### What was tried

All of it was on the built page, in Chromium.

- 1,940 random logs with batches, durations, ties and gaps at the limits, under each idle limit. A separate model of README.md's rules agreed with the page on the ranking and its download, the uncharged time, 1,281 struggles, and each command's time, fates and caption.
- About 70 odd files: other separators, stray quotes, repeated headers, zones, the years 0 and 9999, badly written durations, and names such as `__proto__` and `=1+1`.
- 6,000 random clicks, keys, zooms and resizes, with logs opened twice, switched and closed, also during a replay. Nothing panicked.
- Seven logs of 8 to 10 MB, which opened in 1 to 5 s. The slowest thing was 8.5 s, to pick a command that was undone and redone 195,000 times.
- Outlines near the origin and in survey coordinates.

### Bugs, worst first

**1. The plan leaves out objects that are far from the origin, or is blank.** A model that's placed on a survey grid has such coordinates. These are UTM meters:

```csv
time,action,tool,object,shape
2027-01-04 09:00:00,create,Wall,Wall 1,wall 500000 5400000 500006 5400000 500006 5400004
2027-01-04 09:00:10,create,Stair,Stair 1,line 500001 5400001 500002 5400001
2027-01-04 09:00:20,create,Column,Column 1,area 500004 5400002 500004.2 5400002 500004.2 5400002.2 500004 5400002.2
```

- *Right:* all three are drawn, as they are with 500000 taken from each x and 5400000 from each y. They all survive, the log is accepted, and README.md sets no limit on coordinates.
- *Seen:* only the wall is drawn, and it's squashed. In millimeters, with every number 1,000 times as large, the plan is blank. Both times the caption says "3 objects standing, and 0 thrown away.", and there's no warning. It takes a screenshot to see this, since the outlines are all in the document.

**2. A log with bad rows is refused at the wrong line, for a reason that's false.** A recorder that doesn't quote its names gives this:

```csv
time,action,tool,object,shape
2027-01-04 09:00:00,create,Wall,Wall 1,wall 0 0 1 1; line 1 1 2 2
2027-01-04 09:00:10,create,Wall,Wall 2, north,wall 0 0 1 1; line 1 1 2 2
2027-01-04 09:00:20,create,Wall,Wall 3, south,wall 0 0 1 1; line 1 1 2 2
```

- *Right:* "At line 3, it has more cells than the header." That's the first bad line, and a log with just one such row is refused in those words.
- *Seen:* "At line 1, the header has no “time” column." The header has one, so nobody could mend the file from that. It's the same with 22 more good rows below.

**3. A stray quote in the header swallows the first command, with no warning.** This is rare, since it needs a spare last column and an inch mark in the first row.

```csv
time,action,tool,object,"note
2027-01-04 09:00:00,create,Pipe,Pipe 1,6"
2027-01-04 09:00:10,create,Wall,Wall 1
2027-01-04 09:00:20,create,Wall,Wall 2
```

- *Right:* the log is refused, as it is when the same two quotes join two rows (rule 10). README.md said that no line is lost to two stray quotes.
- *Seen:* it opens with 2 actions and 10 s of editing. Pipe 1 and its tool are gone.

### For the owner to decide

None of these is counted as a bug. All but the second are in README.md. Each log begins by creating Slab at 09:00:00, unless it says otherwise.

1. **Should a duration over the idle limit be charged?** Stair 1 at 09:06:00 with duration 301, an undo, Door 1 at 09:06:15 with duration 10, and an undo. Door leads the ranking with 10 s, Stair lost nothing, and its work is called an idle gap of 6 min. So the slowest tools can look the best. The ticket says that a command with a duration takes that long.
2. **Should a log that's the start of another be pooled with it?** Wall 1 at 09:01:00 and an undo, opened beside a later copy with one more row. "All 2 logs" says that Wall lost 2 min in 2 uses, though it was 1 min in 1. Only an exact copy is noticed, so a volunteer who sends a growing log twice is counted twice.
3. **Should small moves count as waste?** Five edits of Desk by Move, 10 s apart, are a struggle that cost 40 s, and Move loses 80% of its time. If each move built on the last, none was wasted (rule 8).
4. **Should a selection in another order be the same try?** Move [Desk, Chair], Move [Chair, Desk], Move [Desk, Chair] has no struggle (rule 15).
5. **Should the page warn of an undo that has nothing to take back?** A log of just Wall 1, undo, undo, redo has Wall 1 standing. The redo may have restored older work, and only picking the second undo hints at that (rule 2).

The two slow kinds of log in README.md took 9 s and 5 s, with 3,000 of each thing. Neither looks like an architect's work.

## 2027-01-09, a second review, of commit 7afb238

Three more bugs were found, and none changes a fate, a time or the ranking. This review looked where the first didn't, so it didn't check those rules again. No code has changed since, and the three bugs above are still open.

### What was tried

All of it was on the built page, in Chromium.

- The mouse, keys and touch, sent as a person's would be: each of the primer's marks, the library's brackets, a pinch, a drag that ends on the plan, and keys in the help, the slider and a command's rows.
- The ruler against the log's own times, in 1,200 views of 150 random logs with zones and durations, folded and not. No time or day's name disagreed with the command under it.
- Both tables sorted each way by every column, and a list of 890 struggles scrolled from end to end.
- Many logs at once: 300 of 0.5 MB, 30 of 8 MB, and 15 bad ones among 15 good, each of which got its own message. Also a folder, the page's own download, and a file that's mended and chosen again.
- 29 files with odd encodings, line ends, quotes and time stamps. Each was read or refused, and none lost a row.
- Screenshots of the plan in five units, of long names, of dark mode, and of a picked struggle at several widths.

### Bugs, worst first

**1. A picked struggle's name runs under the timeline's controls, and its × works another control.** In a window that's 1024 or 390 pixels wide, open the page, and pick the struggle "Curtain wall 22 to Curtain wall 27". Then press the × after its name, above the timeline.

- *Right:* the name and "Fold idle gaps" can both be read, and the × puts the struggle away, as at 1280 pixels.
- *Seen:* the two are printed over each other, and the switch's label covers the ×. Pressing it, at 390, unfolds the idle gaps and leaves the struggle picked. The name reaches the switch for all 36 of the sample's struggles at 1024, and for 33 at 390.

Longer names do it in a wide window too. At 1440 pixels, this struggle's × is under the "All" button:

```csv
time,action,tool,object
2027-01-04 09:00:30,create,Wall,Basic Wall: Exterior Brick 350mm [41231]
2027-01-04 09:00:35,undo
2027-01-04 09:01:00,create,Wall,Basic Wall: Exterior Brick 350mm [41232]
2027-01-04 09:01:05,undo
2027-01-04 09:01:30,create,Wall,Basic Wall: Exterior Brick 350mm [41233]
2027-01-04 09:01:35,undo
```

**2. Opening many logs takes minutes if the ranking already covers all logs.** A vendor with 200 volunteers has such a pile. Each log here is 400 KB, with 10,000 rows 5 s apart: Wall creates Wall 0, Move edits it three times, and so on to Wall 2499. Each starts a second later than the last, so that none is a copy. Turn on "All 3 logs", and drop all 200 on the page.

- *Right:* about 17 s. That's what it takes to drop them first and turn the switch on afterward, for the same ranking.
- *Seen:* 2 min 13 s. With 300 mixed logs of that length it was over 7 min, against a minute and a half, on a busier machine. Each log took longer than the one before.

**3. With 1,500 outlines standing, the plan shows no lost work, and its caption says what's false.** Create Chair 0 to Chair 1499, each with an outline. Then create Stair 1, Stair 2 and Stair 3, with outlines, and undo each at once. Leave "Lost work" on.

- *Right:* the three stairs are ghosts, since README.md says that lost work is left as ghosts, and they're the latest things drawn. Or else the caption says that lost work is left out.
- *Seen:* no stair is drawn, but Chair 0, the oldest of all, is. The caption ends "Only the latest 1,500 are shown." Picking the stairs' struggle draws Stair 3 alone, without the two tries before it. README.md doesn't mention the limit.

### For the owner to decide

None of these is counted as a bug.

1. **Should lost work set the plan's scale?** In a room of 8 by 5, Move sends Desk to x = 50001 by a slip, and it's undone. "The final design" is then a dot, even with "Lost work" off, and the plan can't be zoomed.
2. **Should a click on a hanging branch pick that branch?** With the whole library showing, a click on each of the 95 red dots picked an undone command 31 times, and a surviving one 38 times. A click goes by its time alone, and a dot stands for several minutes.
3. **Should a tooltip take a click?** In the primer, at 1440 pixels, rest on Door 2's mark and move to the undo before it. The tooltip covers that mark, and the first click picks nothing. A second one works.
4. **Should full-width digits be part of a name's number?** 壁１, undo, 壁２, undo, 壁３ has no struggle, though Wall 1, Wall 2 and Wall 3 would be one. Rule 6 says "digits", and only 0 to 9 count.
