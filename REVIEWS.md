# Reviews

## 2027-01-09, of commit e7becec

Three bugs were found. The fates, times, ranking and struggles were right for every well-formed log that was tried.

### What was tried

All of it was on the built page, in Chromium.

- 1,940 random logs with batches, durations, ties and gaps at the limits, under each idle limit. A separate model of README.md's rules agreed with the page on the ranking and its download, the uncharged time, 1,281 struggles, and each command's time, fates and caption.
- About 70 odd files: other separators, stray quotes, repeated headers, zones, the years 0 and 9999, badly written durations, and names such as `__proto__` and `=1+1`.
- 6,000 random clicks, keys, zooms and resizes, with logs opened twice, switched and closed, also during a replay. Nothing panicked.
- Seven logs of 8 to 10 MB, which opened in 1 to 5 s. The slowest thing was 8.5 s, to pick a command that was undone and redone 195,000 times.
- Outlines near the origin and in survey coordinates.

### Bugs, worst first

**1. The plan leaves out objects that are far from the origin, or is blank.** A model that's placed on a survey grid has such coordinates. These are UTM meters:

```csv
time,action,tool,object,shape
2027-01-04 09:00:00,create,Wall,Wall 1,wall 500000 5400000 500006 5400000 500006 5400004
2027-01-04 09:00:10,create,Stair,Stair 1,line 500001 5400001 500002 5400001
2027-01-04 09:00:20,create,Column,Column 1,area 500004 5400002 500004.2 5400002 500004.2 5400002.2 500004 5400002.2
```

- *Right:* all three are drawn, as they are with 500000 taken from each x and 5400000 from each y. They all survive, the log is accepted, and README.md sets no limit on coordinates.
- *Seen:* only the wall is drawn, and it's squashed. In millimeters, with every number 1,000 times as large, the plan is blank. Both times the caption says "3 objects standing, and 0 thrown away.", and there's no warning. It takes a screenshot to see this, since the outlines are all in the document.

**2. A log with bad rows is refused at the wrong line, for a reason that's false.** A recorder that doesn't quote its names gives this:

```csv
time,action,tool,object,shape
2027-01-04 09:00:00,create,Wall,Wall 1,wall 0 0 1 1; line 1 1 2 2
2027-01-04 09:00:10,create,Wall,Wall 2, north,wall 0 0 1 1; line 1 1 2 2
2027-01-04 09:00:20,create,Wall,Wall 3, south,wall 0 0 1 1; line 1 1 2 2
```

- *Right:* "At line 3, it has more cells than the header." That's the first bad line, and a log with just one such row is refused in those words.
- *Seen:* "At line 1, the header has no “time” column." The header has one, so nobody could mend the file from that. It's the same with 22 more good rows below.

**3. A stray quote in the header swallows the first command, with no warning.** This is rare, since it needs a spare last column and an inch mark in the first row.

```csv
time,action,tool,object,"note
2027-01-04 09:00:00,create,Pipe,Pipe 1,6"
2027-01-04 09:00:10,create,Wall,Wall 1
2027-01-04 09:00:20,create,Wall,Wall 2
```

- *Right:* the log is refused, as it is when the same two quotes join two rows (rule 10). README.md said that no line is lost to two stray quotes.
- *Seen:* it opens with 2 actions and 10 s of editing. Pipe 1 and its tool are gone.

### For the owner to decide

None of these is counted as a bug. All but the second are in README.md. Each log begins by creating Slab at 09:00:00, unless it says otherwise.

1. **Should a duration over the idle limit be charged?** Stair 1 at 09:06:00 with duration 301, an undo, Door 1 at 09:06:15 with duration 10, and an undo. Door leads the ranking with 10 s, Stair lost nothing, and its work is called an idle gap of 6 min. So the slowest tools can look the best. The ticket says that a command with a duration takes that long.
2. **Should a log that's the start of another be pooled with it?** Wall 1 at 09:01:00 and an undo, opened beside a later copy with one more row. "All 2 logs" says that Wall lost 2 min in 2 uses, though it was 1 min in 1. Only an exact copy is noticed, so a volunteer who sends a growing log twice is counted twice.
3. **Should small moves count as waste?** Five edits of Desk by Move, 10 s apart, are a struggle that cost 40 s, and Move loses 80% of its time. If each move built on the last, none was wasted (rule 8).
4. **Should a selection in another order be the same try?** Move [Desk, Chair], Move [Chair, Desk], Move [Desk, Chair] has no struggle (rule 15).
5. **Should the page warn of an undo that has nothing to take back?** A log of just Wall 1, undo, undo, redo has Wall 1 standing. The redo may have restored older work, and only picking the second undo hints at that (rule 2).

The two slow kinds of log in README.md took 9 s and 5 s, with 3,000 of each thing. Neither looks like an architect's work.
