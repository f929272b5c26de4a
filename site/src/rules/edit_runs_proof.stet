// Why one table gives the answer that rule 5 gets by looking at every run.
part of edit_runs

// Each entry is where a run of edits ends, and is under the goal of that run's latest attempt.
spec fn are_ends(rows: [Row], all: [Run], edits: Map<Goal, LatestEdit>) -> Bool {
  every goal, end in edits {
    end.run < all.size
      and rows.get(tries.latest(all[end.run])) is some(edit_made)
      and edit_made.verb == :modify
      and (edit_made.object, edit_made.property) == goal
      and edit_made.at == end.at
  }
}

// Each run of edits that could still be continued at `time` is under its latest attempt's goal.
spec fn has_open_edits(rows: [Row], all: [Run], edits: Map<Goal, LatestEdit>, time: Int) -> Bool {
  every run, attempts in all {
    if rows.get(tries.latest(attempts)) is some(latest) and latest.verb == :modify {
      time - latest.at > 1_800_000 or edits.get((latest.object, latest.property))?.run == run
    }
  }
}

// Rule 5, for an edit.
proof fn finds_the_edit(
  rows: [Row],
  now: Size,
  all: [Run],
  edits: Map<Goal, LatestEdit>,
  time: Int,
) {
  require now < rows.size and rows[now].verb == :modify and time <= rows[now].at
  require are_runs(now, all) and are_ends(rows, all, edits)
  require has_open_edits(rows, all, edits, time)
  claim tries.continued(rows, all, now)
    == if edits.get((rows[now].object, rows[now].property)) is some(end)
        and rows[now].at - end.at <= 1_800_000 {
          some(end.run)
        } else {
          none
        }
}
