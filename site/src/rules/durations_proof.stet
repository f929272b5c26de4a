// What a duration does to a command's time, and all that it leaves alone. Nothing here runs.
import ./charges { gap_before }
import ./editor
import ./fates { Verdict }
import ./history
import ./log { Log, Millis, Row, end_of, is_joined, start_of }
import ./steps
import ./struggles
import ./tries

// A command whose duration is blank has the whole of its gap, or none of it if that's idle. So a
// log with no durations has no time between commands.
pub proof fn blank_takes_the_gap(log: Log, idle_limit: Millis, start: Size) {
  require start < log.rows.size and not is_joined(log.rows, start)
  require log.rows[end_of(log.rows, start) - 1].duration is none

  spec own = steps.of(log, idle_limit)[start..end_of(log.rows, start)]
  spec gap = gap_before(log, start)
  claim own.sum(step => step.work) == if gap > idle_limit { 0 } else { gap }
  claim own[0].idle == if gap > idle_limit { gap } else { 0 }
  claim every step in own { step.between == 0 }
  claim every step in own[1..] { step.idle == 0 }
}

// Nobody is blamed for time before the tool was picked up, for another command's time, or for a
// break that the tool was held through. Nor is a duration that could be charged ever cut short.
pub proof fn duration_is_fair(log: Log, idle_limit: Millis, start: Size, duration: Millis) {
  require start < log.rows.size and not is_joined(log.rows, start)
  require log.rows[end_of(log.rows, start) - 1].duration == duration

  spec work = steps.of(log, idle_limit)[start..end_of(log.rows, start)].sum(step => step.work)
  spec gap = gap_before(log, start)
  claim work <= duration and work <= gap and work <= idle_limit
  claim if duration > idle_limit and gap > idle_limit { work == 0 }
  claim if duration <= idle_limit and duration <= gap { work == duration }
}

spec fn differ_only_in_durations(a: [Row], b: [Row]) -> Bool {
  a.size == b.size and every i, row in a { identical(b[i], Row { ..row, duration: b[i].duration }) }
}

// A duration never changes a row's fate, or which row ended it.
pub proof fn same_fate(a: Log, b: Log, idle_limit: Millis, position: Size) {
  require differ_only_in_durations(a.rows, b.rows) and position < a.rows.size

  spec (ours, theirs) = (steps.of(a, idle_limit), steps.of(b, idle_limit))
  claim ours[position].verdict == theirs[position].verdict

  spec undone_in_a = history.replay(a.rows).undone_rows(a.rows)
  spec undone_in_b = history.replay(b.rows).undone_rows(b.rows)
  same_undoing(a.rows, b.rows)
  prove every i in 0..a.rows.size { ours[i].target_row == theirs[i].target_row }
  prove ours[position].start_row == theirs[position].start_row
  prove every i in 0..a.rows.size { (undone_in_a[i] is none) == (undone_in_b[i] is none) }
  if ours[position].verdict is some(one) and theirs[position].verdict is some(other) {
    if undone_in_a[position] is none {
      same_ending(a.rows, b.rows, undone_in_a, undone_in_b, position, one, other)
    } else {
      prove one is :undone(_) and other is :undone(_)
    }
  }
}

// Nor does it change which tries make a struggle.
pub proof fn same_struggles(a: Log, b: Log, idle_limit: Millis) {
  require differ_only_in_durations(a.rows, b.rows)

  spec (first, second) = (steps.of(a, idle_limit), steps.of(b, idle_limit))
  claim if struggles.find(first) returns ours {
    if struggles.find(second) returns theirs {
      ours.map(struggle => struggle.attempts) == theirs.map(struggle => struggle.attempts)
    }
  }

  same_runs(a.rows, b.rows, a.rows.size)
}

// An action that isn't undone is ended by the same row, if the same rows are undone.
proof fn same_ending(
  a: [Row],
  b: [Row],
  undone_in_a: [Size?],
  undone_in_b: [Size?],
  action: Size,
  one: Verdict,
  other: Verdict,
) {
  require differ_only_in_durations(a, b) and action < a.size
  require undone_in_a.size == a.size and undone_in_b.size == a.size and undone_in_a[action] is none
  require every i in 0..a.size { (undone_in_a[i] is none) == (undone_in_b[i] is none) }
  require fates.is_fair(a, undone_in_a, action, one)
    and fates.is_fair(b, undone_in_b, action, other)
  claim one == other
}

proof fn same_undoing(a: [Row], b: [Row]) {
  require differ_only_in_durations(a, b)
  claim every i in 0..a.size {
    start_of(a, i) == start_of(b, i)
      and editor.target(a, i) == editor.target(b, i)
      and editor.is_in_force(a, i, a.size) == editor.is_in_force(b, i, b.size)
  }

  same_commands(a, b)
}

// The lemmas below follow the rules' own definitions, none of which looks at a duration.
proof fn same_commands(a: [Row], b: [Row]) {
  require differ_only_in_durations(a, b)
  claim every i in 0..a.size {
    start_of(a, i) == start_of(b, i) and end_of(a, i) == end_of(b, i)
  }
}

proof fn same_editor(a: [Row], b: [Row], now: Size) {
  require differ_only_in_durations(a, b) and now <= a.size
  claim every i in 0..now + 1 { editor.at(a, i) == editor.at(b, i) }

  if now > 0 { same_editor(a, b, now - 1) }
}

proof fn same_model(a: [Row], b: [Row], object: Text, now: Size) {
  require differ_only_in_durations(a, b) and now <= a.size
  claim editor.stands(a, object, now) == editor.stands(b, object, now)

  same_commands(a, b)
}

proof fn same_departure(a: [Row], b: [Row], object: Text, now: Size) {
  require differ_only_in_durations(a, b) and now <= a.size
  claim editor.moment(a, now) == editor.moment(b, now)
  claim editor.last_stood(a, object, now) == editor.last_stood(b, object, now)

  if now > 0 {
    same_departure(a, b, object, now - 1)
    same_commands(a, b)
    same_editor(a, b, now)
    prove every i in 0..a.size + 1 {
      editor.stands(a, object, i) == editor.stands(b, object, i)
    } by {
      same_model(a, b, object, i)
    }

    prove editor.last_beat(a, object, now - 1) == editor.last_beat(b, object, now - 1)
  }
}

proof fn same_choice(a: [Row], b: [Row], runs: [[Size]], now: Size) {
  require differ_only_in_durations(a, b) and now < a.size
  claim tries.continued(a, runs, now) == tries.continued(b, runs, now)

  prove every object: Text {
    editor.stands(a, object, now) == editor.stands(b, object, now)
      and editor.last_stood(a, object, now) == editor.last_stood(b, object, now)
  } by {
    same_model(a, b, object, now)
    same_departure(a, b, object, now)
  }

  prove every run in runs {
    tries.repeats(a, runs, run, now) == tries.repeats(b, runs, run, now)
      and tries.replaces(a, runs, run, now) == tries.replaces(b, runs, run, now)
  }
}

proof fn same_runs(a: [Row], b: [Row], now: Size) {
  require differ_only_in_durations(a, b) and now <= a.size
  claim tries.runs_before(a, now) == tries.runs_before(b, now)

  if now > 0 {
    same_runs(a, b, now - 1)
    same_choice(a, b, tries.runs_before(a, now - 1), now - 1)
  }
}
