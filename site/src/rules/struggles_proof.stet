// Why the tables in `runs` give the answers that rules 5 and 6 get by looking at every run.
part of struggles

// The time of the row before `now`, or of the first.
spec fn clock(rows: [Row], now: Size) -> Int { rows.get(max(now - 1, 0))?.at else 0 }

// Each run has some attempts, which were all made before `now`.
spec fn are_runs(now: Size, all: [List<Size>]) -> Bool {
  every attempts in all {
    attempts.size > 0 and every attempt in attempts { attempt < now }
  }
}

// Each entry is where a run of edits ends, and is under the goal of that run's latest attempt.
spec fn are_ends(rows: [Row], all: [List<Size>], edits: Map<Goal, End>) -> Bool {
  every goal, end in edits {
    end.run < all.size
      and rows.get(tries.latest(all[end.run])) is some(edit_made)
      and edit_made.verb == :modify
      and (edit_made.object, edit_made.property) == goal
      and edit_made.at == end.at
  }
}

// Each run of edits that could still be continued at `time` is under its latest attempt's goal.
spec fn has_open_edits(rows: [Row], all: [List<Size>], edits: Map<Goal, End>, time: Int) -> Bool {
  every run, attempts in all {
    if rows.get(tries.latest(attempts)) is some(latest) and latest.verb == :modify {
      time - latest.at > 1_800_000 or edits.get((latest.object, latest.property))?.run == run
    }
  }
}

// `creations` knows where each run of creations ends, and has no other runs.
spec fn has_creations(rows: [Row], all: [List<Size>], creations: OpenRuns) -> Bool {
  (every run, end in creations.ends {
    run < all.size
      and end.place.attempt == tries.latest(all[run])
      and rows.get(end.place.attempt) is some(latest)
      and latest.verb == :create
      and latest.object == end.place.name
      and latest.at == end.at
  })
    and every run, attempts in all {
      if rows.get(tries.latest(attempts))?.verb == some(Verb.create) { creations.ends.has(run) }
    }
}

// It knows the names of their tries too.
spec fn has_tries(rows: [Row], all: [List<Size>], creations: OpenRuns) -> Bool {
  every run: Size {
    every name: Text {
      creations.lookout.has_try(run, name)
        == (creations.ends.has(run)
          and run < all.size
          and any attempt in all[run] { attempt < rows.size and rows[attempt].object == name })
    }
  }
}

// `gone` has no object that's in the model, and has every other that was a try. It says when each
// went.
spec fn knows_the_gone(rows: [Row], now: Size, creations: OpenRuns) -> Bool {
  require now <= rows.size

  gone = creations.lineup.gone
  (every name, went in gone {
    not editor.stands(rows, name, now) and went == editor.last_stood(rows, name, now)
  })
    and every run: Size {
      every name: Text {
        if creations.lookout.has_try(run, name) { gone.has(name) or editor.stands(rows, name, now) }
      }
    }
}

// It knows of no objects but those with these names.
spec fn follows_only(names: Set<Text>, creations: OpenRuns) -> Bool {
  (every name, _ in creations.lineup.gone { names.has(name) }) and every run: Size {
    every name: Text { names.has(name) or not creations.lookout.has_try(run, name) }
  }
}

// The news brings it up to date.
proof fn catches_up(
  rows: [Row],
  told: Size,
  now: Size,
  names: Set<Text>,
  news: News,
  before: OpenRuns,
  after: OpenRuns,
) {
  require told <= now <= rows.size and traffic.is_news(rows, names, told, now, news)
  require knows_the_gone(rows, told, before) and follows_only(names, before)
  require after.has_same_tries(before)
  require every name: Text {
    after.lineup.gone.get(name)
      == if news.get(name) is some(went) { went } else { before.lineup.gone.get(name) }
  }

  claim knows_the_gone(rows, now, after) and follows_only(names, after)
}

// It's still up to date once it has added a creation.
proof fn keeps_up(rows: [Row], now: Size, run: Size, before: OpenRuns, after: OpenRuns) {
  require now < rows.size and rows[now].verb == :create and knows_the_gone(rows, now, before)
  require open_runs.is_added(before, run, rows[now], now, after)
  claim knows_the_gone(rows, now + 1, after)

  editor.takes_effect(rows, now)
}

// Rule 5, for an edit.
proof fn finds_the_edit(
  rows: [Row],
  now: Size,
  all: [List<Size>],
  edits: Map<Goal, End>,
  time: Int,
) {
  require now < rows.size and rows[now].verb == :modify and time <= rows[now].at
  require are_runs(now, all) and are_ends(rows, all, edits)
  require has_open_edits(rows, all, edits, time)
  claim tries.continued(rows, all, now)
    == if edits.get((rows[now].object, rows[now].property)) is some(end)
        and rows[now].at - end.at <= 1_800_000 {
          some(end.run)
        } else {
          none
        }
}

// A run fits a creation just when rule 6.1 or 6.2 looks at it.
proof fn fits_the_rule(rows: [Row], now: Size, all: [List<Size>], creations: OpenRuns, run: Size) {
  require now < rows.size and rows[now].verb == :create and run < all.size
  require creations.clock <= rows[now].at and are_runs(now, all)
  require has_creations(rows, all, creations) and has_tries(rows, all, creations)
  require knows_the_gone(rows, now, creations)
  claim (creations.ends.get(run) is some(end) and creations.fits(end, rows[now]))
    == (tries.could_repeat(rows, all[run], now) or tries.could_replace(rows, all[run], now))
}

// Rule 6.
proof fn finds_the_creation(
  rows: [Row],
  now: Size,
  all: [List<Size>],
  creations: OpenRuns,
  found: Size?,
) {
  require now < rows.size and rows[now].verb == :create
  require creations.clock <= rows[now].at and are_runs(now, all) and share_nothing(all)
  require has_creations(rows, all, creations) and has_tries(rows, all, creations)
  require knows_the_gone(rows, now, creations)
  require creations.is_best(found, rows[now], editor.moment(rows, now))
  claim tries.continued(rows, all, now) == found

  prove every run in 0..all.size {
    (creations.ends.get(run) is some(end) and creations.fits(end, rows[now]))
      == (tries.could_repeat(rows, all[run], now) or tries.could_replace(rows, all[run], now))
  } by {
    fits_the_rule(rows, now, all, creations, run)
  }

  prove every name, went in creations.lineup.gone {
    every other, other_went in creations.lineup.gone { other == name or other_went != went }
  } by {
    if other != name { editor.go_one_at_a_time(rows, name, other, now) }
  }

  if found is some(run) {
    prove every other in 0..all.size {
      other == run or tries.latest(all[other]) != tries.latest(all[run])
    }

    // A namesake would have come first, so if this isn't one, rule 6.1 finds nothing.
    if creations.ends[run].place.name == rows[now].object {
      prove tries.repeats(rows, all, all[run], now)
    } else {
      prove every other in all { not tries.could_repeat(rows, other, now) }
      prove tries.replaces(rows, all, all[run], now)
      prove every other in 0..run { not tries.replaces(rows, all, all[other], now) }
    }
  }
}

// The rules never give a run in which an earlier try stands beside a later one.
proof fn tries_are_apart(rows: [Row], now: Size) {
  require now <= rows.size
  claim every run in tries.runs_before(rows, now) {
    are_apart(rows, run) and are_alike(rows, now, run)
  }

  if now > 0 {
    tries_are_apart(rows, now - 1)
    spec before = tries.runs_before(rows, now - 1)
    if tries.is_lead(rows, now - 1) and tries.continued(rows, before, now - 1) is some(run) {
      stays_apart(rows, before[run], now - 1)
    }
  }
}

// The attempts were made before `now`, and are all creations, or all edits of one object.
spec fn are_alike(rows: [Row], now: Size, attempts: [Size]) -> Bool {
  require now <= rows.size

  attempts.last() is some(latest) and latest < now and every attempt in attempts {
    attempt < now
      and rows[attempt].verb == rows[latest].verb
      and (rows[latest].verb == :create or rows[attempt].object == rows[latest].object)
  }
}

// A run that's continued has no other try standing, and making one object brings no other back.
proof fn stays_apart(rows: [Row], run: [Size], now: Size) {
  require now < rows.size and rows[now].verb.is_action()
  require are_apart(rows, run) and are_alike(rows, now, run)
  require tries.could_repeat(rows, run, now) or tries.could_replace(rows, run, now)
  claim are_apart(rows, run + [now]) and are_alike(rows, now + 1, run + [now])

  editor.takes_effect(rows, now)
}

proof fn tries_are_leads(rows: [Row], now: Size) {
  require now <= rows.size
  claim every run in tries.runs_before(rows, now) {
    every attempt in run { tries.is_lead(rows, attempt) }
  }

  if now > 0 { tries_are_leads(rows, now - 1) }
}

proof fn one_lead_each(rows: [Row]) {
  claim every a in 0..rows.size {
    every b in 0..rows.size {
      if tries.is_lead(rows, a) and tries.is_lead(rows, b) {
        a == b or start_of(rows, a) != start_of(rows, b)
      }
    }
  }
}
