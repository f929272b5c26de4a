// Why OpenRuns gives the answer that rule 6 gets by looking at every run.
part of creation_runs

// `creations` knows where each run of creations ends, and has no other runs.
spec fn has_creations(rows: [Row], all: [Run], creations: OpenRuns) -> Bool {
  (every run, end in creations.ends {
    run < all.size
      and end.place.attempt == tries.latest(all[run])
      and rows.get(end.place.attempt) is some(latest)
      and latest.verb == :create
      and latest.object == end.place.name
      and latest.at == end.at
  })
    and every run, attempts in all {
      if rows.get(tries.latest(attempts))?.verb == some(Verb.create) { creations.ends.has(run) }
    }
}

// It knows the names of their tries too.
spec fn has_tries(rows: [Row], all: [Run], creations: OpenRuns) -> Bool {
  every run: Size {
    every name: Text {
      creations.lookout.has_try(run, name)
        == (creations.ends.has(run)
          and run < all.size
          and any attempt in all[run] { attempt < rows.size and rows[attempt].object == name })
    }
  }
}

// `gone` has no object that's in the model, and has every other that was a try. It says when each
// went.
spec fn knows_the_gone(rows: [Row], now: Size, creations: OpenRuns) -> Bool {
  require now <= rows.size

  gone = creations.lineup.gone
  (every name, went in gone {
    not editor.stands(rows, name, now) and went == editor.last_stood(rows, name, now)
  })
    and every run: Size {
      every name: Text {
        if creations.lookout.has_try(run, name) { gone.has(name) or editor.stands(rows, name, now) }
      }
    }
}

// It knows of no objects but those with these names.
spec fn follows_only(names: Set<Text>, creations: OpenRuns) -> Bool {
  (every name, _ in creations.lineup.gone { names.has(name) }) and every run: Size {
    every name: Text { names.has(name) or not creations.lookout.has_try(run, name) }
  }
}

// The news brings it up to date.
proof fn catches_up(
  rows: [Row],
  told: Size,
  now: Size,
  names: Set<Text>,
  news: News,
  before: OpenRuns,
  after: OpenRuns,
) {
  require told <= now <= rows.size and traffic.is_news(rows, names, told, now, news)
  require knows_the_gone(rows, told, before) and follows_only(names, before)
  require after.has_same_tries(before)
  require every name: Text {
    after.lineup.gone.get(name)
      == if news.get(name) is some(went) { went } else { before.lineup.gone.get(name) }
  }

  claim knows_the_gone(rows, now, after) and follows_only(names, after)
}

// It's still up to date once it has added a creation.
proof fn keeps_up(rows: [Row], now: Size, run: Size, before: OpenRuns, after: OpenRuns) {
  require now < rows.size and rows[now].verb == :create and knows_the_gone(rows, now, before)
  require open_runs.is_added(before, run, rows[now], now, after)
  claim knows_the_gone(rows, now + 1, after)

  editor.takes_effect(rows, now)
}

// A run fits a creation just when rule 6.1 or 6.2 looks at it.
proof fn fits_the_rule(rows: [Row], now: Size, all: [Run], creations: OpenRuns, run: Size) {
  require now < rows.size and rows[now].verb == :create and run < all.size
  require creations.clock <= rows[now].at and are_runs(now, all)
  require has_creations(rows, all, creations) and has_tries(rows, all, creations)
  require knows_the_gone(rows, now, creations)
  claim (creations.ends.get(run) is some(end) and creations.fits(end, rows[now]))
    == (tries.could_repeat(rows, all[run], now) or tries.could_replace(rows, all[run], now))
}

// Rule 6.
proof fn finds_the_creation(rows: [Row], now: Size, all: [Run], creations: OpenRuns, found: Size?) {
  require now < rows.size and rows[now].verb == :create
  require creations.clock <= rows[now].at and are_runs(now, all) and share_nothing(all)
  require has_creations(rows, all, creations) and has_tries(rows, all, creations)
  require knows_the_gone(rows, now, creations)
  require creations.is_best(found, rows[now], editor.moment(rows, now))
  claim tries.continued(rows, all, now) == found

  prove every run in 0..all.size {
    (creations.ends.get(run) is some(end) and creations.fits(end, rows[now]))
      == (tries.could_repeat(rows, all[run], now) or tries.could_replace(rows, all[run], now))
  } by {
    fits_the_rule(rows, now, all, creations, run)
  }

  prove every name, went in creations.lineup.gone {
    every other, other_went in creations.lineup.gone { other == name or other_went != went }
  } by {
    if other != name { editor.go_one_at_a_time(rows, name, other, now) }
  }

  if found is some(run) {
    prove every other in 0..all.size {
      other == run or tries.latest(all[other]) != tries.latest(all[run])
    }

    // A namesake would have come first, so if this isn't one, rule 6.1 finds nothing.
    if creations.ends[run].place.name == rows[now].object {
      prove tries.repeats(rows, all, all[run], now)
    } else {
      prove every other in all { not tries.could_repeat(rows, other, now) }
      prove tries.replaces(rows, all, all[run], now)
      prove every other in 0..run { not tries.replaces(rows, all, all[other], now) }
    }
  }
}
