// Why the tables in `runs` give the answers that rules 5 and 6 get by looking at every run.
part of struggles

// A family's objects, in the order that they went.
spec fn Departures.queue(self, name: Str) -> [Text] { @went.get(name) else [] }

spec fn is_open(ends: Map<Goal, End>, goal: Goal, time: Int) -> Bool {
  ends.get(goal) is some(end) and time - end.at <= 1_800_000
}

spec fn can_follow(gone: Set<Text>, ends: Map<Goal, End>, object: Text, time: Int) -> Bool {
  gone.has(object) and is_open(ends, :object(object), time)
}

// The time of the command before `now`, or of the first.
spec fn clock(commands: [Command], now: Size) -> Int { commands.get(max(now - 1, 0))?.at else 0 }

// Each entry is where a run ends, and is under the goal of that run's latest attempt.
spec fn are_ends(commands: [Command], now: Size, all: [List<Size>], ends: Map<Goal, End>) -> Bool {
  every goal, end in ends {
    end.run < all.size
      and all[end.run].last() is some(latest)
      and latest < now <= commands.size
      and goal_of(commands[latest]) == goal
      and commands[latest].at == end.at
  }
}

// Each run that could still be continued at `time` is found under its latest attempt's goal.
spec fn has_open_runs(
  commands: [Command],
  now: Size,
  all: [List<Size>],
  ends: Map<Goal, End>,
  time: Int,
) -> Bool {
  every run, attempts in all {
    attempts.last() is some(latest)
      and latest < now <= commands.size
      and goal_of(commands[latest]) is some(goal)
      and (time - commands[latest].at > 1_800_000 or ends.get(goal)?.run == run)
  }
}

// `gone` has no object that's in the model, and has every other that ends a run.
spec fn knows_the_gone(
  commands: [Command],
  now: Size,
  gone: Set<Text>,
  ends: Map<Goal, End>,
) -> Bool {
  require now <= commands.size

  every object: Text {
    if editor.stands(commands, object, now) {
      not gone.has(object)
    } else {
      gone.has(object) or not ends.has(:object(object))
    }
  }
}

// The object is in the queue, and all that are after it there have been in the model since it went.
spec fn is_queued(commands: [Command], now: Size, queue: [Text], object: Text) -> Bool {
  require now <= commands.size

  any i in 0..queue.size {
    queue[i] == object and every j in i + 1..queue.size {
      tries.last_stood(commands, queue[j], now) > tries.last_stood(commands, object, now)
    }
  }
}

// Each object that could be followed at `time` is in its family's queue.
spec fn queues_the_gone(
  commands: [Command],
  now: Size,
  departures: Departures,
  ends: Map<Goal, End>,
  time: Int,
) -> Bool {
  require now <= commands.size

  every object: Text {
    if can_follow(departures.gone, ends, object, time) {
      is_queued(commands, now, departures.queue(family(object)), object)
    }
  }
}

// Rule 6.1, and its like for an edit.
proof fn finds_the_namesake(
  commands: [Command],
  now: Size,
  all: [List<Size>],
  ends: Map<Goal, End>,
  time: Int,
  goal: Goal,
) {
  require now < commands.size and goal_of(commands[now]) == goal and time <= commands[now].at
  require are_ends(commands, now, all, ends) and has_open_runs(commands, now, all, ends, time)
  claim all.find_where(run => tries.repeats(commands, tries.latest(run), now))
    == if is_open(ends, goal, commands[now].at) { some(ends[goal].run) } else { none }
}

// Rule 6.2.
proof fn finds_the_last_to_go(
  commands: [Command],
  now: Size,
  all: [List<Size>],
  ends: Map<Goal, End>,
  time: Int,
  departures: Departures,
) {
  require now < commands.size and time <= commands[now].at
  require are_ends(commands, now, all, ends) and has_open_runs(commands, now, all, ends, time)
  require knows_the_gone(commands, now, departures.gone, ends)
  require queues_the_gone(commands, now, departures, ends, time)

  spec queue = departures.queue(family(commands[now].object))
  spec found =
    queue.find_last_where(object => can_follow(departures.gone, ends, object, commands[now].at))
  claim all.find_where(run => tries.replaces(commands, all, tries.latest(run), now))
    == if commands[now].verb == :create and found is some(index) {
      some(ends[:object(queue[index])].run)
    } else {
      none
    }
}

// A command only takes entries off the end of a queue, and leaves all those of an object that can
// still be followed. The only new end that it gives an object is its own creation.
spec fn keeps_places(
  command: Command,
  before: Departures,
  ends_before: Map<Goal, End>,
  after: Departures,
  ends: Map<Goal, End>,
) -> Bool {
  identical(after.gone, before.gone) and every object: Text {
    (was, queue) = (before.queue(family(object)), after.queue(family(object)))
    queue.is_prefix_of(was)
      and if ends.has(:object(object)) and goal_of(command) != some(Goal.object(object)) {
        ends.get(:object(object)) == ends_before.get(:object(object))
          and (not can_follow(after.gone, ends, object, command.at)
            or every i in queue.size..was.size { was[i] != object })
      } else {
        true
      }
  }
}

// An object that comes is no longer gone. One that goes is, and joins the end of its family's
// queue.
spec fn is_recorded(before: Departures, passage: Passage?, after: Departures) -> Bool {
  (every object: Text {
    after.gone.has(object)
      == (passage == some(Passage.went(object))
        or (before.gone.has(object) and passage != some(Passage.came(object))))
  })
    and every name: Text {
      after.queue(name)
        == if passage is some(:went(object)) and family(object) == name {
          before.queue(name) + [object]
        } else {
          before.queue(name)
        }
    }
}

// The tables are right again after the command at `now`. `between` is how they stood once it had
// found its run, and before its passage was recorded.
proof fn keeps_up(
  commands: [Command],
  now: Size,
  time: Int,
  before: Departures,
  ends_before: Map<Goal, End>,
  between: Departures,
  ends: Map<Goal, End>,
  passage: Passage?,
  after: Departures,
) {
  require now < commands.size and time <= commands[now].at
  require knows_the_gone(commands, now, before.gone, ends_before)
  require queues_the_gone(commands, now, before, ends_before, time)
  require keeps_places(commands[now], before, ends_before, between, ends)
  require model.tells(commands, now, passage) and is_recorded(between, passage, after)
  claim knows_the_gone(commands, now + 1, after.gone, ends)
  claim queues_the_gone(commands, now + 1, after, ends, commands[now].at)

  editor.lives_go_on(commands, now)
  prove if commands[now].verb == :create { editor.stands(commands, commands[now].object, now + 1) }
}

// An object that `is_gone` isn't in the model.
proof fn gone_is_absent(commands: [Command], passages: [Passage?], object: Text, now: Size) {
  require now <= commands.size and passages.size == commands.size
  require every i, passage in passages { model.tells(commands, i, passage) }
  claim not (is_gone(passages, object, now) and editor.stands(commands, object, now))

  if now > 0 { gone_is_absent(commands, passages, object, now - 1) }
}

// Nor does creating another object bring it back.
proof fn retries_are_apart(steps: [Step], passages: [Passage?]) {
  spec commands = commands_in(steps)

  require passages.size == steps.size
  require every i, passage in passages { model.tells(commands, i, passage) }

  claim every later in 0..steps.size {
    every earlier in 0..later {
      if is_retry(steps, passages, earlier, later)
          and commands[earlier].object != commands[later].object {
        not editor.stands(commands, commands[earlier].object, later + 1)
      }
    }
  } by {
    gone_is_absent(commands, passages, commands[earlier].object, later)
  }
}
