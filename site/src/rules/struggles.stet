// Groups repeated attempts at one result into struggles.
import ./editor
import ./fates { Verdict }
import ./log { Command, Instant, Log }
import ./model { Passage }
import ./names { family }
import ./steps { Millis, Step, commands_in, is_replay }
import ./tries

part struggles_proof

// A second try is a correction, and a third is a struggle.
pub const fewest_attempts = 3

// Someone who comes back to a thing after longer than this has changed their mind about it.
pub const patience_minutes = 30

// `attempts` has the positions of the actions, in order.
pub data Struggle { attempts: List<Size> } where attempts.size >= fewest_attempts

pub fn Struggle.first(self) -> Size { @attempts[0] }

pub fn Struggle.last(self) -> Size { @attempts[@attempts.size - 1] }

pub fn Struggle.time_lost(self, steps: [Step]) -> Int {
  // It costs the time of its tries that didn't last, which leaves out any idle gap before them.
  claim result == @attempts.sum(attempt => steps.get(attempt)?.time_lost() else 0)

  @attempts.sum(attempt => if steps[attempt].is_lost() { steps[attempt].work } else { 0 })
}

// Which of the attempts reached the final design, counting from 0. It needn't be the last. If
// several did, it's the latest of those.
pub fn Struggle.survivor(self, steps: [Step]) -> Size? {
  spec survives = @attempts.map(attempt => steps.get(attempt)?.verdict == some(Verdict.surviving))
  claim (result is none) == not survives.has(true)
  claim if result is some(kept) {
    kept < survives.size and survives[kept] and not survives[kept + 1..].has(true)
  }

  @attempts.find_last_where(attempt => steps[attempt].fate() == :surviving)
}

// Whether the object went out of the model before the command at `now`, and hasn't come back.
spec fn is_gone(passages: [Passage?], object: Text, now: Size) -> Bool {
  require now <= passages.size

  if now == 0 { return false }
  match passages[now - 1] {
    some(:came(other)) if other == object => false
    some(:went(other)) if other == object => true
    else => is_gone(passages, object, now - 1)
  }
}

// An edit tries again at an edit of the same property. A creation tries again at one of the same
// name, or at one of its family that's gone at that moment, so that a row of columns is no
// struggle.
spec fn is_retry(steps: [Step], passages: [Passage?], earlier: Size, later: Size) -> Bool {
  if not (earlier < later < steps.size and later < passages.size) { return false }
  (before, after) = (steps[earlier].command, steps[later].command)
  if after.at - before.at > patience_minutes * 60_000 or before.verb != after.verb { return false }

  match after.verb {
    :modify => before.object == after.object and before.property == after.property
    :create => before.object == after.object
      or (is_gone(passages, before.object, later) and family(before.object) == family(after.object))
    else => false
  }
}

spec fn is_run(steps: [Step], passages: [Passage?], attempts: [Size]) -> Bool {
  every i in 1..attempts.size { is_retry(steps, passages, attempts[i - 1], attempts[i]) }
}

spec fn share_nothing(all: [List<Size>]) -> Bool {
  every j in 0..all.size {
    every i in 0..j {
      every attempt in all[i] { not all[j].has(attempt) }
    }
  }
}

spec fn are_apart(commands: [Command], attempts: [Size]) -> Bool {
  every j, later in attempts {
    every earlier in attempts[..j] {
      earlier < later < commands.size
        and (commands[earlier].object == commands[later].object
          or not editor.stands(commands, commands[earlier].object, later + 1))
    }
  }
}

// Returns the struggles in the order that they began.
pub fn find(steps: [Step]) -> List<Struggle> {
  spec passages = model.passages(steps)
  claim every struggle in result { is_run(steps, passages, struggle.attempts) }

  // Given a log's steps, it finds every struggle that rules 5 and 6 give, and no other.
  spec commands = commands_in(steps)
  claim if is_replay(steps) {
    result.map(struggle => struggle.attempts) == tries.struggles_in(commands)
  }

  // When a try is made, no earlier one stands beside it.
  claim if is_replay(steps) {
    every struggle in result { are_apart(commands, struggle.attempts) }
  }

  // No action is in two struggles.
  claim every j in 0..result.size {
    every i in 0..j {
      every attempt in result[i].attempts { not result[j].attempts.has(attempt) }
    }
  }

  proof if is_replay(steps) { retries_are_apart(steps, passages) }

  var found = List<Struggle>()
  for attempts in runs(steps, model.passages(steps)) {
    if attempts.size >= fewest_attempts { found.push(Struggle { attempts }) }
  }

  found
}

// No struggle over creations has two tries that both survive.
pub proof fn keeps_one_creation_at_most(log: Log, idle_limit: Millis) {
  spec all = steps.of(log, idle_limit)
  claim every struggle in find(all) {
    every j, later in struggle.attempts {
      every earlier in struggle.attempts[..j] {
        all[later].command.verb != :create or all[earlier].is_lost() or all[later].is_lost()
      }
    }
  }
}

// The result that a creation or an edit was after.
type Goal = property(object: Text, name: Text) | object(Text)

fn goal_of(command: Command) -> Goal? {
  match command.verb {
    :modify => :property(command.object, command.property)
    :create => :object(command.object)
    else => none
  }
}

// The end of a run: its place in the list of them, and when its latest attempt was made.
type End { run: Size, at: Instant }

fn open_run(ends: Map<Goal, End>, goal: Goal, now: Instant) -> Size? {
  end = try ends.get(goal)
  if now - end.at <= patience_minutes * 60_000 { end.run } else { none }
}

// `went` has each family's objects in the order that they went, though some may be back since.
type Departures { gone: Set<Text> = Set(), went: Map<Text, List<Text>> = Map() }
  claim every name, objects in @went {
    every object in objects { family(object) == name }
  }

fn Departures.record(edit self, passage: Passage) {
  claim is_recorded(old self, passage, self)

  match passage {
    :came(object) => _ = @gone.swap_remove(object)
    :went(object) => {
      _ = @gone.add(object)
      @went.get_or_insert(family(object), []).push(object)
    }
  }
}

// Returns the object that went most recently, of those that this creation could follow. One that's
// passed over can be dropped, since it can't be followed until it has come back and gone again.
fn Departures.take_latest(edit self, creation: Command, ends: Map<Goal, End>) -> Text? {
  claim identical(@gone, old @gone)
  claim if result is some(object) {
    @gone.has(object) and family(object) == family(creation.object)
  }

  // It takes the last in the queue that can be followed, and drops only what's behind that.
  spec name = family(creation.object)
  spec waiting = (old self).queue(name)
  spec found = waiting.find_last_where(object => can_follow(old @gone, ends, object, creation.at))
  claim result == if found is some(index) { some(waiting[index]) } else { none }
  claim @queue(name) == waiting[..found else 0]
  claim every other: Text { other == name or @queue(other) == (old self).queue(other) }

  edit objects = try @went.get(family(creation.object))
  loop {
    invariant objects.is_prefix_of(waiting)
    invariant every i in objects.size..waiting.size {
      not can_follow(@gone, ends, waiting[i], creation.at)
    }

    object = try objects.pop()
    if @gone.has(object) and open_run(ends, :object(object), creation.at) is not none {
      return object
    }
  }
}

// Each creation and edit continues the run whose latest attempt had its goal. Failing that, a
// creation continues the run of an object that's gone. Anything else starts a run.
fn runs(steps: [Step], passages: [Passage?]) -> List<List<Size>> {
  require passages.size == steps.size
  claim every attempts in result { is_run(steps, passages, attempts) }
  claim share_nothing(result)

  // struggles_proof.stet has the words and the lemmas for this one.
  spec commands = commands_in(steps)
  spec is_real_log = is_replay(steps)
    and every i, passage in passages { model.tells(commands, i, passage) }
  claim if is_real_log { result == tries.runs_before(commands, commands.size) }

  var all = List<List<Size>>()
  var ends = Map<Goal, End>()
  var departures = Departures {}
  for position, step in steps {
    invariant every attempts in all { is_run(steps, passages, attempts) }
    invariant every attempts in all {
      every attempt in attempts { attempt < position }
    }

    invariant share_nothing(all)
    invariant every object in departures.gone { is_gone(passages, object, position) }
    invariant are_ends(commands, position, all, ends)
    invariant if is_real_log { all == tries.runs_before(commands, position) }

    spec time = clock(commands, position)

    invariant if is_real_log { has_open_runs(commands, position, all, ends, time) }
    invariant if is_real_log { knows_the_gone(commands, position, departures.gone, ends) }
    invariant if is_real_log { queues_the_gone(commands, position, departures, ends, time) }

    spec ends_before = ends
    spec before = departures
    command = step.command
    if goal_of(command) is some(goal) {
      proof if is_real_log {
        finds_the_namesake(commands, position, all, ends, time, goal)
        finds_the_last_to_go(commands, position, all, ends, time, departures)
      }

      var followed = goal
      if command.verb == :create and open_run(ends, goal, command.at) is none {
        if departures.take_latest(command, ends) is some(object) { followed = :object(object) }
      }

      continued = open_run(ends, followed, command.at)
      prove if is_real_log { continued == tries.continued(commands, all, position) }

      _ = ends.swap_remove(followed)
      ends[goal] = End { run: continued else all.size, at: command.at }
      if continued is some(run) { all[run].push(position) } else { all.push([position]) }
    }

    prove if is_real_log { keeps_places(command, before, ends_before, departures, ends) }
    spec between = departures
    if passages[position] is some(passage) { departures.record(passage) }
    proof if is_real_log {
      keeps_up(
        commands,
        position,
        time,
        before,
        ends_before,
        between,
        ends,
        passages[position],
        departures,
      )
    }
  }

  all
}
