// Works out what was in the model at any point in the log.
import ./editor
import ./log { Row, is_joined, start_of }
import ./steps { Step, rows_in, is_replay }

part model_proof

// `action` is the one that gave an object this form. A ghost is lost work that's already gone.
pub data Figure { key action: Size, is_ghost: Bool }

// Returns the figures as they stood just after the last of `steps`, with the ghosts first. With
// `by_shape`, an object is shown by its latest outline, and otherwise by the action that made it.
// `traffic` is the whole log's `passages`.
pub fn figures(steps: [Step], traffic: [Passage?], by_shape: Bool) -> List<Figure> {
  var current = Map<Text, Size>()
  for action, is_in_force in actions_in_force(steps) {
    if not is_in_force { continue }
    row = steps[action].row
    if row.verb != :modify { _ = current.swap_remove(row.object) }
    if gives_form(row, traffic[action], by_shape) { current[row.object] = action }
  }

  var found = List<Figure>()
  for action, step in steps {
    if not gives_form(step.row, traffic[action], by_shape) { continue }
    is_ghost = current.get(step.row.object) != action
    if step.is_lost() or not is_ghost { found.push(Figure { action, is_ghost }) }
  }

  found.sorted_by(figure => not figure.is_ghost)
}

// Keeps the latest `most` ghosts, and as many that stand. `all` is in the order that `figures`
// gives.
pub fn latest(all: [Figure], most: Size) -> List<Figure> {
  ghosts = all.count(figure => figure.is_ghost)
  all[max(ghosts - most, 0)..ghosts] + all[max(all.size - most, ghosts)..]
}

fn gives_form(row: Row, passage: Passage?, by_shape: Bool) -> Bool {
  if not by_shape { return makes_object(row, passage) }
  row.verb != :delete and not row.shape.is_empty()
}

// Each creation makes an object, and so does an edit that brings one back.
fn makes_object(row: Row, passage: Passage?) -> Bool {
  row.verb == :create or (row.verb == :modify and passage == some(Passage.came))
}

fn actions_in_force(steps: [Step]) -> List<Bool> {
  var in_force = steps.map(step => step.row.verb.is_action())
  for step in steps {
    if step.target is some(command) { in_force[command] = step.row.verb == :redo }
  }

  steps.map(step => in_force[step.start])
}

pub data Census { standing: Int, thrown_away: Int }

// Counts the objects just after the last of `steps`, with outlines or without. One that was there
// already counts from when it's first named.
pub fn census(steps: [Step], traffic: [Passage?]) -> Census {
  var named = Set<Text>(), standing = Set<Text>()
  var ever = 0
  for action, is_in_force in actions_in_force(steps) {
    row = steps[action].row
    if not row.verb.is_action() { continue }
    was_there = named.add(row.object) and row.verb != :create
    is_made = makes_object(row, traffic[action])
    if was_there or is_made { ever += 1 }
    if was_there or (is_in_force and is_made) { standing.add(row.object) }
    if is_in_force and row.verb == :delete { standing.swap_remove(row.object) }
  }

  Census { standing: standing.size, thrown_away: ever - standing.size }
}

// An action may bring its object into the model, or take it out.
pub type Passage = came | went

// Whether `passage` is the whole of what the action at `position` did to the model's objects.
pub spec fn tells(rows: [Row], position: Size, passage: Passage?) -> Bool {
  require position < rows.size

  every object: Text {
    (stood, still) =
      (editor.stands(rows, object, position), editor.stands(rows, object, position + 1))
    own = if object == rows[position].object { passage } else { none }
    (own == some(Passage.came)) == (still and not stood)
      and (own == some(Passage.went)) == (stood and not still)
  }
}

// An object's actions, oldest first. Some may have been undone.
type Life { was_there: Bool, actions: List<Size> = [] }

// Adds the action at `position`, and returns what it did.
fn Life.add(edit self, steps: [Step], is_undone: [Bool], position: Size) -> Passage? {
  require position < steps.size

  spec rows = rows_in(steps)
  spec object = rows[position].object
  spec is_up_to_date = is_replay(steps)
    and rows[position].verb.is_action()
    and marks_the_undone(rows, position, is_undone)
    and is_life(rows, object, position, editor.at(rows, position).line, old self)
  claim if is_up_to_date {
    tells(rows, position, result)
      and is_life(rows, object, position + 1, editor.at(rows, position + 1).line, self)
  }

  // What's undone when an action is made never comes back.
  while @actions.last() is some(action) and is_undone[steps[action].start] {
    invariant if is_up_to_date {
      is_life(rows, object, position, editor.in_force(rows, position), self)
    }

    _ = @actions.pop()
  }

  stood = if @actions.last() is some(action) {
    steps[action].row.verb != :delete
  } else {
    @was_there
  }

  prove if is_up_to_date { @actions.last() == editor.latest_on(rows, object, position) }
  prove if is_up_to_date { stood == editor.stands(rows, object, position) }
  proof if is_up_to_date { editor.takes_effect(rows, position) }
  spec kept = self
  @actions.push(position)
  proof if is_up_to_date { life_goes_on(rows, position, kept, self) }
  match (stood, steps[position].row.verb) {
    (true, :delete) => Passage.went
    (false, :create | :modify) => Passage.came
    else => none
  }
}

// Returns what each action did when it was made. An object is known by its name, and is in the
// model while its latest action that's in force is a creation or an edit.
pub fn passages(steps: [Step]) -> List<Passage?> {
  spec rows = rows_in(steps)
  claim result.size == steps.size
  claim if is_replay(steps) {
    every i, passage in result {
      if rows[i].verb.is_action() { tells(rows, i, passage) } else { passage is none }
    }
  }

  var lives = Map<Text, Life>()
  var is_undone = List.filled(steps.size, false)
  var found = List<Passage?>.filled(steps.size, none)
  for position, step in steps {
    invariant every i in position..found.size { found[i] is none }
    invariant if is_replay(steps) {
      every i in 0..position {
        if rows[i].verb.is_action() { tells(rows, i, found[i]) } else { found[i] is none }
      }
    }

    invariant if is_replay(steps) { marks_the_undone(rows, position, is_undone) }
    invariant every i in 0..position { not rows[i].verb.is_action() or lives.has(rows[i].object) }
    invariant if is_replay(steps) {
      every object, life in lives {
        is_life(rows, object, position, editor.at(rows, position).line, life)
      }
    }

    proof if is_replay(steps) { other_lives_go_on(rows, position, lives) }
    row = step.row
    if row.verb.is_action() {
      proof if not lives.has(row.object) { life_begins(rows, position) }

      // An object that the log doesn't begin by creating was there already.
      edit life = lives.get_or_insert(row.object, Life { was_there: row.verb != :create })
      found[position] = life.add(steps, is_undone, position)
    } else if step.target is some(command) {
      is_undone[command] = row.verb == :undo
    }
  }

  found
}

pub data Bounds { left: F64, bottom: F64, right: F64, top: F64 }

// Returns the box round everything that was ever drawn, or none if the log has no outlines.
pub fn bounds(steps: [Step]) -> Bounds? {
  var found: Bounds? = none
  for step in steps {
    for stroke in step.row.shape {
      for point in stroke.points {
        (x, y) = (point.x, point.y)
        box = found else Bounds { left: x, bottom: y, right: x, top: y }
        found = Bounds {
          left: min(box.left, x),
          bottom: min(box.bottom, y),
          right: max(box.right, x),
          top: max(box.top, y),
        }
      }
    }
  }

  found
}
