// Works out what the plan draws and counts, at any point in the log.
import ./log { Row, RowPosition }
import ./passages { Passage }
import ./steps { Step }

// What the plan draws. Each list has the actions that gave its objects their forms, in the log's
// order. A ghost is lost work that's already gone.
pub data Figures { ghosts: List<RowPosition> = [], standing: List<RowPosition> = [] }

// Returns the figures as they stood just after the last of `steps`, given the whole log's
// `passages`. With `by_shape`, an object is shown by its latest outline, and otherwise by the
// action that made it.
pub fn figures(steps: [Step], passages: [Passage?], by_shape: Bool) -> Figures {
  var current = Map<Text, RowPosition>()
  for action, is_in_force in actions_in_force(steps) {
    if not is_in_force { continue }
    row = steps[action].row
    if row.verb != :modify { _ = current.swap_remove(row.object) }
    if gives_form(row, passages[action], by_shape) { current[row.object] = action }
  }

  var found = Figures {}
  for action, step in steps {
    if not gives_form(step.row, passages[action], by_shape) { continue }
    if current.get(step.row.object) == action {
      found.standing.push(action)
    } else if step.is_lost() {
      found.ghosts.push(action)
    }
  }

  found
}

// Keeps the latest `most` of each kind.
pub fn Figures.latest(self, most: Size) -> Figures {
  Figures {
    ghosts: @ghosts[max(@ghosts.size - most, 0)..],
    standing: @standing[max(@standing.size - most, 0)..],
  }
}

fn gives_form(row: Row, passage: Passage?, by_shape: Bool) -> Bool {
  if not by_shape { return makes_object(row, passage) }
  row.verb != :delete and not row.shape.is_empty()
}

// Each creation makes an object, and so does an edit that brings one back.
fn makes_object(row: Row, passage: Passage?) -> Bool {
  row.verb == :create or (row.verb == :modify and passage == some(Passage.came))
}

fn actions_in_force(steps: [Step]) -> List<Bool> {
  var in_force = steps.map(step => step.row.verb.is_action())
  for step in steps {
    if step.target_row is some(start_row) { in_force[start_row] = step.row.verb == :redo }
  }

  steps.map(step => in_force[step.start_row])
}

pub data Census { standing: Int, thrown_away: Int }

// Counts the objects just after the last of `steps`, with outlines or without. One that was there
// already counts from when it's first named.
pub fn census(steps: [Step], passages: [Passage?]) -> Census {
  var named = Set<Text>(), standing = Set<Text>()
  var ever = 0
  for action, is_in_force in actions_in_force(steps) {
    row = steps[action].row
    if not row.verb.is_action() { continue }
    was_there = named.add(row.object) and row.verb != :create
    is_made = makes_object(row, passages[action])
    if was_there or is_made { ever += 1 }
    if was_there or (is_in_force and is_made) { standing.add(row.object) }
    if is_in_force and row.verb == :delete { standing.swap_remove(row.object) }
  }

  Census { standing: standing.size, thrown_away: ever - standing.size }
}

pub data Bounds { left: F64, bottom: F64, right: F64, top: F64 }

// Returns the box round everything that was ever drawn, or none if the log has no outlines.
pub fn bounds(steps: [Step]) -> Bounds? {
  var found: Bounds? = none
  for step in steps {
    for stroke in step.row.shape {
      for point in stroke.points {
        (x, y) = (point.x, point.y)
        box = found else Bounds { left: x, bottom: y, right: x, top: y }
        found = Bounds {
          left: min(box.left, x),
          bottom: min(box.bottom, y),
          right: max(box.right, x),
          top: max(box.top, y),
        }
      }
    }
  }

  found
}
