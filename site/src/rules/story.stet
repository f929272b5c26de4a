// Tells what happened to one action after it was made.
import ./log { RowPosition }
import ./steps { Step }

pub table Turn | label: Str {
  undone       | "Undone"
  redone       | "Redone"
  overwritten  | "Overwritten"
  deleted      | "Deleted"
}

pub data Episode { key position: RowPosition, turn: Turn }

pub fn of(steps: [Step], action: RowPosition) -> List<Episode> {
  var episodes = List<Episode>()
  for position in action + 1..steps.size {
    if steps[position].target_row != steps[action].start_row { continue }
    episodes.push(Episode {
      position,
      turn: if steps[position].row.verb == :undo { :undone } else { :redone },
    })
  }

  match steps[action].verdict {
    some(:overwritten(position)) => episodes.push(Episode { position, turn: :overwritten })
    some(:deleted(position)) => episodes.push(Episode { position, turn: :deleted })
    else => {}
  }

  // It may have been undone and redone after it ended, along with whatever ended it.
  episodes.sorted_by(episode => episode.position)
}
