// Describes the selected command, and follows it to its fate.
import icons { Icon }
import ../rules/steps { Step }
import ../rules/story
import ../state/player
import ../state/study
import ../words

pub view Inspector() {
  <div class="inspector" tabindex="-1" aria-live={if player.is_playing { "off" } else { "polite" }}>
    if player.cursor is some(position) {
      <Details position={position} step={study.all_steps[position]}/>
      <button
        class="ghost small icon"
        aria-label="Back to the final design"
        on.click={player.clear()}
      >
        <Icon name={icons.x}/>
      </button>
    } else {
      <p class="hint">
        "Press Replay to watch the design take shape, or pick any command to follow its fate. "
        "Scroll or pinch to zoom, and drag to move along."
      </p>
    }
  </div>
}

view Details(position: Size, step: Step) {
  <div class="details {words.fate_class(step.fate())}">
    <h3>{words.row(step.row)}</h3>
    <p class="facts">{facts(position, step).join(" · ")}</p>
    <p class="story">
      if step.fate() is some(fate) {
        <strong class="verdict">{fate.label}</strong>
        for episode in story.of(study.all_steps, position) {
          <Jump
            to={episode.position}
            label="{episode.turn.label} on {study.when(episode.position)}"
          />
        }
        if fate == :surviving and step.row.verb == :delete {
          <span>"This deletion is still in force at the end of the log."</span>
        } else if fate == :surviving {
          <span>"It still stands at the end of the log."</span>
        }
      } else if step.target is some(action) {
        verb = if step.row.verb == :undo { "Took back" } else { "Restored" }
        <Jump to={action} label="{verb}: {words.row(study.all_steps[action].row)}"/>
      } else {
        <span>"The log has nothing for it to {step.row.verb.name}."</span>
      }
    </p>
  </div>
}

view Jump(to: Size, label: Str) {
  <button class="link" on.click={player.select(to)}>{label}</button>
}

fn facts(position: Size, step: Step) -> List<Text> {
  time = if position == 0 {
    "not timed, since it's the first"
  } else if step.idle > 0 {
    "not charged, after {words.duration(step.idle)} idle"
  } else {
    words.duration(step.work)
  }

  number = "{(position + 1).with_commas()} of {study.all_steps.size.with_commas()}"
  [number, study.when(position), words.tool(step.row), time]
}
