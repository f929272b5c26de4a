// Describes the selected command, and follows it to its fate.
import icons { Icon }
import ../rules/story
import ../state/player
import ../state/study
import ../words

pub view Inspector() {
  <div class="inspector" tabindex="-1" aria-live={if player.is_playing { "off" } else { "polite" }}>
    if player.cursor is some(number) {
      <Details number={number}/>
      <button
        class="ghost small icon"
        aria-label="Back to the final design"
        on.click={player.clear()}
      >
        <Icon name={icons.x}/>
      </button>
    } else {
      <p class="hint">
        "Press Replay to watch the design take shape, or pick any command to follow its fate. "
        "Scroll or pinch to zoom, and drag to move along."
      </p>
    }
  </div>
}

view Details(number: Size) {
  command = study.all_commands[number]
  (position, step) = (command.start, study.all_steps[command.start])

  <div class="details {words.fate_class(step.fate())}">
    <h3>{words.command(command, study.all_steps)}</h3>
    <p class="facts">{facts(number).join(" · ")}</p>
    <p class="story">
      if step.fate() is some(fate) {
        <strong class="verdict">{fate.label}</strong>
        for episode in story.of(study.all_steps, position) {
          <Jump
            to={episode.position}
            label="{episode.turn.label} on {study.when(episode.position)}"
          />
        }
        if fate == :surviving and step.row.verb == :delete {
          <span>"This deletion is still in force at the end of the log."</span>
        } else if fate == :surviving {
          <span>"It still stands at the end of the log."</span>
        }
      } else if command.target is some(target) {
        verb = if step.row.verb == :undo { "Took back" } else { "Restored" }
        taken = words.command(study.all_commands[target], study.all_steps)
        <button class="link" on.click={player.select(target)}>"{verb}: {taken}"</button>
      } else {
        <span>"The log has nothing for it to {step.row.verb.name}."</span>
      }
    </p>
  </div>
}

view Jump(to: Size, label: Str) {
  <button class="link" on.click={player.select_row(to)}>{label}</button>
}

fn facts(number: Size) -> List<Text> {
  command = study.all_commands[number]
  time = if number == 0 {
    "not timed, since it's the first"
  } else if command.idle > 0 {
    "not charged, after {words.duration(command.idle)} idle"
  } else {
    words.duration(command.work)
  }

  place = "{(number + 1).with_commas()} of {study.all_commands.size.with_commas()}"
  [place, study.when(command.start), words.tool(study.all_steps[command.start].row), time]
}
