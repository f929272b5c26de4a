// Describes the selected command, and follows it to its fate.
import icons { Icon }
import extra/tree_view
import ../rules/commands { Command }
import ../rules/fates { Fate }
import ../rules/story
import ../state/player
import ../state/study
import ../words

pub view Inspector() {
  <div class="inspector" tabindex="-1" aria-live={if player.is_playing { "off" } else { "polite" }}>
    if player.cursor is some(number) {
      command = study.all_commands[number]
      <Details number={number} command={command}/>
      <button
        class="ghost small icon"
        aria-label="Back to the final design"
        on.click={player.clear()}
      >
        <Icon name={icons.x}/>
      </button>
      if command.size() > 1 and not player.is_playing { <Batch key={number} command={command}/> }
    } else {
      <p class="hint">
        "Press Replay to watch the design take shape, or pick any command to follow its fate. "
        "Scroll or pinch to zoom, and drag to move along."
      </p>
    }
  </div>
}

view Details(number: Size, command: Command) {
  verb = study.all_steps[command.start_row].row.verb

  <div class="details">
    <h3>{words.command(command, study.all_steps)}</h3>
    <p class="facts">{facts(number).join(" · ")}</p>
    <p class="story">
      if command.size() > 1 {
        for fate in Fate.all if command.actions.of(fate) > 0 {
          <button
            class="plain verdict fate-{fate.name}"
            data-tip="Go to the next of these rows"
            on.click={pick_next(command, fate)}
          >
            "{command.actions.of(fate).with_commas()} {fate.name}"
          </button>
        }
      } else if verb.is_action() {
        <Story position={command.start_row}/>
      } else if command.target is some(target) {
        done = if verb == :undo { "Took back" } else { "Restored" }
        taken = words.command(study.all_commands[target], study.all_steps)
        <button class="link" on.click={player.select(target)}>"{done}: {taken}"</button>
      } else {
        <span>"The log has nothing for it to {verb.name}."</span>
      }
    </p>
  </div>
}

// After the last row with this fate, it goes round to the first.
fn pick_next(command: Command, fate: Fate) {
  rows = List
    .filled_by(command.size(), i => command.start_row + i)
    .filter(row => study.all_steps[row].fate() == fate)
  player.select_row(rows.first_where(row => row > (player.row else -1)) else rows[0])
}

// Lists a command's rows, beside the story of the one that's picked.
view Batch(command: Command) {
  // Typing goes by a row's label, so that's its object's name.
  live items = List.filled_by(command.size(), i => {
    tree_view.Item { id: "{i}", label: study.all_steps[command.start_row + i].row.object }
  })

  live picked = player.row.map(position => "{position - command.start_row}")

  <div class="batch">
    <tree_view.Tree
      items={@items}
      label="Rows"
      selected={@picked}
      class="rows"
      aria-live="off"
      on.select={player.select_row(command.start_row + index_of(value))}
    >
      view text(item) {
        step = study.all_steps[command.start_row + index_of(item.id)]
        <span class="action">{words.row(step.row)}</span>
        if step.fate() is some(fate) { <span class="fate fate-{fate.name}">{fate.label}</span> }
      }
    </tree_view.Tree>
    <div class="picked-row">
      if player.row is some(position) {
        step = study.all_steps[position]
        <h4>{words.row(step.row)}</h4>
        <p class="facts">
          "Row {(position - command.start_row + 1).with_commas()} of {command.size().with_commas()}"
        </p>
        <p class="story"><Story position={position}/></p>
      } else {
        <p class="facts">"Pick a row to follow it to its fate."</p>
      }
    </div>
  </div>
}

fn index_of(id: Str) -> Int { id.to_int() else panic("a row's id is its index") }

view Story(position: Size) {
  step = study.all_steps[position]
  fate = step.fate() else return

  <strong class="verdict fate-{fate.name}">{fate.label}</strong>
  for episode in story.of(study.all_steps, position) {
    <Jump to={episode.position} label="{episode.turn.label} on {study.when(episode.position)}"/>
  }
  if fate == :surviving and step.row.verb == :delete {
    <span>"This deletion is still in force at the end of the log."</span>
  } else if fate == :surviving {
    <span>"It still stands at the end of the log."</span>
  }
}

view Jump(to: Size, label: Str) {
  <button class="link" on.click={player.select_row(to)}>{label}</button>
}

fn facts(number: Size) -> List<Text> {
  command = study.all_commands[number]
  time = if number == 0 {
    "not timed, since it's the first"
  } else if command.idle > 0 {
    charged = if command.is_timed() { words.duration(command.work) } else { "not charged" }
    "{charged}, after {words.duration(command.idle)} idle"
  } else {
    words.duration(command.work)
  }

  place = "{(number + 1).with_commas()} of {study.all_commands.size.with_commas()}"
  [place, study.when(command.start_row), words.tool(study.all_steps[command.start_row].row), time]
}
