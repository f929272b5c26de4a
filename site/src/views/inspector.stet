// Describes the selected command, and follows it to its fate.
import icons { Icon }
import extra/tree_view
import ../rules/commands { Command, CommandNumber }
import ../rules/fates { Fate }
import ../rules/log { RowPosition }
import ../rules/story
import ../state/player
import ../state/study
import ../words

pub view Inspector() {
  <div class="inspector" tabindex="-1" aria-live={if player.is_playing { "off" } else { "polite" }}>
    if player.cursor is some(number) {
      command = study.command(number)
      <Details number={number} command={command}/>
      <button
        class="ghost small icon"
        aria-label="Back to the final design"
        on.click={player.clear()}
      >
        <Icon name={icons.x}/>
      </button>
      if command.size() > 1 and not player.is_playing { <Batch key={number} command={command}/> }
    } else {
      <p class="hint">
        "Press Replay to watch the design take shape, or pick any command to follow its fate. "
        "Scroll or pinch to zoom, and drag to move along."
      </p>
    }
  </div>
}

view Details(number: CommandNumber, command: Command) {
  verb = command.first_step(study.all_steps).row.verb

  <div class="details">
    <h3>{study.title(number)}</h3>
    <p class="facts">{facts(number).join(" · ")}</p>
    <p class="story">
      if command.size() > 1 {
        for fate in Fate.all if command.actions.of(fate) > 0 {
          <button
            class="plain verdict fate-{fate.name}"
            data-tip="Go to the next of these rows"
            on.click={pick_next(command, fate)}
          >
            "{command.actions.of(fate).with_commas()} {fate.name}"
          </button>
        }
      } else if verb.is_action() {
        <Story position={command.start_row}/>
      } else if command.target is some(target) {
        done = if verb == :undo { "Took back" } else { "Restored" }
        taken = study.title(target)
        <button class="link" on.click={player.select(target)}>"{done}: {taken}"</button>
      } else {
        <span>"The log has nothing for it to {verb.name}."</span>
      }
    </p>
  </div>
}

// After the last row with this fate, it goes round to the first.
fn pick_next(command: Command, fate: Fate) {
  rows = command.rows().filter(row => study.all_steps[row].fate() == fate)
  player.select_row(rows.first_where(row => row > (player.row else -1)) else rows[0])
}

// Lists a command's rows, beside the story of the one that's picked.
view Batch(command: Command) {
  // Typing goes by a row's label, so that's its object's name.
  live items = command.rows().map(position => {
    tree_view.Item { id: "{position}", label: study.all_steps[position].row.object }
  })

  live picked = player.row.map(position => "{position}")

  <div class="batch">
    <tree_view.Tree
      items={@items}
      label="Rows"
      selected={@picked}
      class="rows"
      aria-live="off"
      on.select={player.select_row(position_of(value))}
    >
      view text(item) {
        step = study.all_steps[position_of(item.id)]
        <span class="action">{words.row(step.row)}</span>
        if step.fate() is some(fate) { <span class="fate fate-{fate.name}">{fate.label}</span> }
      }
    </tree_view.Tree>
    <div class="picked-row">
      if player.row is some(position) {
        step = study.all_steps[position]
        <h4>{words.row(step.row)}</h4>
        <p class="facts">
          "Row {(position - command.start_row + 1).with_commas()} of {command.size().with_commas()}"
        </p>
        <p class="story"><Story position={position}/></p>
      } else {
        <p class="facts">"Pick a row to follow it to its fate."</p>
      }
    </div>
  </div>
}

fn position_of(id: Str) -> RowPosition { id.to_int() else panic("a row's id is its position") }

view Story(position: RowPosition) {
  step = study.all_steps[position]
  fate = step.fate() else return

  <strong class="verdict fate-{fate.name}">{fate.label}</strong>
  for episode in story.of(study.all_steps, position) {
    when = study.when(study.all_steps[episode.position].row.at)
    <Jump to={episode.position} label="{episode.turn.label} on {when}"/>
  }
  if fate == :surviving and step.row.verb == :delete {
    <span>"This deletion is still in force at the end of the log."</span>
  } else if fate == :surviving {
    <span>"It still stands at the end of the log."</span>
  }
}

view Jump(to: RowPosition, label: Str) {
  <button class="link" on.click={player.select_row(to)}>{label}</button>
}

fn facts(number: CommandNumber) -> List<Text> {
  command = study.command(number)
  time = if number.shown() == 1 {
    "not timed, since it's the first"
  } else if command.idle > 0 {
    charged = if command.is_timed() { words.duration(command.work) } else { "not charged" }
    "{charged}, after {words.duration(command.idle)} idle"
  } else {
    words.duration(command.work)
  }

  place = "{number.shown().with_commas()} of {study.all_commands.list.size.with_commas()}"
  [place, study.when(command.at), words.tool(command.first_step(study.all_steps).row), time]
}
