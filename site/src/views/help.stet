// Explains the rules, the format of a log and the keys.
import extra/code_view
import widgets/dialog
import widgets/shortcuts
import ../rules/runs
import ../rules/struggles
import ../samples/samples
import ../state/hotkeys

pub view Help(on.close) {
  <dialog.Dialog class="help" aria-label="How it works" on.close={on.close()}>
    <header>
      <h2>"How it works"</h2>
      <button class="small" on.click={on.close()}>"Close"</button>
    </header>
    <Rules/>
    <h3>"Your own logs"</h3>
    <p>
      "Open or drop CSV files like this one, with the oldest command first. The last three columns "
      "are optional, as are columns of batches and of durations. Logs are read in your browser, and "
      "never leave it."
    </p>
    <p>
      "A time with no zone takes the zone of the nearest row above it that gives one or, if there's "
      "none, of the first row below that does. Times are shown in the first row's zone."
    </p>
    <code_view.Code text={samples.primer_csv} title="primer.csv"/>
    <Batches/>
    <Durations/>
    <h3>"Keys"</h3>
    <shortcuts.Sheet commands={hotkeys.commands}/>
  </dialog.Dialog>
}

view Rules() {
  <p>
    "Each creation, edit and deletion ends in one way. It's " <b class="fate-undone">"undone"</b>
    " if it was taken back and left that way. Otherwise it's "
    <b class="fate-overwritten">"overwritten"</b> " if later work replaced it, "
    <b class="fate-deleted">"deleted"</b> " if its object went first, and "
    <b class="fate-surviving">"surviving"</b> " if neither happened. The "
    <b class="fate-none">"undos and redos"</b> " themselves have no fate."
  </p>
  <p>
    "An undo with nothing in the log to take back does nothing. So a recording that begins with "
    "work still there to undo may be misjudged."
  </p>
  <p>
    "An edit of an object that's gone, by a deletion or an undo, brings it back as one more object. "
    "Undoing that edit takes it away again, and redoing it brings it back. The edit is never a try "
    "in a run of creations."
  </p>
  <p>
    "A tool is charged the time since the command before, or the command's duration if the log "
    "gives one. If that's over the idle limit, it's charged nothing."
  </p>
  <p>
    "A struggle is a run of {struggles.fewest_attempts} or more tries at one object, or at one of "
    "its properties, each within {runs.patience_minutes} minutes of the last. Its cost is the "
    "time of the tries that didn't survive."
  </p>
  <p>
    "A log can't say for certain which object replaces which, so this is a guess. A creation first "
    "passes over every run that has a try standing at that moment, unless that try has the "
    "creation's own name. It looks at the latest try of each other run of creations, if that was "
    "made no more than {runs.patience_minutes} minutes before."
  </p>
  <ol>
    <li>"If one has the same name, the creation continues that run."</li>
    <li>
      "Otherwise it looks at those with the same name apart from its number that are gone from the "
      "model at that moment, by an undo or a deletion. It continues the run of the one that went "
      "most recently, even if a later undo brings that one back."
    </li>
    <li>"If there's none, it starts a new run."</li>
  </ol>
  <p>
    "A run that's passed over can still be continued later. Where two runs fit equally, because "
    "their latest tries have one name, the creation continues the one tried most recently."
  </p>
  <p>
    "A name's number is all the digits, spaces and marks at its end, so trying Stud 2x4, Stud 2x6 "
    "and Stud 2x8 is a struggle too. A name that has nothing else, such as #4711, is only matched "
    "whole."
  </p>
}

view Batches() {
  <h3>"Batches"</h3>
  <p>
    "Neighboring creations, edits and deletions with the same batch, if it isn't blank, are one "
    "command, and must all name one tool. A batch that comes up again later is a new command."
  </p>
  <p>
    "An undo or a redo takes a whole command. Rows take effect in order, and are taken back in "
    "reverse order. Each is still an action with its own fate."
  </p>
  <p>
    "A command's time is its last row's, and its rows share what it's charged equally. The "
    "ranking's Uses counts commands, while the summary counts actions."
  </p>
  <p>
    "A command is one try at most. Its lead is its first row that's a creation or an edit. The try "
    "is named by its lead, and kept if its lead survives, so tries at a selection that's logged in "
    "a different order each time can be missed. The other rows still make objects come and go, and "
    "every lost row adds to the cost."
  </p>
  <code_view.Code text={samples.colonnade_csv} title="colonnade.csv"/>
}

view Durations() {
  <h3>"Durations"</h3>
  <p>
    "A column named duration gives the seconds from picking up the tool to the row's time, such as "
    "10 or 12.5. Anything finer than a millisecond is dropped. A duration may be blank, but a log "
    "with anything else there is refused."
  </p>
  <p>
    "A command with a duration takes that long, even an undo or a redo, but never more than the "
    "time since the command before. The first command still isn't timed, and a batch's duration is "
    "its last row's. A duration never changes a fate, or which tries make a struggle."
  </p>
  <p>
    "What's left over is time between commands. It belongs to no tool, and the timeline leaves it "
    "empty. If it's over the idle limit, it's an idle gap instead. If the command itself takes "
    "longer than the limit, the tool may have been held through a break, so the whole gap is idle."
  </p>
}
