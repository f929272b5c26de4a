// The page's title, and the choice of log.
import icons { Icon }
import uploads
import ../state/hotkeys
import ../state/opening
import ../state/session
import ../state/study

pub view Masthead() {
  <header>
    <h1>"Work That Survived"</h1>
    <p class="muted">"Which tools make architects try again and again?"</p>
    if study.has_samples { <span class="badge">"Made-up sample"</span> }
    <select aria-label="Log" value={study.chosen} on.change={session.choose_log(value)}>
      for i, recording in study.recordings key i { <option value="{i}">{recording.name}</option> }
    </select>
    if not study.has_samples {
      <button on.click={session.close_log()}>"Close log"</button>
    }
    <uploads.FileButton accept=".csv,.tsv,.txt,.log" on.files={opening.open(value)}>
      <Icon name={icons.folder_open}/> "Open logs"
    </uploads.FileButton>
    <button class="ghost" on.click={hotkeys.show_help(true)}>"How it works"</button>
  </header>
}
