// The page's title, and the choice of log.
import ../state/session
import ../state/study

pub view Masthead() {
  <header>
    <h1>"Work That Survived"</h1>
    <p class="muted">"Which tools make architects try again and again?"</p>
    <select aria-label="Log" value={study.chosen} on.change={session.choose_log(value)}>
      for i, recording in study.recordings key i { <option value="{i}">{recording.name}</option> }
    </select>
  </header>
}
