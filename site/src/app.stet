import widgets/tooltips
import ./views/masthead { Masthead }
import ./views/summary { Summary }
import ./views/timeline { Timeline }

view Page() {
  <main>
    <Masthead/>
    <Summary/>
    <Timeline/>
    <tooltips.Tooltips/>
  </main>
}
