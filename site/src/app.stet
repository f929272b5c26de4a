import widgets/tooltips
import ./views/masthead { Masthead }
import ./views/plan { Plan }
import ./views/summary { Summary }
import ./views/timeline { Timeline }
import ./views/tools { Tools }

view Page() {
  <main>
    <Masthead/>
    <Summary/>
    <div class="stage"><Timeline/><Plan/></div>
    <Tools/>
    <tooltips.Tooltips/>
  </main>
}
