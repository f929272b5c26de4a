import widgets/tooltips
import ./views/masthead { Masthead }
import ./views/plan { Plan }
import ./views/struggle_list { StruggleList }
import ./views/summary { Summary }
import ./views/timeline { Timeline }
import ./views/tools { Tools }

view Page() {
  <main>
    <Masthead/>
    <Summary/>
    <div class="stage"><Timeline/><Plan/></div>
    <div class="stage"><Tools/><StruggleList/></div>
    <tooltips.Tooltips/>
  </main>
}
