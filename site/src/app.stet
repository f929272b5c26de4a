import uploads
import widgets/toasts
import widgets/tooltips
import ./state/opening
import ./views/masthead { Masthead }
import ./views/plan { Plan }
import ./views/struggle_list { StruggleList }
import ./views/summary { Summary }
import ./views/timeline { Timeline }
import ./views/tools { Tools }

view Page() {
  <div>
    <uploads.DropZone class="whole-page" on.files={opening.open(value)}>
      <main>
        <Masthead/>
        <Summary/>
        <div class="stage"><Timeline/><Plan/></div>
        <div class="stage"><Tools/><StruggleList/></div>
      </main>
    </uploads.DropZone>
    <toasts.ToastList/>
    <tooltips.Tooltips/>
  </div>
}
