import uploads
import widgets/toasts
import widgets/tooltips
import ./state/hotkeys
import ./state/opening
import ./views/help { Help }
import ./views/masthead { Masthead }
import ./views/plan { Plan }
import ./views/struggle_list { StruggleList }
import ./views/summary { Summary }
import ./views/timeline { Timeline }
import ./views/tools { Tools }

view Page() {
  <div on.keydown={hotkeys.press(event)}>
    <uploads.DropZone class="whole-page" on.files={opening.open(value)}>
      <main>
        <Masthead/>
        <Summary/>
        <div class="stage"><Timeline/><Plan/></div>
        <div class="stage even"><Tools/><StruggleList/></div>
      </main>
    </uploads.DropZone>
    if hotkeys.shows_help { <Help on.close={hotkeys.show_help(false)}/> }
    <toasts.ToastList/>
    <tooltips.Tooltips/>
  </div>
}
