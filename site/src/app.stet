import uploads
import widgets/toasts
import widgets/tooltips
import ./state/hotkeys
import ./state/opening
import ./views/help { Help }
import ./views/masthead { Masthead }
import ./views/plan { Plan }
import ./views/struggle_list { StruggleList }
import ./views/summary { Summary }
import ./views/timeline { Timeline }
import ./views/tools { Tools }

view Page() {
  <div on.keydown={hotkeys.press(event)}>
    // A file that's dropped outside this would be opened by the browser, in place of the page.
    <uploads.DropZone class="whole-page" on.files={take_drop(value)}>
      <main>
        <Masthead/>
        <Summary/>
        <div class="stage"><Timeline/><Plan/></div>
        <div class="stage even"><Tools/><StruggleList/></div>
      </main>
      if hotkeys.shows_help { <Help on.close={hotkeys.show_help(false)}/> }
      <toasts.ToastList/>
      <tooltips.Tooltips/>
    </uploads.DropZone>
  </div>
}

fn take_drop(files: List<File>) {
  hotkeys.show_help(false)
  opening.open(files)
}
