// The keyboard's shortcuts, and whether the help that lists them is open.
import widgets/shortcuts { Command }
import ./camera
import ./player
import ./session

pub type Hotkey = replay | back | forward | zoom_in | zoom_out | start_afresh | help

pub const commands: List<Command<Hotkey>> = [
  Command { id: Hotkey.replay, label: "Replay or pause", keys: "p" },
  Command { id: Hotkey.back, label: "Previous command", keys: "left" },
  Command { id: Hotkey.forward, label: "Next command", keys: "right" },
  Command { id: Hotkey.zoom_in, label: "Zoom in", keys: "i" },
  Command { id: Hotkey.zoom_out, label: "Zoom out", keys: "o" },
  Command { id: Hotkey.start_afresh, label: "Show the whole log again", keys: "escape" },
  Command { id: Hotkey.help, label: "How it works", keys: "?" },
]

pub var shows_help = false
var listener = shortcuts.Listener()

pub fn show_help(is_shown: Bool) { @shows_help = is_shown }

pub fn press(key: KeyEvent) {
  hotkey = @listener.press(key, commands) else return
  match hotkey {
    :replay => player.toggle()
    :back => player.go_back()
    :forward => player.go_forward()
    :zoom_in => camera.zoom_about(player.cursor, 2.0)
    :zoom_out => camera.zoom_about(player.cursor, 0.5)
    :start_afresh => session.start_afresh()
    :help => @shows_help = true
  }
}
