// Opens the person's own logs. They're read in the browser, and never sent or stored.
import widgets/toasts
import ../reading/recording
import ./session

const most_megabytes = 10

pub action open(files: List<File>) {
  queue if running

  for file in files { await open_one(file) }
}

fn open_one(file: File) {
  name = Files.name(file)
  if Files.size(file) > most_megabytes * 1_000_000 {
    refuse(name, "It's over {most_megabytes} MB.")
    return
  }

  text = await Files.read_text(file) else {
    refuse(name, "It couldn't be read as UTF-8 text.")
    return
  }

  opened = recording.read(name, text) catch problem {
    refuse(name, "At line {problem.line}, {problem.reason}.")
    return
  }

  if not session.add_log(opened) {
    toasts.show("{name} is the same as a log that's already open.")
  }
}

// The message stays until it's dismissed, so that it's still there after a look at the file.
fn refuse(name: Str, why: Str) {
  toasts.show("{name} wasn't opened. {why}", kind: :error, duration: 0s)
}
