// A command log, as the rest of the page sees it. A command is known by its position in the log.
import time
import ./shape { Shape }

// Milliseconds since 1970, within the years that a timestamp can name.
pub type Instant = Int where time.min_millis <= it <= time.max_millis

pub type Verb = create | modify | delete | undo | redo

// Creations, edits and deletions are the editing actions. Only they have a fate.
pub fn Verb.is_action(self) -> Bool {
  claim result == (self is not :undo | :redo)

  self is :create | :modify | :delete
}

// An undo or a redo has only its time and its verb, and only an edit has a property.
pub data Command {
  at: Instant,
  verb: Verb,
  tool: Text = "",
  object: Text = "",
  property: Text = "",
  value: Text = "",
  shape: Shape = [],  // The object's new outline, if this command changed it.
}

pub type Log { pub readonly commands: List<Command> }
  claim not @commands.is_empty()
  claim every i in 1..@commands.size { @commands[i - 1].at <= @commands[i].at }

// Returns none if there are no commands, or if they aren't in order of time.
pub fn Log.of(take commands: List<Command>) -> Log? {
  claim (result is none)
    == (commands.is_empty() or any i in 1..commands.size { commands[i].at < commands[i - 1].at })
  claim if result is some(log) { identical(log.commands, commands) }

  if commands.is_empty() { return none }
  for i in 1..commands.size {
    if commands[i].at < commands[i - 1].at { return none }
  }

  Log { commands }
}
