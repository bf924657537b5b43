// The line at the prompt: whatever is left of a hint's suggestion, and then what the player typed.
import ./words { Command, Verb }

type Suggestion = nothing | verb(Verb) | whole(Command)

pub type Draft { suggestion: Suggestion = :nothing, typed: Text = "" }

pub fn Draft.new() -> Draft { Draft {} }

pub fn Draft.suggesting(command: Command) -> Draft { Draft { suggestion: :whole(command) } }

pub fn Draft.has_typing(self) -> Bool { not @typed.is_empty() }

pub fn Draft.is_empty(self) -> Bool { @suggestion is :nothing and not @has_typing() }

pub fn Draft.line(self) -> Text {
  match @suggestion {
    :nothing => @typed
    :verb(verb) => "{verb.name} the {@typed}"
    :whole(command) => "{command}"
  }
}

// `key` is a letter or a space.
pub fn Draft.add(edit self, key: Char) {
  if key == ' ' and not @has_typing() { return }
  if @suggestion is :whole(_) { @suggestion = :nothing }
  @typed.push_char(key)
}

// Typing is erased a key at a time, and a suggestion a word at a time.
pub fn Draft.erase(edit self) {
  if @typed.pop() is not none { return }
  @suggestion = if @suggestion is :whole(command) { :verb(command.verb) } else { :nothing }
}
