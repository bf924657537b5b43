// The line at the prompt: whatever is left of a hint's suggestion, and then what the player typed.
import unicode
import ./words { Command, Verb }

type Suggestion = nothing | verb(Verb) | whole(Command)

pub type Draft { suggestion: Suggestion = :nothing, typed: Text = "" }

pub fn Draft.new() -> Draft { Draft {} }

pub fn Draft.suggesting(command: Command) -> Draft { Draft { suggestion: :whole(command) } }

pub fn Draft.has_typing(self) -> Bool { not @typed.is_empty() }

pub fn Draft.is_empty(self) -> Bool { @suggestion is :nothing and not @has_typing() }

// Returns true if the line is all or part of a suggestion, with nothing typed after it.
pub fn Draft.is_suggestion(self) -> Bool { @suggestion is not :nothing and not @has_typing() }

pub fn Draft.line(self) -> Text {
  match @suggestion {
    :nothing => @typed
    :verb(verb) => "{verb.name} the {@typed}"
    :whole(command) => "{command}"
  }
}

// The line takes letters, and spaces once something has been typed. Returns false for other keys.
pub fn Draft.add(edit self, key: Char) -> Bool {
  is_taken = if key == ' ' { @has_typing() } else { unicode.is_letter(key) }
  if not is_taken { return false }
  if @suggestion is :whole(_) { @suggestion = :nothing }
  @typed.push_char(key)
  true
}

// Typing is erased a key at a time, and a suggestion a word at a time.
pub fn Draft.erase(edit self) {
  if @typed.pop() is not none { return }
  @suggestion = if @suggestion is :whole(command) { :verb(command.verb) } else { :nothing }
}
