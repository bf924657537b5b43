// A game, and the command that the player is typing for it.
import unicode
import ./draft { Draft }
import ./game { Game }
import ./hints
import ./lines { Parsed, Problem }
import ./night { Chapter }

pub type Play {
  pub readonly game: Game,
  pub readonly draft: Draft = Draft(),
  // A line for the player, which lasts until the next key.
  pub readonly notice: Text = "",
}

pub fn Play.new(chapter: Chapter) -> Play { Play { game: Game(chapter) } }

pub fn Play.parsed(self) -> Parsed { lines.parse(@game.chapter, @draft.line()) }

// `key` is a letter or a space.
pub fn Play.type_key(edit self, key: Char) {
  @draft.add(key)
  if @draft.has_typing() { @notice.clear() }
}

pub fn Play.erase(edit self) {
  @draft.erase()
  @notice.clear()
}

// A line that isn't a command stays, to be corrected.
pub fn Play.say(edit self) {
  match @parsed() {
    :command(command) => {
      @game.say(command)
      @clear_line()
    }
    :refused(_, problem) => @notice = explain(problem)
  }
}

fn explain(problem: Problem) -> Text {
  match problem {
    :missing_verb => "The verb is missing."
    :unknown_verb(word) => "{quoted(word)} isn't a verb here."
    :missing_noun => "The noun is missing."
    :unknown_noun(word) => "{quoted(word)} isn't a noun here."
    :extra_word(word) => "{quoted(word)} can't follow the noun."
  }
}

// A longer word is cut short, so that the notice leaves room for the line.
const quoted_columns = 24

fn quoted(word: Str) -> Text { "“{unicode.truncate(word, quoted_columns)}”" }

pub fn Play.undo(edit self) {
  @game.undo()
  @clear_line()
}

pub fn Play.start_over(edit self) {
  @game.start_over()
  @clear_line()
}

// A hint fills in the command, and leaves it to the player to say it.
pub fn Play.ask_for_hint(edit self) {
  match hints.advise(@game) {
    :say(command) =>
      (@draft, @notice) = (Draft.suggesting(command), "Try this. Press Enter to say it.")
    :undo(turns) => (@draft, @notice) =
      (Draft(), "There's no peace this way. Undo {turns.with_noun("turn", "turns")}.")
    :finished => {}
  }
}

fn Play.clear_line(edit self) {
  @draft = Draft()
  @notice.clear()
}
