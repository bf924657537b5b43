// A game, and the command that the player is putting together for it, one key for each word.
import ./game { Game }
import ./hints
import ./night { Chapter }
import ./words { Command, Noun, Verb }

pub type Draft = empty | begun(Verb) | ready(Command)

pub type Play {
  pub readonly game: Game,
  pub readonly draft: Draft = :empty,
  // A line for the player, which lasts until the next key.
  pub readonly notice: Text = "",
}

pub fn Play.new(chapter: Chapter) -> Play { Play { game: Game(chapter) } }

// The first letter picks a verb, and the second picks a noun by either of its spellings.
pub fn Play.type_letter(edit self, letter: Char) {
  initial = "{letter.lower_ascii()}"
  match @draft {
    :empty => {
      found = @game.chapter.verbs.first_where(verb => verb.name.starts_with(initial))
      if found is some(verb) {
        @set_draft(:begun(verb))
      } else {
        @notice = "No verb here begins with {initial}."
      }
    }
    :begun(verb) => {
      nouns = @game.chapter.nouns()
      found = nouns.first_where(
        noun => noun.name.starts_with(initial) or noun.aboard.starts_with(initial)
      )
      if found is some(noun) {
        @set_draft(:ready(Command(verb, noun)))
      } else {
        @notice = "No noun here begins with {initial}."
      }
    }
    :ready(_) => {}
  }
}

pub fn Play.erase_word(edit self) {
  @set_draft(if @draft is :ready(command) { :begun(command.verb) } else { :empty })
}

pub fn Play.say(edit self) {
  :ready(command) = @draft else return
  @game.say(command)
  @set_draft(:empty)
}

pub fn Play.undo(edit self) {
  @game.undo()
  @set_draft(:empty)
}

pub fn Play.start_over(edit self) {
  @game.start_over()
  @set_draft(:empty)
}

// A hint fills in the command, and leaves it to the player to say it.
pub fn Play.ask_for_hint(edit self) {
  match hints.advise(@game) {
    :say(command) => (@draft, @notice) = (:ready(command), "Try this. Press Enter to say it.")
    :undo(turns) => (@draft, @notice) =
      (:empty, "There's no peace this way. Undo {turns.with_noun("turn", "turns")}.")
    :finished => {}
  }
}

fn Play.set_draft(edit self, draft: Draft) {
  @draft = draft
  @notice.clear()
}
