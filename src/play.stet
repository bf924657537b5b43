// A game, and the command that the player is typing for it.
import unicode
import ./draft { Draft }
import ./game { Game, Move, Stars, stars_for }
import ./hints
import ./journal { Effect, Journal, has_learned, is_blank }
import ./lines { Parsed, Problem }
import ./night { Chapter }
import ./story_hints
import ./words { Command }

part proofs/play

pub type Play {
  pub readonly game: Game,
  pub readonly best_stars: Stars = 0,
  pub readonly journal: Journal = Journal(),
  pub readonly draft: Draft = Draft(),
  // A hint's words, or why the line was refused. A move clears it, as does an edit during play.
  pub readonly notice: Text = "",
  // The moves that haven't been taken for saving yet.
  new_moves: List<Move> = [],
}
  // The best stars never fall, and rise just to those of a win that has been made.
  claim every pub method {
    @best_stars == max(old @best_stars, stars_for(@game.chapter, @game.now.night))
  }

  // The journal learns from each command that's heard, and nothing else changes it.
  claim every pub method {
    if @game.past.size > (old @game).past.size and @game.now.heard is some(heard) {
      has_learned(@journal, old @journal, @game.chapter, (old @game).now.night, heard.command)
    } else {
      identical(@journal, old @journal)
    }
  }

  // A win that undo can bring back has been counted already.
  claim stars_for(@game.chapter, @game.now.night) <= @best_stars
  claim every turn in @game.past { stars_for(@game.chapter, turn.night) <= @best_stars }

pub fn Play.new(chapter: Chapter) -> Play {
  claim result.best_stars == stars_for(chapter, chapter.start())
  claim is_blank(result.journal)

  game = Game(chapter)
  Play { best_stars: game.stars(), game }
}

pub fn Play.parsed(self) -> Parsed { lines.parse(@game.chapter, @draft.line()) }

pub fn Play.reminder(self) -> Effect? {
  :command(command) = @parsed() else return none
  @journal.last_time(@game.now.night, command)
}

// Returns true if Enter would say a command, and the player typed at least part of it.
pub fn Play.has_typed_command(self) -> Bool {
  not @game.has_ended() and @draft.has_typing() and @parsed() is :command(_)
}

pub fn Play.type_key(edit self, key: Char) {
  if @draft.add(key) { @clear_stale_notice() }
}

// A paste is typed a key at a time, with a space for each line break or other white space.
pub fn Play.paste(edit self, text: Str) {
  // A paste never says a command, undoes a turn or starts over.
  claim identical(self, Play { ..old self, draft: @draft, notice: @notice })

  for key in text.replace("\r\n", "\n").chars {
    @type_key(if key.is_space() { ' ' } else { key })
  }
}

pub fn Play.erase(edit self) {
  @draft.erase()
  @clear_stale_notice()
}

// During play the notice is about the line, so an edit makes it stale. After an ending it says how
// far to undo, which stays true whatever is typed.
fn Play.clear_stale_notice(edit self) {
  if not @game.has_ended() { @notice.clear() }
}

pub fn Play.empty_line(edit self) { @draft = Draft() }

// A line that isn't a command stays, to be corrected.
pub fn Play.say(edit self) {
  claim if (old @game).outcome() is :dreaming and (old self).parsed() is :command(command) {
    @game.now.heard?.command == command and @game.past == (old @game).past + [(old @game).now]
  } else {
    @game == old @game
  }

  if @game.has_ended() { return }
  match @parsed() {
    :command(command) => @make(:say(command))
    :refused(_, problem) => @notice = explain(problem)
  }
}

fn explain(problem: Problem) -> Text {
  match problem {
    :missing_verb => "The verb is missing."
    :unknown_verb(word) => "{quoted(word)} isn't a verb here."
    :missing_noun => "The noun is missing."
    :unknown_noun(word) => "{quoted(word)} isn't a noun here."
    :extra_word(word) => "{quoted(word)} can't follow the noun."
  }
}

// A longer word is cut short, so that the notice leaves room for the line.
const quoted_columns = 24

fn quoted(word: Str) -> Text { "“{unicode.truncate(word, quoted_columns)}”" }

pub fn Play.undo(edit self) { @make(:undo) }

pub fn Play.start_over(edit self) { @make(:start_over) }

// A hint fills in the command, and leaves it to the player to say it.
pub fn Play.ask_for_hint(edit self) {
  match hints.advise(@game) {
    :say(command) => @suggest(command)
    :undo(turns) => @tell("There's no peace this way. Undo {turns.with_noun("turn", "turns")}.")
    :finished => {}
  }
}

pub fn Play.ask_for_story_hint(edit self) {
  // Only the line and the notice change, so there's no move to save.
  claim identical(self, Play { ..old self, draft: @draft, notice: @notice })
  claim if (old @game).outcome() is not :dreaming { identical(self, old self) }

  if @game.has_ended() { return }
  match story_hints.advise(@game.chapter, @game.now.night, @journal) {
    :say(command) => @suggest(command)
    :start_over => @tell("No new story this way. Start over with x.")
    :all_found => @tell("You have found every story here.")
  }
}

fn Play.suggest(edit self, command: Command) {
  @draft = Draft.suggesting(command)

  // These words would hide the suggestion's reminder.
  @notice = if @reminder() is none { "Try this. Press Enter to say it." } else { "" }
}

// The line is emptied, so that u and x are shortcuts.
fn Play.tell(edit self, notice: Str) { (@draft, @notice) = (Draft(), notice) }

fn Play.make(edit self, move: Move) {
  @apply(move)
  @new_moves.push(move)
  @draft = Draft()
  @notice.clear()
}

// All that outlasts the program changes just here, so a save needs only the moves.
pub fn Play.apply(edit self, move: Move) {
  match move {
    :say(command) => if not @game.has_ended() {
      @journal.record(@game.chapter, @game.now.night, command)
      @game.say(command)
      @best_stars = max(@best_stars, @game.stars())
    }
    :start_over => @game.start_over()
    :undo => @game.undo()
  }
}

pub fn Play.take_new_moves(edit self) -> List<Move> { replace(edit @new_moves, []) }
