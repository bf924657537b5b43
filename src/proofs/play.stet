// The program never runs this. It's here to prove that a save needs only the moves.
part of play

// All that a player can do to a Play. If a key calls a new method, give it a case here.
pub type Action =
  | type_key(Char)
  | paste(Text)
  | erase
  | empty_line
  | say
  | undo
  | start_over
  | ask_for_hint
  | ask_for_story_hint
  | come_back

// Whatever the player does, in any number of runs, the moves that were taken bring it all back.
pub fn moves_restore_everything(chapter: Chapter, actions: [Action]) -> Bool {
  claim result

  proof maps_go_by_entries()
  var played = Play(chapter), restored = Play(chapter)
  for action in actions {
    invariant has_same_progress(played, restored)
    invariant played.new_moves.is_empty() and restored.new_moves.is_empty()

    match action {
      :type_key(key) => played.type_key(key)
      :paste(text) => played.paste(text)
      :erase => played.erase()
      :empty_line => played.empty_line()
      :say => played.say()
      :undo => played.undo()
      :start_over => played.start_over()
      :ask_for_hint => played.ask_for_hint()
      :ask_for_story_hint => played.ask_for_story_hint()
      :come_back => played = copy restored
    }

    if played.take_new_moves() is [move] {
      restored.apply(move)
      prove played.game == restored.game by { cases action }
      prove identical(played.journal, restored.journal) by { cases action }
    }
  }

  played.game == restored.game
    and played.best_stars == restored.best_stars
    and played.journal == restored.journal
}

spec fn has_same_progress(one: Play, other: Play) -> Bool {
  identical(one.game, other.game)
    and one.best_stars == other.best_stars
    and identical(one.journal, other.journal)
}
