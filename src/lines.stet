// What a line at the prompt says, in a chapter's vocabulary.
import ./night { Chapter, offers }
import ./words { Command, Noun, Verb }

// Why a line isn't a command. Each Text is the word at fault.
pub type Problem =
  | missing_verb
  | unknown_verb(Text)
  | missing_noun
  | unknown_noun(Text)
  | extra_word(Text)

// A line that isn't a command may still begin with a verb.
pub type Parsed = command(Command) | refused(verb: Verb?, problem: Problem)

pub fn Parsed.verb(self) -> Verb? {
  match self {
    :command(command) => command.verb
    :refused(verb, _) => verb
  }
}

pub fn Parsed.noun(self) -> Noun? {
  if self is :command(command) { command.noun } else { none }
}

pub fn parse(chapter: Chapter, line: Str) -> Parsed {
  lowered = line.lower_ascii()
  parse_words(chapter, lowered.words().list())
}

fn parse_words(chapter: Chapter, typed: [Str]) -> Parsed {
  // Words are never taken for a command that they don't spell, or refused if they spell one.
  claim if result is :command(command) { offers(chapter, command) and spells(typed, command) }
  claim every command: Command {
    if offers(chapter, command) and spells(typed, command) { result is :command(_) }
  }

  first = typed.first() else return :refused(none, :missing_verb)
  if first == "the" { return :refused(none, :missing_verb) }

  // Two initials need no space between them.
  if typed.size == 1 and first.size == 2 and first.is_ascii() {
    if verb_for(chapter, first[..1]) is some(verb) { return with_noun(chapter, verb, first[1..]) }
  }

  verb = verb_for(chapter, first) else return :refused(none, :unknown_verb(first))
  noun_at = if typed.get(1) == "the" { 2 } else { 1 }
  word = typed.get(noun_at) else return :refused(verb, :missing_noun)
  parsed = with_noun(chapter, verb, word)
  if parsed is :command(_) and typed.get(noun_at + 1) is some(extra) {
    return :refused(verb, :extra_word(extra))
  }

  parsed
}

spec fn spells(typed: [Str], command: Command) -> Bool {
  match typed {
    [pair] => pair.size == 2 and names(pair.bytes[..1], pair.bytes[1..], command)
    [verb, noun] => names(verb, noun, command)
    [verb, article, noun] => article == "the" and names(verb, noun, command)
    else => false
  }
}

spec fn names(verb: [u8], noun: [u8], command: Command) -> Bool {
  is_whole_or_initial(verb, command.verb.name)
    and (is_whole_or_initial(noun, command.noun.name)
      or is_whole_or_initial(noun, command.noun.aboard))
}

spec fn is_whole_or_initial(word: [u8], whole: [u8]) -> Bool {
  word == whole or (word.size == 1 and word.first() == whole.first())
}

fn verb_for(chapter: Chapter, word: Str) -> Verb? {
  chapter.verbs.first_where(verb => stands_for(word, verb.name))
}

fn with_noun(chapter: Chapter, verb: Verb, word: Str) -> Parsed {
  nouns = chapter.nouns()
  found = nouns.first_where(noun => stands_for(word, noun.name) or stands_for(word, noun.aboard))
  if found is some(noun) {
    :command(Command(verb, noun))
  } else {
    :refused(verb, :unknown_noun(word))
  }
}

// A word is typed whole, or as just its first letter.
fn stands_for(word: Str, whole: Str) -> Bool {
  word == whole or (word.size == 1 and whole.starts_with(word))
}
