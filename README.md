# Two Sleepers, One Dream

This is a word adventure for the terminal, in five chapters. Mara dreams of a ship and Ivo of a concert hall, and both obey everything that you say. "Strike the pitch" cracks a lump of tar on the left of the screen, and rings a tuning fork on the right. You win a chapter by granting both of their wishes at once.

If a command makes sense in only one dream, the other sleeper stirs, and at ●●● they wake. Every chapter takes a stir or two. A win earns one star, and a win with the fewest possible stirs earns two. You can always undo.

## Building and starting
You need Stet, and a terminal of 80 by 24 or more to show everything. Run these in this folder:

    stet build
    tmp/main

## Your first turns
A new game opens on the list of chapters.

1. Press Enter to open the first, Tuning Up.
2. Type `take the bow` and press Enter. Both dreams obey, so nobody stirs.
   - The ship answers, "She takes her place in the bow, and finds the seam that is weeping."
   - The hall answers, "He picks up the bow. It weighs about as much as a held breath."
3. Type `tc`, which is short for "take the chord", and press Enter. Only Mara understands.
   - The ship answers, "She lifts the cord from its peg. It smells of her grandfather's shed."
   - The hall answers, "Those words mean nothing here. Left out, Ivo stirs."
4. Press `u` to undo that turn. Ivo is fast asleep again.
5. Press Esc to return to the list, and `q` to quit. The next run carries on from here.

## Playing
A command is one of the chapter's verbs, an optional "the", and one of its nouns in either dream's spelling. The verb and the noun may each be whole or just a first letter. Capitals and extra spaces don't matter.

| Key | What it does |
|-|-|
| a letter or a space | adds to the line |
| Enter | says the command, or says which word is unknown or missing. After an ending it empties the line, and after a win goes on |
| Backspace | erases the last letter or space, or a word of a suggestion |
| `u` | undoes a turn, even after someone has woken |
| `x` | starts the chapter over, which can be undone too |
| `?` | suggests the next command, or says how far to undo |
| `!` | suggests a command toward the nearest story that you haven't found, or says to start over, or that you have them all |
| Tab | opens the chapter's journal, where the arrow and page keys scroll, and Tab or Esc closes it |
| Esc | returns to the list of chapters, where `q` quits |

`u` and `x` undo and start over only when you have typed nothing, even after an ending. During play, if the line makes a command and you typed any of it, `?` and `!` are ignored like other punctuation. A story hint from `!` may cost you stirs or the win, but it never wakes anybody.

You can paste into the line too. Line breaks and tabs become spaces, all else but letters and spaces is dropped, and nothing in a paste acts as a key. That needs a terminal that marks pastes, as most do.

The journal has your route from the opening, and every story that you have found, even if you undid it. If you have said a command before with every thing just as it is now, the prompt says what happened last time.

The list shows your best stars and your count of stories in each chapter. Every chapter is open from the start, and the arrow keys choose one.

## Saving
Every command, undo and starting over is saved at once, and the next run carries on from there. The save is the first of these whose variable is set, or the file that `--save FILE` names:
- `$XDG_STATE_HOME/two-sleepers/save`
- `%LOCALAPPDATA%\two-sleepers\save`, as on Windows
- `$HOME/.local/state/two-sleepers/save`

A missing or empty file is a new game. If the file can't be read, isn't a whole save of this game, or is in use by another copy, the program says why, leaves it alone and exits with 1. If saving fails during play, "Not saved" shows until a later save works. Line ends after a whole save, such as an editor adds, do no harm.

A save that's removed or emptied during play is written again, whole, at the next turn or as you leave, short of a forced kill. The usual save's folder is made again too, but a `--save` file's isn't, and another file in the save's place is left alone. If the save can't be put back, standard error says that the game wasn't saved, and why.

## Limits
- Changing a chapter can take stars and stories from old saves.
- The usual save can't be a link out of its folder. Link the folder, or use `--save`.
- A full stop in place of a move's dash ends the save there.
- A save with half a heading is refused. Moving or removing a refused save begins a new game.
- "Not while…" doesn't promise that the command can still work.
- Alt and a key count as Esc and that key.

## What's proved
`stet prove` proves the game's rules for any chapter that could be written. The proofs cover what each rule decides. They don't rule out a crash, or a search that never ends.

**The dreams.** A dream's *things* are its bow, its pitch and so on. A *meaning* is one way that a dream can obey a command, and it fits when the things are as it needs them. A dream understands a command exactly when one of its meanings fits, and it uses the first that does. Both dreams read the command before either changes, and they would come out the same if they traded places. The game keeps what each understood.

A meaning can also *spill*, which changes a thing in the other dream. A thing that's changed takes its new state, a spill wins if both dreams change it, and every other thing stays as it was. A sleeper moves one step toward waking if only the other dream understood, and otherwise not at all.

**Winning and undoing.** A chapter is won exactly when both dreams are at peace and nobody is awake. Once it has ended, either way, commands change nothing. A win earns two stars if its stirs match the chapter's target, and otherwise one, and a chapter's best stars are always those of its best win so far. Starting over leads to the opening. Undo takes back one command or one starting over, and restores both dreams, both sleepers and the history exactly, however far back you go.

**The line.** A line's words are taken as a command exactly when they spell one of the chapter's, and never as one that they don't spell. Until the chapter ends, saying such a line says that command, as one turn. Saying any other line leaves the game as it was. Pasting changes only the line and the notice beside it.

**The hints.** A command that `?` suggests wakes nobody, and keeps the quietest win that's still possible within reach. `?` says to undo exactly when you can no longer win, and just as far as the latest turn where you could.

A command that `!` suggests begins a shortest way to a new story, of the ways that wake nobody. `!` says that every story is found exactly when the journal has them all. Otherwise it says to start over exactly when you can't reach a new one without waking someone. Asking for a story hint changes only the line and the notice, and after an ending it changes nothing.

**What's remembered.** A journal begins blank, and changes only when you say a command. It gains that command and the stories that were told, each once and in the order found, and it loses nothing. It has a reminder for a command exactly when you have said that before with every thing as it is now. The reminder records which dreams obeyed, and so who would stir again. After any play, replaying a chapter's recorded moves gives the same game, undo history, best stars, journal and reminders.

## What's only tested
The chapters, the keys, the screen and the save are only tested, and so are a few things about the hints. `stet test --scripts` runs the tests. Many of them compare the game with src/model.tests, a second version of the rules that calls none of the game's functions.

**The five chapters.** Each has a solution that wakes nobody, which matters because `?` would crash the game in a chapter that had none. In every position that can be reached, every command does what the model says. Each chapter's target is the fewest stirs possible, and all of its stories can be reached. No meaning changes a thing twice, or one that the dream lacks, since that change would be lost.

**The rest of the hints.** In every position both searches end, and `?` is on a shortest of the quietest wins, so following it ends in peace. With each story missing in turn, `!` breaks ties as the model does, and has a command to suggest from the opening. From a new game or after random play, following `!` finds every story, if you start over when you're told to or have won.

**The keys.** Examples check that each key uses the right rule, and that your typing is split into the right words. Every spelling of every command says that command and does nothing else, and after an ending it changes nothing. Random lines check that a typo says only what it spells, that punctuation after a command doesn't change it, and that a letter after another only adds to the line. Random pastes add just their letters and spaces, and do nothing in the list or the journal.

**The screen.** In every position, each half shows its own sleeper, things and wish. Every story is told on its own half and fits on 80 by 24, both there and in the journal. For each mix of meanings and changes, just the things that changed are highlighted. If a command can still work, some way of making it work changes the thing that "Not while…" blames. After random play, the reminders and the journal's stories are the model's. The route, the notices, the pictures, the key help and the list are checked on examples.

**The save.** Every move reads back into its chapter, and a save that's cut at any byte is refused. Through simulated kills and disk failures, the save opens with each turn that was shown without "Not saved". So it does through power cuts, once a first turn has been saved. After `q`, Ctrl-C or any of four signals, the file has the whole game or you're told that it doesn't, even if it was removed, emptied, cut or replaced. Of two copies that start at once, just one plays. A script also plays the built program on a real terminal, where it kills it, opens 10,000 turns and pastes 900 KB.

## Changing the game
AGENTS.md is a map of the code and the tests, and says how to add a chapter. src/book.tests plays the solutions, so it has spoilers.
