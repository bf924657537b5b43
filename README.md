# Two Sleepers, One Dream

A word adventure for the terminal, in five chapters. Mara dreams of a ship and Ivo of a concert hall, and both obey everything that you say. "Strike the pitch" cracks a lump of tar on the left of the screen, and rings a tuning fork on the right. Grant both of their wishes at once.

If a command makes sense in only one dream, the other sleeper stirs, and at ●●● they wake. Every chapter takes a stir or two, and gives a second star for the fewest possible.

## Playing
It needs a terminal of 80 by 24 or more to show everything.

    stet build
    tmp/main

Press Enter to open the first chapter. Then type "take the bow", or just `tb`, and press Enter.

A command is one of the chapter's verbs, an optional "the", and one of its nouns in either spelling. The verb and the noun may each be whole or just a first letter. Capitals and extra spaces don't matter. `u` and `x` undo and start over only when you have typed nothing, even after an ending. During play, if the line makes a command and you typed any of it, `?` and `!` are ignored like other punctuation.

You can paste into the line too. Line breaks and tabs become spaces, all else but letters and spaces is dropped, and nothing in a paste acts as a key. That needs a terminal that marks pastes, as most do.

| Key | What it does |
|-|-|
| a letter or a space | adds to the line |
| Enter | says the command, or says which word is unknown or missing. After an ending it empties the line, and after a win goes on |
| Backspace | erases the last letter or space, or a word of a suggestion |
| `u` | undoes a turn, even after someone has woken |
| `x` | starts the chapter over, which can be undone too |
| `?` | suggests the next command, or says how far to undo |
| `!` | suggests a command toward the nearest story that you haven't found, or says to start over, or that you have them all |
| Tab | opens the chapter's journal, where the arrow and page keys scroll, and Tab or Esc closes it |
| Esc | returns to the list of chapters, where `q` quits |

The journal has your route from the opening, and every story that you have found, even if you undid it. If you have said a command before with every thing just as it is now, the prompt says what happened last time.

A story hint may cost you stirs or the win, but it never wakes anybody.

The list shows your best stars and your count of stories in each chapter. Every chapter is open from the start.

## Saving
Every command, undo and starting over is saved at once, and the next run carries on from there. The save is the first of these whose variable is set, or the file that `--save FILE` names:
- `$XDG_STATE_HOME/two-sleepers/save`
- `%LOCALAPPDATA%\two-sleepers\save`, as on Windows
- `$HOME/.local/state/two-sleepers/save`

A missing or empty file is a new game. If the file can't be read, isn't a whole save of this game, or is in use by another copy, the program says why, leaves it alone and exits with 1. If saving fails during play, "Not saved" shows until a later save works. Line ends after a whole save, such as an editor adds, do no harm.

A save that's removed or emptied during play is written again, whole, at the next turn or as you leave, short of a forced kill. The usual save's folder is made again too, but a `--save` file's isn't, and another file in the save's place is left alone. If the save can't be put back, standard error says that the game wasn't saved, and why.

## Limits
- Changing a chapter can take stars and stories from old saves.
- The usual save can't be a link out of its folder. Link the folder, or use `--save`.
- A full stop in place of a move's dash ends the save there.
- A save with half a heading is refused. Moving or removing a refused save begins a new game.
- "Not while…" doesn't promise that the command can still work.
- Alt and a key count as Esc and that key.

## What's proved
A dream's *things* are its bow, its pitch and so on. A *meaning* is one way that a dream can obey a command, and it fits when the things are as it needs them. A *spill* is a change that it makes in the other dream.

These hold for any chapter that could be written:
- A dream understands a command exactly when one of its meanings fits, and uses the first that does.
- Both dreams read a command before either changes, and would come out the same if they traded places. The game keeps what each understood, for the screen to tell.
- A thing that a meaning or a spill changes takes its new state, a spill wins if both change it, and every other thing stays as it was.
- A sleeper moves one step toward waking if only the other dream understood the command, and otherwise not at all.
- A chapter is won exactly when both dreams are at peace and nobody is awake. Once it has ended, commands change nothing.
- Starting over leads to the chapter's opening. Undo takes back one command or one starting over, and restores both dreams, both sleepers and the history exactly, however far back you go.
- A command that `?` suggests wakes nobody, and keeps the quietest win that's still possible within reach. That it brings the win any nearer is only tested.
- `?` says to undo exactly when you can no longer win, and just as far as the latest turn where you could.
- A command that `!` suggests begins a shortest way to a new story, of the ways that wake nobody. Which one it takes in a tie is only tested.
- `!` says that every story is found exactly when the journal has them all. Otherwise it says to start over exactly when you can't reach a new one without waking someone. That starting over helps is only tested.
- Asking for a story hint changes only the line and the notice, and records no move to save. Once the chapter has ended, it changes nothing.
- Pasting changes only the line and the notice, and records no move to save. What it adds to the line is only tested.
- A line's words are taken as a command exactly when they spell one of the chapter's, and never as one that they don't spell. Until the chapter ends, saying the line says that command, as one turn. Saying any other line leaves the game as it was.
- A chapter's best stars are those of its best win so far, whatever is said, undone or started over. A win earns two if its stirs match the chapter's target, and otherwise one. That the target is the fewest possible is only tested.
- A journal begins blank, and changes only when you say a command. It gains that command and the stories that were told, each once and in the order found, and loses nothing.
- A command has a reminder exactly when you have said it before with every thing as it is now. The reminder records which dreams obeyed, and so who would stir again.
- After any play, replaying a chapter's recorded moves gives the same game, undo history, best stars, journal and reminders.

The proofs stop at the rules. These parts around them are only tested:
- **The keys:** that each one, including `u`, `x`, `?` and `!`, and each paste, uses the right rule on your game, and that your typing is split into the right words.
- **The screen:** all that it shows, including hints, reminders, highlights, stars, "Not while…" clues and the journal's page.
- **The save:** writing the moves to a file, reading them back and giving them to the right chapter.
- **The five chapters:** that each can be won without waking anybody, and that its searches for hints end. In a chapter with no solution, `?` would crash the game. Tests also check that no meaning changes a thing twice, or one that the dream lacks, since that change would be lost.

## What's only tested
The tests have a second version of the rules, src/model.tests, which calls none of the game's functions. They compare the two in every position that can be reached in the five chapters:
- Every command does what the model says.
- Each hint from `?` is on a shortest of the quietest wins, so following them ends in peace.
- With each story missing in turn, `!` gives the model's answer, ties included, and from the opening it always has a command to suggest.
- Each chapter's count of fewest stirs is right, and just those wins get the second star.
- Each half of the screen shows its own sleeper's meter and face, and its own things and wish.
- A thing is highlighted exactly when the last command changed it, and in the right color. One screen is drawn for each mix of meanings and changes.
- If a command can still be made to work, some way of doing so changes the thing that "Not while…" blames.

They also check that:
- Each supplied chapter has a solution that wakes nobody, and no change that would be lost. src/book.tests plays the solutions, so it has spoilers.
- Every story can be reached, is told on its own half with any stir or spill, and fits on 80 by 24.
- Every spelling of every command says that command and does nothing else, and after an ending it changes nothing. Lines with random typos say just what they spell, and punctuation after a command doesn't change it.
- Random letters that follow another change no turn, during play or after either ending. The line shows beside each chapter's endings, and hides nothing on 80 by 24.
- Random pastes add just their letters and spaces to the line, and do nothing in the list or the journal.
- After random play, the reminders at the prompt and the journal's stories are the model's. With every story found, the count is the chapter's total, and scrolling shows each one whole on 80 by 24.
- From a new game, and after random play, following story hints finds every story and wakes nobody, if you start over when you're told to or have won. Asking for one leaves the save's bytes as they were.
- Every move reads back from a save, and a save that's cut at any byte is refused. Line ends after one change nothing.
- After `q`, Ctrl-C or any of four signals, the file has the whole game or standard error says that it doesn't, even if it was removed, emptied, cut or replaced, or its folder was removed.
- Through simulated kills and disk failures, the save opens with each turn that was shown without "Not saved". So it does through power cuts, once a first turn has been saved. Of two copies that start at once, just one plays.
- The built program comes back after SIGKILL, and stays quick with 10,000 turns saved. It puts that save back at SIGTERM, and takes a paste of 900 KB.
- The route, the files that are refused, the other keys, the prompt and its notices, the stars in the list and the wording of the clues are right, on examples.

## The code
src/dream.stet, night.stet and game.stet have the rules, src/draft.stet keeps the typed line and src/lines.stet reads it, src/reasons.stet picks the clues, src/hints.stet and story_hints.stet search for the hints, src/journal.stet keeps what has been seen, src/save_format.stet and save_file.stet keep the save, and src/chapters/ has the writing. To add a chapter, list it in src/book.stet and give it a walkthrough in src/book.tests. If you change a rule, change it in src/model.tests too.

A save lists moves by their chapter's title and their words, and they're played again at the start. So renaming a chapter or a word makes old saves be refused, and changing a meaning changes where their moves lead.
