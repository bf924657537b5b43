# Two Sleepers, One Dream

A word adventure for the terminal, in five chapters. Mara dreams of a ship and Ivo of a concert hall, and both obey everything that you say. "Strike the pitch" cracks a lump of tar on the left of the screen, and rings a tuning fork on the right. Grant both of their wishes at once.

If a command makes sense in only one dream, the other sleeper stirs, and at ●●● they wake. Every chapter takes a stir or two, and gives a second star for the fewest possible.

## Playing
It needs a terminal of 80 by 24 or more to show everything.

    stet build
    tmp/main

Press Enter to open the first chapter, and then `t`, `b` and Enter to say "take the bow".

| Key | What it does |
|-|-|
| a letter | picks the verb, and then the noun, that begins with it |
| Enter | says the command |
| Backspace | erases a word |
| `u` | undoes a turn, even after someone has woken |
| `x` | starts the chapter over, which can be undone too |
| `?` | suggests the next command, or says how far to undo |
| Esc | returns to the list of chapters, where `q` quits |

Nothing is saved, and every chapter is open from the start.

## What's proved
These hold for any chapter that could be written:
- Both dreams change by what a command meant before either changed, and come out the same if they trade places.
- A sleeper moves one step toward waking if only the other dream understood the command, and otherwise not at all.
- A chapter is won exactly when both dreams are at peace and nobody is awake.
- Undo after a command restores both dreams, both sleepers and the history exactly.

## What's only tested
- Each supplied chapter has a solution that wakes nobody. src/book.tests plays them, so it has spoilers.
- A change to one thing in a dream leaves its other things alone, and starting over can be undone.
- Hints lead to peace and don't give up early, and each chapter's count of fewest stirs is right.
- The keys and the screen, including that every story can be reached and fits on 80 by 24.

## The code
src/dream.stet, night.stet and game.stet have the rules, and src/chapters/ has the writing. To add a chapter, list it in src/book.stet and give it a walkthrough in src/book.tests.
