# Notes

## Rules that must always hold
1. Both dreams read my command as they stood before I said it. Neither goes first.
2. A command that makes sense in only one dream brings the other sleeper one step closer to waking, and nothing else does.
3. I win only when both dreams are at peace and nobody is awake. So a command that brings peace and wakes someone too loses the chapter.
4. Every chapter can be finished without waking anybody.
5. Undo puts both dreams and both sleepers back exactly as they were.
6. The game says only the command that I typed, or the suggestion that I accepted. During play, a whole command and Enter says that command, whatever punctuation follows it. Typing one of the chapter's commands never undoes a turn. No paste, and no letter typed after another in the line, ever says a command, undoes a turn or starts over.
7. A hint, from `?` or `!`, never leads me to wake someone, even if that's the shortest way to a story or the only one. It never calls a night lost that can still be won.
8. Asking for a story hint changes nothing in my dreams, my journal or my save.
9. Following story hints, and starting over when I'm told to or have won, finds every story in a chapter.
10. The list shows the best stars that I have won in each chapter, never fewer and never more.
11. A thing is highlighted exactly when the last command changed it.
12. The journal and the reminders tell me only what I have seen happen, and never forget a story that I found.
13. When I quit, either my whole game is in the save, or I'm told that it isn't. When I come back to it, every chapter plays and undoes exactly as if I had never left.
14. Killing the program loses no turn that I saw, unless "Not saved" was showing, and never damages the save.
15. A file that the game refuses is never changed.

## Other rules

### The dreams
- A command that makes sense in neither dream changes nothing, but it's still one turn to undo.
- Starting over at the opening does nothing, and isn't a turn.
- A dream that's at peace goes on listening, so a later command can still change it.
- A sleeper never settles again, except by undo or starting over. In the last chapter, both begin one step from deep sleep.
- Spills begin in the fourth chapter. A spill doesn't count as the other dream understanding the command.

### The line
- The line takes letters of any alphabet. It ignores digits and punctuation, and a space when nothing has been typed.
- In a paste, CR LF counts as one space, and so does each other kind of white space, such as a no-break space.
- Enter does nothing on an empty line during play. On any other line that isn't a command, its notice is about the first word at fault.
- A line that's too long hides the prompt's advice, and then shows just its end, beside any notice or reminder.
- After an ending, what's typed shows on the ending's last row, after the stars or any notice, and the key help has Backspace in place of `u` and `x`.
- Each chapter keeps its line and its notice while another is open, but they aren't saved.

### Hints
- A suggestion replaces the line, and doesn't count as typed. A letter typed over all of it begins a new line. Backspace erases its noun and then its verb, and in between another noun can be typed. A hint that has no command to suggest empties the line.
- A suggestion's reminder replaces "Try this. Press Enter to say it.", for both `?` and `!`.
- If several ways to a new story are shortest, `!` suggests the first command that comes earliest in the chapter's verbs, and then in its nouns. A way may end in a win, but can't go on past one.
- Neither hint key does anything in the journal or the list. After a waking, `?` still says how far to undo.
- The key help leaves out `?` and `!` when they count as punctuation. It also leaves them out while the line is a suggestion, to fit on 80 columns, though they still work then.

### The screen
- "Not while…" names one thing that's in the way, though there may be others. It's taken from the meaning that comes nearest to fitting, of those that could still happen if there are any.
- A highlighted thing has the other dream's color if a spill set it. "Spills in" is shown even when the spill changed nothing.
- In the list, a chapter's stars take the place of "dreaming" or "awake" for good. A win's own line rates the win that was just made.
- The journal lists the verbs and the nouns in the order that the chapter shows them.

### Saving and leaving
- The usual save's folder is made at the start. The folder of a `--save` file is never made.
- A save that can be read but not written still opens, and a missing one that can't be made is a new game. "Not saved" shows from the first turn.
- If an earlier copy of the same save takes its place during play, that copy is brought up to date.
- After a save fails, each command, undo and starting over tries again, and so does leaving. If that last try fails, the program still exits as it would have. It says that "the last turns weren't saved" only if it can still read earlier turns in the file, and otherwise that "the game wasn't saved".
- Leaving doesn't ask first. It writes nothing and says nothing if the file already has the whole game, or the game has no moves.
- A signal such as SIGTERM leaves 5 seconds for the last save, and then acts as a forced kill.
- A panic ends the program, and the turns before it stay saved.
- A power cut does no more harm than a kill, except during a new save's very first turn, when it can leave a file that's refused.
