# Notes

## Open questions
None.

## Rules that must always hold
1. Both dreams read my command as they stood before I said it. Neither goes first.
2. A command that makes sense in only one dream brings the other sleeper one step closer to waking, and nothing else does.
3. I win only when both dreams are at peace and nobody is awake.
4. Every chapter can be finished without waking anybody.
5. Undo puts both dreams and both sleepers back exactly as they were.
6. A hint, from `?` or `!`, never leads me to wake someone, and never calls a night lost that can still be won.
7. The list shows the best stars that I have won in each chapter, never fewer and never more.
8. A thing is highlighted exactly when the last command changed it.
9. The game says only the command that I typed, or the suggestion that I accepted. Typing one of the chapter's commands never undoes a turn.
10. The journal and the reminders tell me only what I have seen happen, and never forget a story that I found.
11. After I quit and come back, every chapter plays and undoes exactly as if I had never left.
12. Killing the program loses no turn that I saw, unless "Not saved" was showing, and never damages the save.
13. A file that the game refuses is never changed.
14. Asking for a story hint changes nothing in my dreams, my journal or my save.
15. Following story hints, and starting over when I'm told to or have won, finds every story in a chapter.
16. When I quit, either my whole game is in the save, or I'm told that it isn't.
17. Typing a whole command and pressing Enter during play says that command, whatever punctuation follows it.
18. No paste, and no letter typed after another in the line, ever says a command, undoes a turn or starts over.
19. `!` never suggests a run that wakes someone, even if it's the shortest or the only one.

## Other rules
- A command that makes sense in neither dream changes nothing and stirs nobody.
- A dream that's at peace goes on listening, so both endings have to hold at the same moment.
- A sleeper never settles again, except by undo or starting over. In the last chapter, both begin one step from deep sleep.
- If a command brings peace and wakes someone too, the chapter is lost.
- Once a chapter has ended, either way, it takes no more commands. `u` and `x` work only when nothing is typed, as during play. What's typed shows on the ending's last row, after the stars or any notice, and the key help has Backspace in place of `u` and `x`. Enter empties the line, and after a win goes on.
- Every command that's said is one turn to undo, even if it made sense in neither dream. So is starting over, except at the opening, where it does nothing.
- If several meanings of a command fit a dream, the first that's written is used.
- "Not while…" names one thing that's in the way, though there may be others. It's taken from the meaning that comes nearest to fitting, of those that could still happen if there are any.
- From the fourth chapter, a meaning can spill over and change the other dream. A spill doesn't count as that dream understanding, and it wins if both change the same thing.
- Each chapter stays as it was left, for good. Only its typed line and its notice end with the program.
- Once a chapter has been won, the list shows its best stars for good, in place of "dreaming" or "awake". The ending's own line rates the win that was just made.
- A highlighted thing has the other dream's color if a spill set it. "Spills in" is shown even when the spill changed nothing.
- Quitting doesn't ask first.
- A panic ends the program, and the turns before it stay saved.
- The line takes letters of any alphabet, and spaces. Digits and punctuation are ignored, and so is a space when nothing has been typed.
- In a paste, CR LF counts as one space, and so does each other kind of white space, such as a no-break space.
- Enter does nothing on an empty line. On any other line that isn't a command, its notice is about the first word at fault.
- A suggestion replaces the line, and doesn't count as typed. A letter typed over all of it begins a new line. Backspace erases its noun and then its verb, and in between another noun can be typed. A hint that has no command to suggest empties the line.
- A suggestion's reminder replaces "Try this. Press Enter to say it.", for both `?` and `!`.
- If several runs to a new story are shortest, `!` suggests the first command that comes earliest in the chapter's verbs, and then in its nouns. A run may end in a win, but can't go on past one.
- `!` does nothing once the chapter has ended, in the journal, or in the list.
- A line that's too long hides the prompt's advice, and then shows just its end, beside any notice or reminder.
- While the line is a suggestion, the key help leaves out `?` and `!`, to fit on 80 columns. The keys still work.
- During play, when the line makes a command and any of it was typed, `?` and `!` are ignored like other punctuation, and the key help leaves them out.
- The journal lists the verbs and the nouns in the order that the chapter shows them.
- A save that can be read but not written still opens, and a missing one that can't be made is a new game. "Not saved" shows from the first turn.
- The usual save's folder is made at the start, and again whenever it's needed. The folder of a `--save` file is never made.
- A power cut does no more harm than a kill, except during a new save's very first turn, when it can leave a file that's refused.
- After a save fails, each command, undo and starting over tries again, and so does leaving. If that last try fails, the program says why on standard error, and exits as it would have. It says that "the last turns weren't saved" only if it can still read earlier turns in the file, and otherwise that "the game wasn't saved".
- Leaving writes nothing and says nothing if the file already has the whole game, or the game has no moves.
- A signal such as SIGTERM leaves 5 seconds for the last save, and then acts as a forced kill.
- A save that's removed or emptied during play is written again, whole, at the next turn or on any way of leaving short of a forced kill. If another file takes its place, that's left alone and "Not saved" shows, unless it's an earlier copy of the same save.
