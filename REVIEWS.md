# Reviews

## 2027-01-07, at a06ab39
One small bug, in saving. None in the rules, the hints, the journal or the screen.

### What I tried
All of it was in the built program, on a terminal.
- 5,400 random commands, hints, undos and fresh starts, in all five chapters and at three sizes, with 45 runs ended by SIGKILL, SIGTERM or SIGHUP. The things, meters, stories, reminders, stars, counts and `!` suggestions matched a model that I wrote separately. No `?` suggestion woke anyone, and all 99 stories were found.
- Odd lines (other alphabets, wide letters, long words), typing after an ending, going on to a chapter that has a line waiting, and sizes from 1 by 1 to 300 by 90.
- Saves that were cut short, doubled, given CRLF line ends or reached through links, and a pipe, a folder and a 3 GB file in a save's place.
- Removing, emptying, cutting, moving and replacing the save during play, and a second copy started on the replacement.
- Long saves. 10,000 turns are immediate. A million take 1.4 s to open and 1.3 GB of memory, and then play at once.

I didn't try file permissions, a full disk, a real power cut or Windows.

### Bug: a save that's removed or emptied after the last turn is lost without warning
- **Input:** Run with `--save FILE`, and win Tuning Up by `tb tc sp tp sc tb`. With the game still open, remove FILE or empty it. Press Esc and `q`, and start again.
- **Right answer:** The list shows "★★ perfect peace" and 11 of 13. NOTES.md says "A save that's removed or emptied during play is written again, whole", and rule 11 says that quitting and coming back changes nothing.
- **What it did:** It showed the stars up to the quit, never showed "Not saved", printed nothing and exited with 0. The next run was a new game. With one more turn before quitting, the whole save does come back.

### For the owner to decide
I saw each of these, and each may be deliberate.
1. **Should stars and stories outlast an edit to a chapter?** README.md names this gap. In a scratch copy, I made the ship's "strike the pitch" need the cord on its peg. The win above then opened as "awake" with 6 of 13, with no stars and no warning. So a later release could break rules 7 and 10 for old saves.
2. **May the usual save be a link?** Move it to another folder, as for syncing, and leave a symbolic link in its place. The game exits with 1, saying "access is denied" and advising a change to package.stet, even if `--save` names that link. Nothing is lost. Linking the whole folder works, and so does `--save` with a link elsewhere.
3. **Should pasting work?** Paste "take the bow" on a terminal that marks pastes, as tmux does. The line stays empty, with no notice.
4. **Should a save with a full stop in the middle be refused?** In the win above, change the second move's dash to a full stop. It opens with one turn and no warning, and the next turn erases the other five from the file. It takes a hand edit or damage, and looks just like a write that was interrupted.
5. **Should a save with only part of its heading be a new game?** NOTES.md says that a power cut in the very first turn can leave a file that's refused. Half a heading, or just zeros, stops the game from starting until the player removes the file, and the message doesn't say to. At most one turn is lost.

## 2027-01-08, at 1a71ff8
No new bug. The code hasn't changed since the review above, so its bug and questions still stand.

### What I tried
I looked where that review didn't, in the built program on a terminal.
- Permissions: saves and folders that can't be read, written or entered, with a second copy started meanwhile, and the permissions then put right.
- A failing disk, by injected errors and a limit on file size: no space at each write of a turn, writes that stop partway, and failures to open, lock, read, resize or sync, both once and for good. A failed save showed "Not saved" and kept the earlier turns, and the next good one caught up. Keys typed during slow syncs were all kept.
- Leaving while "Not saved" showed and the disk had recovered, by `q`, Ctrl-C, four signals and closing the terminal. Each saved the missed turn. Ctrl-Z, a resize and `fg` kept the line and the lock.
- About 40 ways to start: empty, relative and missing variables, odd names for `--save`, dangling links, no terminal, and a save with control codes in it.
- Keys that the game doesn't list: Alt, Ctrl, function and keypad keys, and bytes that aren't UTF-8.
- Page Up and Page Down through all five full journals. All 99 stories showed whole, and a journal reopens at its top.
- Every "Not while…" clue that can be reached, in a model of the chapters. None names a state that a spill has just replaced.

I didn't try a disk that was really full, a real power cut or Windows.

### For the owner to decide
I saw each of these, and each may be deliberate.
1. **Should `!` or `?` at the end of a whole command replace it?** At the opening of Tuning Up, type "strike the pitch!" and Enter. The game whispers "take the bow", since `!` asked for a hint and Enter accepted it. That follows the rules, but a player who punctuates without looking says a command that they never meant, and a story hint can cost a stir.
2. **Should the usual save's folder be made again?** Win Tuning Up, remove the two-sleepers folder with the game still open, and play on. "Not saved" shows, and the save isn't written again, as it is when just the file is removed. Quitting says that "the last turns weren't saved", but all of them are gone, and the next run is a new game. NOTES.md says that the folder is made at the start.
3. **Should "Not while…" blame a thing when the command can never work again?** README.md's check of the clues leaves this case out. In Catch and Release, say `dl cb pb db pb`. The hall says "Not while the bass is toppling, very slowly." Catch the bass, which stirs Mara, and `pb` is still refused, now because of the line. Only undo or starting over lets the hall obey it again.
4. **Should Alt and a key leave the chapter?** It counts as Esc and that key. In Tuning Up, type "take the bow", press Alt-Backspace to erase a word as in a shell, and type "pitch" and Enter. The list opens, "pitch" is dropped, and Enter comes back to "take the bow". If the new word is "quay", as in The Home Key, its q quits the game. No turn is lost.
5. **Should a word typed after a win undo it?** NOTES.md lets `u` and `x` work there whatever was typed. So "next" and "exit" start the chapter over, and "quit" undoes the winning turn. The rest of the word stays in the line, and has to be erased before `u` works again.
