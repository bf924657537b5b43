# Notes

## Open questions
- What does a command do if it makes sense in neither dream? SPEC.md doesn't say. Here it changes nothing and stirs nobody.
- Does a dream stop listening once it has reached its ending? Here it doesn't: both endings have to hold at the same moment.
- Should progress be kept between runs? SPEC.md doesn't ask for it, so nothing is saved and every chapter is open from the start.
- Should quitting ask first? Here it doesn't, and Alt-Q in a chapter counts as Esc and then `q`, so one slip ends the night.
- Should a chapter keep its best stars when it's played again? Here they go when its win is undone or started over.
- Should a thing be highlighted when a command sets it to what it already was? Here it is: dropping the wind in the fourth chapter highlights a pipe that was already silent. The other way is to mark only real changes.

## Rules that must always hold
1. Both dreams read my command as they stood before I said it. Neither goes first.
2. A command that makes sense in only one dream brings the other sleeper one step closer to waking, and nothing else does.
3. I win only when both dreams are at peace and nobody is awake.
4. Every chapter can be finished without waking anybody.
5. Undo puts both dreams and both sleepers back exactly as they were.
6. A hint never leads me to wake someone, and never calls a night lost that can still be won.

## Other rules
- A sleeper never settles again, except by undo or starting over. In the last chapter, both begin one step from deep sleep.
- If a command brings peace and wakes someone too, the chapter is lost.
- Once a chapter has ended, either way, it takes no more commands.
- Every command that's said is one turn to undo, even if it made sense in neither dream. So is starting over, except at the opening, where it does nothing.
- If several meanings of a command fit a dream, the first that's written is used.
- "Not while…" names one thing that's in the way, though there may be others. It's taken from the meaning that comes nearest to fitting, of those that could still happen if there are any.
- From the fourth chapter, a meaning can spill over and change the other dream. A spill doesn't count as that dream understanding, and it wins if both change the same thing.
- Each chapter stays as it was left until the program ends.
