# Notes

## Rules that must always hold
These are about the moves that stand, and not those that `undo` or `retry` has taken back.
1. No crocodile is counted twice.
2. The deer wins only by reaching the far bank with all of them counted.
3. Every starting river has a complete route.
4. A hint never offers a hop that already leaves no complete route, or tells of one, even when it's
   her only win.
5. The routes that the computer shows are the ones that really survive, each counted once, and the
   ending blames the move that really lost the last one.
6. Nobody cheats: a move is allowed only as README.md says, and only in turn. Each shift costs
   patience and moves one crocodile by one space, once. Each order is used up, and puts one back at
   its place. A counted crocodile never moves, and no two share a spot.
7. Starting the game with just the options on its last line gives the same river, the same side and
   the same kind of opponent as the game that was just played. The computer's moves may differ.
8. The computer's deer is careful. While a route survives or her orders can bring one back, she
   never hops where no route is left, even if she could win by giving her order later.
9. A number deals the same river in every version, for a given width and side.
10. Going back leaves no trace but the line of second chances. The game is exactly as it was on that
    turn (the river, the count, her orders, their patience and who may still shift), and its ending
    is the same as if only its standing moves had been played.
11. A side with a sure win still has one after any move that its hint names. So after `retry` goes
    back, that side wins by following its hints, whatever its opponent plays.
12. Asking for a hint changes nothing in the game, and asking again gives the same answer.
13. When the deer's hint names a move, the warning follows exactly when she has no sure win.
14. When no route survives and just one order is named, it brings a route back by itself if any
    order that's as good for winning does.

## Other rules that a player would notice
**Dealing**
- Numbers go from 0 to 4294967295, and two numbers may give the same river.
- A number gives a different river to a person who plays the crocodiles against the computer.

**Turns**
- She may give several orders in one turn, and she hasn't lost while she can give one.
- If the crocodiles have no shift to make, their turn passes without a word.
- A refused or misunderstood line doesn't cost the turn. An empty line draws the river again.
- After the start, the count of routes is only shown when someone asks, and in the ending.
- Every count is written in plain digits, with no comma.

**Hints and the computer**
- A hint's moves go on one line, spelled and ordered as in the prompt, with "or" before the last and
  commas between the others.
- The gentle computer's deer only gives an order when no route survives, and then picks at random
  among those that lead back to one. So she may spend two where one would do.

**Second chances**
- For `retry`, an order and the hop after it are two turns. If her order kept a sure win and her hop
  lost it, she goes back to before the hop.
- After going back, the river is drawn and the move is asked for. The computer needn't answer as it
  did before. If `undo` or `retry` takes nothing back, it says why, and the same prompt follows.
- At the "Game over" prompt, `look`, an empty line and `help` work as usual. Any other line that it
  doesn't offer, even `hint` or `routes`, gets "The game is over."
- "Second chances" comes directly under the verdict, and is left out if there were none. It counts
  each command that took something back, however far it went, and goes on from ending to ending.

**The ending, and leaving**
- The last route was lost on the latest move that took the routes from some to none.
- If orders could have brought a route back on any turn after that, the ending names one that she
  could have given on the first such turn.
- During a game, `quit` or the end of input calls it off with no winner, and still shows the ending.
  At the "Game over" prompt, they only print the last line, and no second ending.
- However a game ends, its last line gives `--play`, `--width` and `--number`, in that order, typed
  or not. It adds `--computer gentle` after a game against the gentle computer, and nothing after
  one against the sly computer or between two people.
- The exit code is 0 whoever wins, and 2 for a wrong option or input that can't be read. It's 101
  if output can't be written, and 141 if it goes to a pipe that has closed.
