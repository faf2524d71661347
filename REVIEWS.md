# Reviews

## 2027-01-08, at 0d5e34b
One small bug, and one question for the owner. None of SPEC.md's four rules was broken.

### What was tried
- About 11,700 random games through the built program (6,400 creeks, 3,600 rivers, 1,700 floods),
  with every side and both computers, against a separately written model and solver. It checked each
  drawing, prompt, count of routes, hint, `undo`, `retry`, ending and last line, and that each river
  was a close duel. The games had refused moves, repeated hints and going back after a loss.
- Odd options and numbers, tabs, CRLF, other alphabets, a last line with no newline, closed input,
  the program piped into itself, and 100,000 undos in one game.
- Speed on floods: the slowest of 600 deals took 3 s, and the slowest hint in the random games 1.6 s.

### Bug (small): a hint spends one of her orders for nothing
- **Input:** `--play both --width flood --number 164`, then `c`, `e up`, `h`, `f up`, `hint`.
- **Right answer:** `Hint: order F`. She has no route and no sure win, so by README.md the hint names
  a move that leads back to a route. `order F` brings back four, and leaves her an order.
- **What it did:** `Hint: order E`. After that there's still no route, and the next hint is
  `order F` anyway. So she does get back, but with one route and no order, where `order F` alone gave
  her that route, three more and an order in hand. `quit` in place of `hint` gives the same advice:
  `there was a way back, beginning with "order E"`.
- It takes two orders, so only floods have it, and it's rare: under 10 of 28,000 flood hints.

### For the owner: should a hint lead her to lose a game that she can win?
NOTES.md's first open question says that a hint leaves out a winning hop if no route is left after
it. It says that she can still win by a move that wasn't named. But sometimes that hop is her *only*
winning move, and then the hint names a losing one, in the same words as a winning one.
- **Input:** `--play deer --width river --number 188`, then `a` (the computer shifts I right), `hint`.
- **What it did:** `Hint: order I`. Following the hints from there loses. `hop B` wins whatever the
  crocodiles do, and after it her hints take her across. `retry` in place of `hint` takes `hop A`
  back, though she can still force a win.
- **Why it isn't listed as a bug:** SPEC.md forbids a hint to offer that hop, though TICKET.md asks
  for every winning move. The hint could keep SPEC.md's rule and still say when it has no sure win
  to offer.
- **How often:** in the random games, a winning hop was left out of about 5,300 of 139,000 hints,
  and in 23 more such a hop was her only way to win.

## 2027-01-08, second review, at 212f682
No new bug. The code hasn't changed, so the bug and the question above are still open.

### What was tried
The first review played random games through pipes. This one tried whole ranges, the hardest floods
and a real terminal, all on the built program.
- Every deal that a game without `--number` can get: 1 to 9999, at each width and for each favored
  side. All 59,994 finished, with at least four routes, and the slowest took 1.9 s.
- Every position of all 112 different two-person creeks among those, and of 21 rivers: about a
  million, walked by `undo`. Each prompt, hint and count of routes agreed with a separately written
  solver, and so did the verdict, chart and blamed move of about 425,000 endings.
- Each of the 990 different creeks and rivers, against both computers, with the side chosen at the
  opening question. Playing any move that the hints named won all 1,980 games.
- The 160 floods with the most routes or the slowest deals: random play and then `retry`, and on the
  deer's 80, a hint after every first hop and every answer to it. The side that `retry` sent back
  won by its hints all 374 times, and the slowest answer took 1.9 s.
- A terminal: Ctrl-C, an arrow key, a resize signal, stopping and resuming, and Ctrl-D at each kind
  of prompt and in the middle of a line. Also wrong answers to the opening question, and a command
  that arrives in pieces on a non-blocking pipe.

### More on the question for the owner
The hint that names a losing move, when only a hop that leaves no route would win, also comes on
creeks, which the youngest play. It's in 38 positions of the 112 creeks, and can be her second turn.
- **Input:** `--play both --width creek --number 113`, then `c`, `d up`, `hint`.
- **What it did:** `Hint: order D`, after which the crocodiles can force a win. `hop B` wins whatever
  they do.
