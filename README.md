# Counting the Crocodiles

This is a small puzzle game for the terminal, which a family can play on either side, against the
computer or each other. It comes from a Malay and Indonesian folktale, in which Kancil the mouse
deer crosses a river by pretending to count the crocodiles. She must step on every crocodile exactly
once and then hop to the far bank, while the crocodiles shuffle about to spoil her count.

## Starting a game
Build the game once with `stet build`, and then start it in one of these ways.

    tmp/main                                                # asks which side you'll play
    tmp/main --play deer --width creek --computer gentle    # for the youngest
    tmp/main --play crocodiles --width flood                # the biggest river
    tmp/main --play both                                    # for two people

The computer is *sly* and looks ahead, unless you ask for a *gentle* one, which doesn't. The width
sets how many crocodiles there are, how often they can shift, and how often she can order one back.

| `--width` | Crocodiles | Their patience | Her orders |
|-|-|-|-|
| creek | 7 | 2 | 1 |
| river (the default) | 9 | 3 | 1 |
| flood | 12 | 4 | 2 |

You get a random river, unless you choose one with `--number`. A flood can take a few seconds to
deal. A game's last line gives the options for another go, with the same river, side and kind of
opponent.

## How to play
**The deer** goes first, and types `c` to hop onto crocodile C. Her first hop is to the bottom row,
and each later one is to an uncounted back that touches hers, corners too. Before a hop, she may
spend an order: `order c` sends a crocodile that has shifted back to the place where it began, if
that's free. When she has counted them all, she wins by typing `bank` from the top row. If she has
no move, she loses.

**The crocodiles** answer each hop. They type `wait`, or spend 1 patience to shift one animal by one
space into open water, as in `c left`. It must be uncounted and out of her reach, and each animal
can only shift once.

A *complete route* is a way for the deer to hop over every crocodile once and reach the far bank. It
survives while she can still finish it as the crocodiles lie now, so a shift or an order can take
routes away or bring them back. The game goes on even when none is left. Its ending then shows how
many survived each move, and where the last one was lost.

On your turn you can also type `hint` for advice, `routes` to see the routes that survive, `look` to
see the river again, `help` to read the rules, or `quit` to stop and see the ending.

## A short game
Here a person plays the crocodiles and beats the computer's deer. The game prints its story and its
rules first, and then all that follows. The three lines that you type are marked here with `>`,
which you leave out.

```
$ tmp/main --play crocodiles --width creek --number 12
This is creek 12, with 4 complete routes.
With the right moves, the crocodiles can win it.
Kancil hops onto A. "Satu! That's 1."

#### far bank ##################

  ~  ~    ~  ~   -==G=<   ~  ~

  ~  ~   -==E=<   ~  ~   -==F=<

 *DEER*  -==B=<  -==C=<  -==D=<

#### near bank #################
Counted: 1 of 7   Her orders: 1   Their patience: 2

Crocodiles' move: wait, C up, F up/left, G down/left/right
> g down
Splash! Crocodile G shifts down.
"Back in line, by order of the king!" G slinks back to its place.
Kancil hops onto B. "Dua! That's 2."

#### far bank ##################

  ~  ~    ~  ~   -==G=<   ~  ~

  ~  ~   -==E=<   ~  ~   -==F=<

 ( 1 )   *DEER*  -==C=<  -==D=<

#### near bank #################
Counted: 2 of 7   Her orders: 0   Their patience: 1

Crocodiles' move: wait, F up/left
> hint
Hint: shift F up
Crocodiles' move: wait, F up/left
> f up
Splash! Crocodile F shifts up.
Kancil hops onto C. "Tiga! That's 3."
Kancil hops onto D. "Empat! That's 4."

#### far bank ##################

  ~  ~    ~  ~   -==G=<  -==F=<

  ~  ~   -==E=<   ~  ~    ..f..

 ( 1 )   ( 2 )   ( 3 )   *DEER*

#### near bank #################
Counted: 4 of 7   Her orders: 0   Their patience: 0

THE CROCODILES WIN. Kancil has nowhere to hop, and must swim for it.

Complete routes after each move:
  start            4 ====
  hop A            2 ==
  shift G down     0
  order G          2 ==
  hop B            1 =
  shift F up       0  <-- the last route was lost here
  hop C            0
  hop D            0

The last route was lost here, when the crocodiles chose "shift F up":

#### far bank ##################

  ~  ~    ~  ~   -==G=<   ~  ~

  ~  ~   -==E=<   ~  ~   -==F=<

 ( 1 )   *DEER*  -==C=<  -==D=<

#### near bank #################

Until then, she could have gone: E C D F G bank

For the same river again: --play crocodiles --width creek --number 12
```

In the drawings, `( 1 )` is the first back that she counted, and `..f..` is the place that F left.

## Hints and second chances
A *careful* deer only hops where a complete route is left. A *bold* deer may also hop where none is,
and bring one back with a later order. A side has a *sure win* when it can win whatever the other
side does. For the deer, that only counts if she can do it while being careful.

**`hint`** tells the deer every careful move that keeps her sure win, as in
`Hint: hop F, order E or order I`. If she has no sure win, it says that no route is left, or else
names one move that keeps a route or leads back to one, and warns her:

    Hint: order D
    That isn't a sure win. Type retry to go back to one.

The crocodiles' hint names one move, and never has the warning.

**`undo`** takes back the latest move that was typed, whoever typed it, and everything since,
including the computer's moves.

**`retry`** is for the side that's being asked to move. It goes back to just before that side's
latest typed move that was made with a sure win in hand, and from there its hints win. If the side
has a sure win now, or had none on any such turn, `retry` only says so.

After a person loses, the ending is followed by `Game over: undo, retry, quit`, where `retry` is for
the side that lost. Going back resumes the game, which gets a new ending. A game that's won against
the computer, or called off, just ends. You can take as many second chances as you like. The ending
counts them, and otherwise only tells of the moves that stand.

## The finer rules
**Every river is a close duel.** It starts with at least four complete routes, and favors the
person's side, or the deer if two people play. With a careful deer, that side can force a win, but
couldn't with one order (or one patience) fewer.

**The crocodiles' sure win depends on who plays the deer.** It has to stop a careful deer if she's
the computer, and even a bold one if she's a person. Their hints, and the sly computer's crocodiles,
keep a win against any deer if there is one, and otherwise one against a careful deer.

**The deer's hint is always careful.** It never names or tells of a hop that leaves no complete
route, even if a later order would still win. Where such a hop is her only win, she has no sure win,
so her hint has the warning and `retry` goes back. Her winning moves can include `bank`, and an
order that she doesn't need yet. When she has no sure win, her hint isn't always her best chance.

**When no route survives,** a hint with the warning and the sly computer's deer choose an order in
three steps. So does the ending, when it names a way back that she had.
1. They take the orders after which she has a sure win, or failing that, those that lead back to a
   route.
2. If any of those brings a route back by itself, they keep only the ones that do.
3. They choose the first that's left, in the prompt's order.

**For `undo`,** an order and the hop after it are two moves, and a typed `wait` is a move too.

## What's proved, and what's only tested
`stet prove` checks the proofs, and `stet test --scripts` runs the tests. The proofs are about moves
and answers, in every position. They don't cover reading what's typed or printing words, and they
don't rule out a crash or a long wait. They take on trust the definitions in src/rules.stet, and
four short functions of the game, which the top of that file names.

**The rules.** It's proved that a move is allowed exactly when "How to play" allows it, that the
sides take turns as it says, and that each shift or order is paid for and moves just that crocodile,
as described. So no crocodile is counted twice, shifts twice, moves once it's counted or shares a
spot. The deer wins only by reaching the far bank along a complete route. She loses only when she
has no move, and never while a route survives. Every game ends, unless moves keep being taken back.
The reason that's given for a refused move is only tested.

**Routes and the ending.** It's proved that the search finds every surviving route, once each, and
nothing else, and that the move which is picked for the blame had a route before it and none at any
time after. It's only tested that the ending shows these, and that its way back is for the first
turn that offered one and is chosen by the three steps.

**Hints.** It's proved that the look-ahead is right about who can force a win, with a careful deer
or a bold one. A hint is proved to name only allowed moves, and never a hop that leaves no complete
route. The crocodiles always get one move, which keeps their win as "The finer rules" says. A deer
with a sure win gets exactly the careful moves that keep it. Without one she gets one move and the
warning, or no move if no route is left and her orders can't bring one back. When no route survives
and just one order is named, it brings a route back by itself if any that's as good for winning
does. It's only tested which of several such moves is picked, that each move is named once and in
the prompt's order, that the warning is printed, and that asking changes nothing and gives the same
answer again.

**The computer.** It's proved that it only makes allowed moves, and that its deer is careful for as
long as a route survives or her orders can bring one back. The sly computer is proved to keep the
same wins as a hint does, and to prefer an order that's enough by itself in the same way. Which move
it picks beyond that is only tested, and so is beating it by a whole game of hints.

**Second chances.** It's proved that `undo` and `retry` go back to the turns described above, and
change nothing when there's no such turn or `retry` finds a sure win now. The game is then exactly
as it was, with one more second chance counted, and the record that the ending is made from has no
trace of what was taken back. Once `retry` finds that a side can win, that side is proved to win by
any move that each hint names, whatever the other person or the computer plays. It's only tested
which side `retry` is for, when the "Game over" prompt comes, that play resumes after it, and that
the printed ending is the one that the standing moves alone would give.

**Dealing.** The proved search and look-ahead check that each river is a close duel before it's
dealt, just as each move is checked against the rules before it's made. It's only tested that
dealing finishes with the right number of crocodiles, that the person's side is the favored one,
and, on ten sample rivers, that a number deals what it did in earlier versions.

**The terminal.** The reading of commands and options, the exit codes, and all the words, drawings
and numbers that are printed are only tested. That includes the options on the last line, and the
short game above.
