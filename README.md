# Counting the Crocodiles

A river duel for the terminal, from a Malay and Indonesian folktale. Kancil the mouse deer must
step on every crocodile exactly once, and then hop to the far bank. The crocodiles shuffle to spoil
her count. The ending shows how many complete routes survived each move, and where the last was lost.

    #### far bank ##################

      ~  ~    ~  ~    ~  ~   -==G=<

      ~  ~   -==D=<  -==E=<  -==F=<

     -==A=<  *DEER*  -==C=<   ~  ~

    #### near bank #################

## Running it

    stet build
    tmp/main                                                # asks which side you'll play
    tmp/main --play deer --width creek --computer gentle    # for the youngest
    tmp/main --play crocodiles --width flood
    tmp/main --play both --width creek --number 1           # two people, on the river above

| `--width` | Crocodiles | Their patience | Her orders |
|-|-|-|-|
| creek | 7 | 2 | 1 |
| river (the default) | 9 | 3 | 1 |
| flood | 12 | 4 | 2 |

A game's last line gives the options for another go, with the same river, side and kind of opponent.

## Playing
- **The deer** types `c` to hop onto crocodile C. She starts on the bottom row, and then hops to an
  uncounted back that touches hers, corners too. Before a hop, `order c` sends a crocodile that has
  shifted back to its place, if that's free. With all counted, `bank` wins from the top row. If she
  has no move, she loses.
- **The crocodiles** answer each hop with `wait`, or spend 1 patience on a shift of one space into
  open water, such as `c left`. The animal must be uncounted and out of her reach, and each can only
  shift once.
- **Anyone** can type `hint`, `routes`, `look`, `help` or `quit`.

The deer's hint names every move after which she'd have a *sure win* (see `retry` below), as in
`Hint: hop F, order E or order I`. That includes `bank`, and an order that she doesn't need yet. If
she has no sure win, it says that no route is left, or else names one move that keeps a route or
leads back to one, and warns her:

    Hint: order D
    That isn't a sure win. Type retry to go back to one.

A hint never names or tells of a hop that leaves no complete route, even if a later order would
still win. Where such a hop is her only win, she gets the same warning, and `retry` goes back as
usual. The crocodiles' hint names one move, and never has the warning.

When no route survives, a hint with the warning, the ending's way back and the sly computer's deer
all choose an order like this:
1. Take the orders after which she has a sure win, or failing that, those that lead back to a route.
2. If any of those brings a route back by itself, keep only the ones that do.
3. Choose the first of them, in the prompt's order.

## Second chances
Take as many as you like. The ending counts them, and otherwise only tells of the moves that stand.
- **`undo`** takes back the latest move that was typed, whoever typed it, and everything since,
  including the computer's moves. An order and the hop after it are two moves, and a typed `wait` is
  a move too.
- **`retry`** is for the side that's being asked to move. It goes back to that side's latest typed
  move that was made with a *sure win* in hand, and from there its hints win whatever the other side
  plays. The deer's sure win has to be a careful one (see below). The crocodiles' has to beat a
  careful deer if she's the computer, and any deer if she's a person. If the side has a sure win
  now, or had none on any such turn, `retry` only says so.
- **After a loss,** the ending is followed by `Game over: undo, retry, quit`. There `retry` is for
  the side that lost. Going back resumes the game, which gets a new ending. A game that's won
  against the computer, or called off, just ends.

## What's proved
The proofs are about moves and answers. They don't cover reading what's typed or printing words, and
they don't rule out a crash or a long wait. They rely on the rules as written in src/rules.stet and
at the end of src/river.stet, separately from the game's code.

A *careful* deer only hops where a complete route is left. A *bold* deer may hop where none is, and
bring one back with a later order. Her hints and her sure wins are careful ones. So where only a
bold hop would win, `retry` finds no sure win, and her hint has the warning.

**The game**
- No crocodile is counted twice, a counted one never moves, and no two share a spot.
- The deer wins only by reaching the far bank, along a complete route, with all of them counted.
  She loses only when she has no move, and never while a route survives. Every game ends.
- A move is allowed exactly when the rules under "Playing" allow it, and the sides take turns as
  those say.
- A shift moves that one crocodile by one space and costs one patience, and no crocodile shifts
  twice. An order puts that one crocodile back at its place, and is used up.
- The route search finds every surviving route, once each, and nothing else.
- The move that the ending blames had a route before it, and none at any time after.

**Hints and the computer**
- The look-ahead is right about which side can force a win, with a careful deer or a bold one.
- A hint only names allowed moves, and never a hop that leaves no complete route.
- The crocodiles always get a hint. So does the deer, unless no route is left and her orders can't
  bring one back.
- When the deer has a sure win, her hint names exactly the moves after which she still has one,
  except for bold hops. Every other hint names one move at most.
- A hint has the warning exactly when it names the deer a move and she has no sure win. Printing
  that line is only tested.
- When no route survives and a hint names just one order, it brings a route back by itself if any
  order that's as good for winning does. So does the order that the sly computer's deer gives.
- If the crocodiles can force a win against any deer, they still can after following a hint. If they
  can only force one against a careful deer, a hint keeps that win.
- The sly computer (the default) keeps those wins too, and as the deer it keeps a sure win.
- The computer only makes allowed moves. Its deer is careful for as long as a route survives or her
  orders can bring one back.

**Second chances**
- `undo` goes back to just before the latest typed move that stands. `retry` goes back to just
  before the side's latest typed move that was made with a sure win. The game is then exactly as it
  was on that turn, with one more second chance counted.
- They change nothing if there's no such move, or if `retry` finds a sure win right now.
- Once `retry` says that a side can win, that side does win by playing any move that each hint
  names, whatever the other person or the computer plays.
- Moves that were taken back leave no trace in the record that the ending is made from.

## What's checked as it runs
The proved search and look-ahead check each river before it's dealt. So every starting river has at
least four complete routes. With a careful deer, its favored side can force a win, but couldn't with
one order (or one patience) fewer. Each move is checked against the rules before it's made.

## What's only tested
- That dealing finishes, with the right number of crocodiles. A flood can take a few seconds.
- That a number deals the river that it did in earlier versions, on ten sample rivers.
- That the person's side is the favored one, and that a whole game of hints beats the computer.
- Which move a hint or the computer picks, beyond what's proved above, such as the first of two
  equally good orders. When the deer has no sure win, her hint isn't always her best move.
- That a hint names each move once, in the prompt's order.
- That asking for a hint changes nothing in the game, and asking again gives the same answer.
- Which reason is given for a refused move.
- That the ending's way back is for the first turn that offered one, and is chosen as above.
- Which side `retry` is for, when the "Game over" prompt comes, and that play resumes after it.
- That the printed ending is the one that the standing moves alone would give.
- That the options on the last line give the same river, side and kind of opponent.
- The reading of commands and options, the exit codes, and all that's printed: the words, the
  drawings, the moves in the prompt, and the numbers in the status line, the routes and the ending.
