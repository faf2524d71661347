# Counting the Crocodiles

A river duel for the terminal, from a Malay and Indonesian folktale. Kancil the mouse deer must
step on every crocodile exactly once, and then hop to the far bank. The crocodiles shuffle to spoil
her count. The ending shows how many complete routes survived each move, and where the last was lost.

    #### far bank ##################

      ~  ~    ~  ~    ~  ~   -==G=<

      ~  ~   -==D=<  -==E=<  -==F=<

     -==A=<  *DEER*  -==C=<   ~  ~

    #### near bank #################

## Running it

    stet build
    tmp/main                                                # asks which side you'll play
    tmp/main --play deer --width creek --computer gentle    # for the youngest
    tmp/main --play crocodiles --width flood
    tmp/main --play both --width creek --number 1           # two people, on the river above

| `--width` | Crocodiles | Their patience | Her orders |
|-|-|-|-|
| creek | 7 | 2 | 1 |
| river (the default) | 9 | 3 | 1 |
| flood | 12 | 4 | 2 |

## Playing
- **The deer** types `c` to hop onto crocodile C. She starts on the bottom row, and then hops to an
  uncounted back that touches hers, corners too. Before a hop, `order c` sends a crocodile that has
  shifted back to its place, if that's free. With all counted, `bank` wins from the top row. If she
  has no move, she loses.
- **The crocodiles** answer each hop with `wait`, or spend 1 patience on a shift of one space into
  open water, such as `c left`. The animal must be uncounted and out of her reach, and each can only
  shift once.
- **Anyone** can type `hint`, `routes`, `look`, `help` or `quit`.

## What's proved
- No crocodile is counted twice, a counted one never moves, and no two share a spot.
- The deer wins only by reaching the far bank, along a complete route, with all of them counted.
  She never loses while a route survives.
- A hint is an allowed move, and never a hop that leaves no complete route. There's one
  whenever the deer has hope. A side that can force a win still can after taking it.
- The look-ahead says that the deer can force a win exactly when a careful deer can. Every game ends.
- The computer only makes allowed moves, and a sly one never lets a forced win slip.
- The route search finds every surviving route, once each, and nothing else.
- The move that the ending blames had a route before it, and none at any time after.
- A move is allowed exactly when the rules above say so, and the game goes on while there is one.
- A shift moves that one crocodile by one space, costs one patience, and can't be repeated. An order
  puts that one back at its place, and is used up. The sides take turns as the rules say.

## What's checked as it runs
Every starting river has a complete route: the proved search checks each one, and a river without
one is never dealt. In the same way, the proved look-ahead checks that each river is a close duel.
Each move is checked against the rules before it's made.

## What's only tested
- That dealing finishes. A flood can take a second or two.
- That hints lead your side to a win against the computer.
- The rest of the computer's play, the reading of commands, and all the words and drawings.
