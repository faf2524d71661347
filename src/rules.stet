// The rules as README.md gives them, and every term that the claims are stated in. The proofs take
// this file on trust: they show that the game agrees with it, and not that it says the right thing.
//
// The game runs none of these functions, and they're written apart from its checks and searches, so
// that one slip can't change both. But they do use the game's types, and call three functions:
// - `Game.after` is a copy of the game after `Game.play`, whose claims say what each move does.
// - `Game.winner` has claims of its own, which say who has won.
// - `hint_for` is what `wins_by_hints` is about.
//
// So `Game.after` is taken on trust too. So are `Duel.now`, `History.now` and `History.past`, which
// claims use to name a position. The other functions that claims call have claims of their own,
// except for `Game.allows`, which `only_illegal_moves_are_refused` ties to `is_legal`.
import ./duel { Duel }
import ./game { Game, Move, Player }
import ./hints { hint_for }
import ./river { Crocodile, Direction, River, Spot }
import ./routes { Route }

// Routes

spec fn touch(a: Spot, b: Spot) -> Bool {
  -1 <= a.row - b.row <= 1 and -1 <= a.column - b.column <= 1
}

pub spec fn has_no_repeats(path: [Crocodile]) -> Bool {
  every i in 0..path.size {
    every j in 0..i { path[i] != path[j] }
  }
}

// A walk leaves the near bank and goes from back to touching back, never the same one twice.
pub spec fn is_walk(river: River, path: [Crocodile]) -> Bool {
  path.size <= river.spots.size
    and (every crocodile in path { crocodile < river.spots.size })
    and has_no_repeats(path)
    and (path.size == 0 or river.spots[path[0]].row == 0)
    and every i in 1..path.size { touch(river.spots[path[i - 1]], river.spots[path[i]]) }
}

// A complete route is a walk over all of the crocodiles that ends beside the far bank.
pub spec fn is_complete_route(river: River, route: [Crocodile]) -> Bool {
  is_walk(river, route)
    and route.size == river.spots.size
    and route.last() is some(last)
    and river.spots[last].row == river.rows - 1
}

// A route survives if it's complete, and begins with the hops that the deer has already made.
pub spec fn survives(river: River, counted: [Crocodile], route: [Crocodile]) -> Bool {
  is_complete_route(river, route)
    and counted.size <= route.size
    and every i in 0..counted.size { route[i] == counted[i] }
}

pub spec fn has_a_route(game: Game) -> Bool {
  any route: Route { survives(game.river, game.counted, route) }
}

// Moves

// "Up" is toward the far bank.
pub spec fn is_one_space(from: Spot, direction: Direction, to: Spot) -> Bool {
  match direction {
    :up => to.row == from.row + 1 and to.column == from.column
    :down => to.row == from.row - 1 and to.column == from.column
    :left => to.row == from.row and to.column == from.column - 1
    :right => to.row == from.row and to.column == from.column + 1
  }
}

spec fn is_free(river: River, spot: Spot) -> Bool {
  spot.row < river.rows and spot.column < river.columns and not river.spots.has(spot)
}

spec fn is_uncounted(game: Game, crocodile: Crocodile) -> Bool {
  crocodile < game.river.spots.size and not game.counted.has(crocodile)
}

spec fn deer_reaches(game: Game, spot: Spot) -> Bool {
  if game.counted.last() is some(last) {
    touch(game.river.spots[last], spot)
  } else {
    spot.row == 0
  }
}

pub spec fn is_legal(game: Game, move: Move) -> Bool {
  if game.has_crossed { return false }
  spots = game.river.spots
  match move {
    :hop(crocodile) =>
      game.turn == :deer and is_uncounted(game, crocodile) and deer_reaches(game, spots[crocodile])
    :hop_ashore => game.turn == :deer
      and game.counted.size == spots.size
      and game.counted.last() is some(last)
      and spots[last].row == game.river.rows - 1
    // A crocodile that's in line is lying on its own place, so that isn't free.
    :order(crocodile) => game.turn == :deer
      and game.orders > 0
      and is_uncounted(game, crocodile)
      and is_free(game.river, game.homes[crocodile])
    :shift(crocodile, direction) => game.turn == :crocodiles
      and game.patience > 0
      and is_uncounted(game, crocodile)
      and not game.shifted.has(crocodile)
      and not deer_reaches(game, spots[crocodile])
      and any to: Spot {
        is_one_space(spots[crocodile], direction, to) and is_free(game.river, to)
      }
    :wait => game.turn == :crocodiles
  }
}

// The crocodiles answer each hop onto a back with one move. An order doesn't end the deer's turn.
pub spec fn next_turn(move: Move) -> Player {
  if move is :hop(_) { :crocodiles } else { :deer }
}

// No game lasts longer than this, since every move makes it smaller.
pub spec fn moves_left(game: Game) -> Int {
  if game.has_crossed { return 0 }
  answers = if game.turn == :crocodiles { 1 } else { 0 }
  2 * (game.river.spots.size - game.counted.size) + answers + game.orders + 1
}

// Winning

// There's hope if a route survives, or would after some orders that she can give now.
pub spec fn is_hopeful(game: Game) -> Bool {
  decreases game.orders

  has_a_route(game) or any move: Move {
    move is :order(_) and is_legal(game, move) and is_hopeful(game.after(move))
  }
}

// A careful deer only hops where a route is left. A bold one may also hop where none is, and bring
// one back with a later order, which wins some games that care can't.
pub type Style = careful | bold

pub spec fn is_careful(game: Game, move: Move) -> Bool {
  is_legal(game, move) and (move is not :hop(_) or has_a_route(game.after(move)))
}

pub spec fn suits(game: Game, move: Move, style: Style) -> Bool {
  match style {
    :careful => is_careful(game, move)
    :bold => is_legal(game, move)
  }
}

// A deer of this style can get across, whatever the crocodiles do.
pub spec fn deer_wins(game: Game, style: Style) -> Bool {
  decreases moves_left(game)

  if game.has_crossed { return true }
  match game.turn {
    :deer => any move: Move {
      suits(game, move, style) and deer_wins(game.after(move), style)
    }
    :crocodiles => every move: Move {
      if is_legal(game, move) { deer_wins(game.after(move), style) }
    }
  }
}

// The deer has a sure win if she can force a win by careful moves. The crocodiles have one if they
// can stop a careful deer when she's the computer, or even a bold one when she's a person.
pub spec fn is_sure_win(game: Game, side: Player, computer: Player?) -> Bool {
  match side {
    :deer => deer_wins(game, :careful)
    :crocodiles => not deer_wins(game, if computer == :deer { :careful } else { :bold })
  }
}

// No route survives, and this move brings none back, though an order that's as good for winning
// would do so by itself.
pub spec fn wastes_an_order(game: Game, move: Move) -> Bool {
  not has_a_route(game) and not has_a_route(game.after(move)) and any other: Move {
    other is :order(_)
      and is_legal(game, other)
      and has_a_route(game.after(other))
      and (deer_wins(game.after(other), :careful) or not deer_wins(game.after(move), :careful))
  }
}

// Second chances

// A person types each move of their side, unless all that they could do is wait.
pub spec fn is_typed(game: Game, computer: Player?) -> Bool {
  game.turn != computer and any move: Move { move is not :wait and is_legal(game, move) }
}

// `retry` can go back to a turn on which that side typed a move, with a sure win in hand.
pub spec fn is_worth_retrying(game: Game, side: Player, computer: Player?) -> Bool {
  game.turn == side and is_typed(game, computer) and is_sure_win(game, side, computer)
}

// The duel is exactly as it was before that move, except that it has had one more second chance.
pub spec fn went_back(from: Duel, to: Duel, move: Move) -> Bool {
  at = to.history.moves.size
  at < from.history.moves.size
    and move == from.history.moves[at]
    and to.history.moves == from.history.moves[..at]
    and to.history.positions == from.history.positions[..at + 1]
    and to.computer == from.computer
    and to.second_chances == from.second_chances + 1
}

// A person may make any allowed move. `choose_move` claims this much of the computer.
pub spec fn might_play(game: Game, move: Move, computer: Player?) -> Bool {
  is_legal(game, move)
    and (computer != :deer or game.turn != :deer or not is_hopeful(game) or is_careful(game, move))
}

// The side always has a hint, and wins by any move that each one names, whatever its opponent
// plays.
pub spec fn wins_by_hints(game: Game, side: Player, computer: Player?) -> Bool {
  decreases moves_left(game)

  if game.winner() is some(winner) { return winner == side }
  if game.turn == side {
    if hint_for(game) returns hint {
      not hint.moves.is_empty() and every move in hint.moves {
        is_legal(game, move) and wins_by_hints(game.after(move), side, computer)
      }
    }
  } else {
    every move: Move {
      if might_play(game, move, computer) { wins_by_hints(game.after(move), side, computer) }
    }
  }
}
