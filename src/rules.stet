// The rules as README.md gives them. These terms are only for claims, and share no code with the
// game, so that one slip can't change both.
import ./game { Game, Move, Player }
import ./lookahead { Style }
import ./river { Crocodile, Direction, River, Spot, touch }
import ./routes { Route, survives }

// "Up" is toward the far bank.
pub spec fn is_one_space(from: Spot, direction: Direction, to: Spot) -> Bool {
  match direction {
    :up => to.row == from.row + 1 and to.column == from.column
    :down => to.row == from.row - 1 and to.column == from.column
    :left => to.row == from.row and to.column == from.column - 1
    :right => to.row == from.row and to.column == from.column + 1
  }
}

spec fn is_free(river: River, spot: Spot) -> Bool {
  spot.row < river.rows and spot.column < river.columns and not river.spots.has(spot)
}

spec fn is_uncounted(game: Game, crocodile: Crocodile) -> Bool {
  crocodile < game.river.spots.size and not game.counted.has(crocodile)
}

spec fn deer_reaches(game: Game, spot: Spot) -> Bool {
  if game.counted.last() is some(last) {
    touch(game.river.spots[last], spot)
  } else {
    spot.row == 0
  }
}

pub spec fn is_legal(game: Game, move: Move) -> Bool {
  if game.has_crossed { return false }
  spots = game.river.spots
  match move {
    :hop(crocodile) =>
      game.turn == :deer and is_uncounted(game, crocodile) and deer_reaches(game, spots[crocodile])
    :hop_ashore => game.turn == :deer
      and game.counted.size == spots.size
      and game.counted.last() is some(last)
      and spots[last].row == game.river.rows - 1
    // A crocodile that's in line is lying on its own place, so that isn't free.
    :order(crocodile) => game.turn == :deer
      and game.orders > 0
      and is_uncounted(game, crocodile)
      and is_free(game.river, game.homes[crocodile])
    :shift(crocodile, direction) => game.turn == :crocodiles
      and game.patience > 0
      and is_uncounted(game, crocodile)
      and not game.shifted.has(crocodile)
      and not deer_reaches(game, spots[crocodile])
      and any to: Spot {
        is_one_space(spots[crocodile], direction, to) and is_free(game.river, to)
      }
    :wait => game.turn == :crocodiles
  }
}

// The crocodiles answer each hop onto a back with one move. An order doesn't end the deer's turn.
pub spec fn next_turn(move: Move) -> Player {
  if move is :hop(_) { :crocodiles } else { :deer }
}

pub spec fn has_a_route(game: Game) -> Bool {
  any route: Route { survives(game.river, game.counted, route) }
}

// There's hope if a route survives, or would after some orders that she can give now.
pub spec fn is_hopeful(game: Game) -> Bool {
  decreases game.orders

  has_a_route(game) or any move: Move {
    move is :order(_) and is_legal(game, move) and is_hopeful(game.after(move))
  }
}

// A careful deer only hops where a route is left.
pub spec fn is_careful(game: Game, move: Move) -> Bool {
  is_legal(game, move) and (move is not :hop(_) or has_a_route(game.after(move)))
}

// A bold deer may make any move that the rules allow.
pub spec fn suits(game: Game, move: Move, style: Style) -> Bool {
  match style {
    :careful => is_careful(game, move)
    :bold => is_legal(game, move)
  }
}

// No game lasts longer than this, since every move makes it smaller.
pub spec fn moves_left(game: Game) -> Int {
  if game.has_crossed { return 0 }
  answers = if game.turn == :crocodiles { 1 } else { 0 }
  2 * (game.river.spots.size - game.counted.size) + answers + game.orders + 1
}

// A deer of this style can get across, whatever the crocodiles do.
pub spec fn deer_wins(game: Game, style: Style) -> Bool {
  decreases moves_left(game)

  if game.has_crossed { return true }
  match game.turn {
    :deer => any move: Move {
      suits(game, move, style) and deer_wins(game.after(move), style)
    }
    :crocodiles => every move: Move {
      if is_legal(game, move) { deer_wins(game.after(move), style) }
    }
  }
}

// No route survives, and this move brings none back, though an order that's as good for winning
// would do so by itself.
pub spec fn wastes_an_order(game: Game, move: Move) -> Bool {
  not has_a_route(game) and not has_a_route(game.after(move)) and any other: Move {
    other is :order(_)
      and is_legal(game, other)
      and has_a_route(game.after(other))
      and (deer_wins(game.after(other), :careful) or not deer_wins(game.after(move), :careful))
  }
}

// A person types each move of their side, unless all that they could do is wait.
pub spec fn is_typed(game: Game, computer: Player?) -> Bool {
  game.turn != computer and any move: Move { move is not :wait and is_legal(game, move) }
}

// The deer's sure win is a careful one. The crocodiles' beats a careful deer if she's the computer,
// and any deer if she's a person.
pub spec fn is_sure_win(game: Game, side: Player, computer: Player?) -> Bool {
  match side {
    :deer => deer_wins(game, :careful)
    :crocodiles => not deer_wins(game, if computer == :deer { :careful } else { :bold })
  }
}
