// What a player who types `hint` is told.
import ./game { Game, Move, Player }
import ./lookahead { careful_moves, is_winning, no_win_without_hope }
import ./routes { Route, survives }
import ./rules { deer_wins, is_careful, is_hopeful, is_sure_win, wastes_an_order }
import ./strategy { best_move }

pub data Hint {
  moves: List<Move>,  // They're in the order of the prompt.
  has_warning: Bool,  // The deer is warned that her move isn't a sure win.
}

// A deer with a sure win is told every careful move that keeps it. Anyone else gets `best_move`.
pub fn hint_for(game: Game) -> Hint uses nothing {
  claim every move in result.moves { game.allows(move) }

  // The deer is told every careful move that keeps a sure win, and no other.
  claim if game.turn == :deer and deer_wins(game, :careful) {
    every move: Move {
      result.moves.has(move) == (is_careful(game, move) and deer_wins(game.after(move), :careful))
    }
  }

  // Without a sure win she's told one move at most, as the crocodiles always are.
  claim if game.turn == :crocodiles or not deer_wins(game, :careful) { result.moves.size <= 1 }

  // A hint never offers a hop that already leaves no complete route.
  claim every move in result.moves {
    if move is :hop(crocodile) {
      any route: Route { survives(game.river, game.counted + [crocodile], route) }
    }
  }

  // The deer is only told to give up when she has no hope, and the crocodiles never are.
  claim result.moves.is_empty() == (game.has_crossed or game.turn == :deer and not is_hopeful(game))
  claim if game.turn == :deer {
    every move in result.moves { is_hopeful(game.after(move)) }
  }

  // A side with a sure win still has one after any of these moves, whoever plays the deer.
  claim every computer: Player? {
    if is_sure_win(game, game.turn, computer) {
      every move in result.moves { is_sure_win(game.after(move), game.turn, computer) }
    }
  }

  // When the deer is named a move, she's warned exactly if she has no sure win.
  claim result.has_warning
    == (game.turn == :deer and not result.moves.is_empty() and not deer_wins(game, :careful))

  // So she can trust any move that comes with no warning.
  claim if game.turn == :deer and not result.has_warning {
    every move in result.moves { deer_wins(game.after(move), :careful) }
  }

  claim if result.moves is [move] { not wastes_an_order(game, move) }

  if game.turn == :deer {
    // She may have a sure win after a hop that leaves no route, but a hint never offers that hop.
    winning = careful_moves(game).filter(move => is_winning(game, move, :careful))
    prove every move in winning { is_hopeful(game.after(move)) } by {
      if move is not :hop(_) { no_win_without_hope(game.after(move), :careful) }
    }

    proof no_win_without_hope(game, :careful)
    if not winning.is_empty() { return Hint { moves: winning, has_warning: false } }
  }

  move = best_move(game) else return Hint { moves: [], has_warning: false }
  Hint { moves: [move], has_warning: game.turn == :deer }
}
