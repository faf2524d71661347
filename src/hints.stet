// What a player who types `hint` is told.
import ./game { Game, Move, Player }
import ./lookahead { careful_moves, no_win_without_hope }
import ./routes { Route }
import ./rules { deer_wins, is_careful, is_hopeful, is_sure_win, survives, wastes_an_order }
import ./strategy { best_move, hopeful_move, winning_moves }

pub data Hint {
  moves: List<Move>,  // They're in the order of the prompt.
  has_warning: Bool,  // The deer is warned that her move isn't a sure win.
}

const no_hint = Hint { moves: [], has_warning: false }

// A deer with a sure win is told every careful move that keeps it. Anyone else is told the one move
// that `best_move` would pick. The claims are about any hint first, and then about the deer's.
pub fn hint_for(game: Game) -> Hint uses nothing {
  // It only names allowed moves, and never a hop that already leaves no complete route.
  claim every move in result.moves { game.allows(move) }
  claim every move in result.moves {
    if move is :hop(crocodile) {
      any route: Route { survives(game.river, game.counted + [crocodile], route) }
    }
  }

  // It names a move unless the deer has crossed or has no hope, and only her sure win gets several.
  claim result.moves.is_empty() == (game.has_crossed or game.turn == :deer and not is_hopeful(game))
  claim if game.turn == :crocodiles or not deer_wins(game, :careful) { result.moves.size <= 1 }

  // A side with a sure win still has one after any of these moves, whoever plays the deer.
  claim every computer: Player? {
    if is_sure_win(game, game.turn, computer) {
      every move in result.moves { is_sure_win(game.after(move), game.turn, computer) }
    }
  }

  // A deer with a sure win is told every careful move that keeps it, and no other.
  claim if game.turn == :deer and deer_wins(game, :careful) {
    every move: Move {
      result.moves.has(move) == (is_careful(game, move) and deer_wins(game.after(move), :careful))
    }
  }

  // With or without one, each move that she's told keeps a route, or leads back to one.
  claim if game.turn == :deer {
    every move in result.moves { is_hopeful(game.after(move)) }
  }

  // When no route survives and she's told just one order, it brings a route back by itself if any
  // that's as good for winning does. So she isn't led to spend two orders where one would do.
  claim if result.moves is [move] { not wastes_an_order(game, move) }

  // When she's named a move, she's warned exactly if she has no sure win. So she can trust any move
  // that comes with no warning.
  claim result.has_warning
    == (game.turn == :deer and not result.moves.is_empty() and not deer_wins(game, :careful))

  claim if game.turn == :deer and not result.has_warning {
    every move in result.moves { deer_wins(game.after(move), :careful) }
  }

  if game.turn == :crocodiles {
    return Hint { moves: [best_move(game) else return no_hint], has_warning: false }
  }

  if game.has_crossed { return no_hint }

  // She may have a sure win after a hop that leaves no route, but a hint never offers that hop.
  moves = careful_moves(game)
  winning = winning_moves(game, moves)
  proof no_win_without_hope(game, :careful)
  if not winning.is_empty() { return Hint { moves: winning, has_warning: false } }

  Hint { moves: [hopeful_move(game, moves) else return no_hint], has_warning: true }
}
