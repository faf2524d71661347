// Works out who wins with best play.
part proofs/lookahead

import ./game { Game, Move }
import ./river { Crocodile }
import ./routes { Route }
import ./rules {
  Style, deer_wins, has_a_route, is_careful, is_hopeful, is_legal, moves_left, suits, survives,
}

// Returns the allowed moves, less the hops that leave no complete route.
pub fn careful_moves(game: Game) -> List<Move> {
  claim every move in result { game.allows(move) }
  claim every move: Move { result.has(move) == is_careful(game, move) }

  game.moves().filter(move => move is not :hop(_) or game.after(move).has_route())
}

// Says whether there's a route, or the deer's orders could bring one back this turn.
pub fn has_hope(game: Game) -> Bool {
  claim result == is_hopeful(game)

  if game.has_route() { return true }
  moves = game.moves()
  for at, move in moves {
    invariant every tried in moves[..at] {
      not (tried is :order(_) and is_hopeful(game.after(tried)))
    }

    if move is :order(_) and has_hope(game.after(move)) { return true }
  }

  false
}

pub fn deer_can_force_win(game: Game, style: Style) -> Bool {
  claim result == deer_wins(game, style)

  // With an order for each shift to come, she can undo them one by one.
  if game.orders >= game.patience and game.has_route() {
    proof enough_orders_win(game, style)
    return true
  }

  if game.has_crossed { return true }

  match game.turn {
    :deer => {
      moves = if style == :careful { careful_moves(game) } else { game.moves() }
      for at, move in moves {
        invariant every tried in moves[..at] { not deer_wins(game.after(tried), style) }

        if deer_can_force_win(game.after(move), style) { return true }
      }

      prove every move: Move {
        if suits(game, move, style) { moves.has(move) and not deer_wins(game.after(move), style) }
      }

      false
    }
    :crocodiles => {
      moves = game.moves()
      replies = moves.map(move => game.after(move))

      // The first test isn't needed for the answer, but it often saves the whole search.
      if replies.first_where(reply => not has_hope(reply)) is some(hopeless) {
        proof no_win_without_hope(hopeless, style)
        return false
      }

      for at, reply in replies {
        invariant every i in 0..at { deer_wins(game.after(moves[i]), style) }

        if not deer_can_force_win(reply, style) { return false }
      }

      prove every move: Move {
        if is_legal(game, move) { moves.has(move) and deer_wins(game.after(move), style) }
      }

      true
    }
  }
}

// Says whether whoever makes this move can force a win after it.
pub fn is_winning(game: Game, move: Move, style: Style) -> Bool {
  claim result == (deer_wins(game.after(move), style) == (game.turn == :deer))

  deer_can_force_win(game.after(move), style) == (game.turn == :deer)
}
