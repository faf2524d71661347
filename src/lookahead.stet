// Works out who wins with best play, when the deer is careful: she only hops where a route is left.
import ./game { Game, Move }

// Returns the allowed moves, less the hops that leave no complete route.
pub fn careful_moves(game: Game) -> List<Move> {
  claim every move in result { game.allows(move) }

  game.moves().filter(move => move is not :hop(_) or game.after(move).has_route())
}

// Says whether there's a route, or the deer's orders could bring one back this turn.
pub fn has_hope(game: Game) -> Bool {
  game.has_route() or game.moves().any(move => move is :order(_) and has_hope(game.after(move)))
}

pub fn deer_can_force_win(game: Game) -> Bool {
  // With an order for each shift to come, she can undo them one by one.
  if game.orders >= game.patience and game.has_route() { return true }
  if game.has_crossed { return true }

  match game.turn {
    :deer => careful_moves(game).any(move => deer_can_force_win(game.after(move)))
    :crocodiles => {
      replies = game.moves().map(move => game.after(move))

      // The first test isn't needed for the answer, but it often saves the whole search.
      replies.all(reply => has_hope(reply)) and replies.all(reply => deer_can_force_win(reply))
    }
  }
}

// Says whether whoever makes this move can force a win after it.
pub fn is_winning(game: Game, move: Move) -> Bool {
  deer_can_force_win(game.after(move)) == (game.turn == :deer)
}
