// Chooses the move to suggest to whoever's turn it is.
import ./game { Game, Move }
import ./lookahead { careful_moves, has_hope, is_winning }
import ./river { Crocodile }
import ./routes { Route, survives }

// Returns none if the game is over, or if no route is left and no order can bring one back.
pub fn hint(game: Game) -> Move? {
  claim if result is some(move) { game.allows(move) }

  // A hint never offers a hop that already leaves no complete route.
  claim if result is some(:hop(crocodile)) {
    any route: Route { survives(game.river, game.counted + [crocodile], route) }
  }

  moves = careful_moves(game)
  if moves.is_empty() { return none }
  match game.turn {
    :deer => best_for_deer(game, moves)
    :crocodiles => best_for_crocodiles(game, moves)
  }
}

// She saves her orders if a hop will do. If she can't force a win, she keeps her hopes alive.
fn best_for_deer(game: Game, moves: [Move]) -> Move? {
  claim if result is some(move) { moves.has(move) }

  moves.first_where(move => is_winning(game, move))
    else moves.first_where(move => has_hope(game.after(move)))
}

fn best_for_crocodiles(game: Game, moves: [Move]) -> Move? {
  claim if result is some(move) { moves.has(move) }

  if moves.first_where(move => not has_hope(game.after(move))) is some(fatal) { return fatal }

  // Waiting is listed first. If a shift wins too, it makes the livelier game.
  if moves.last_where(move => is_winning(game, move)) is some(winning) { return winning }

  // They can't force a win. So they narrow her choices, but save one shift for when she slips.
  moves
    .filter(move => move is :wait or game.patience > 1)
    .min_by(move => game.after(move).routes().size)
}
