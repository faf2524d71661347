// How each side picks a move by looking ahead. The sly computer plays `best_move`, and the ending
// names it as the way back. What a player is told is in hints.stet.
import ./game { Game, Move }
import ./lookahead {
  boldness_loses_nothing, careful_moves, has_hope, hope_lasts, is_winning, no_win_without_hope,
}
import ./routes { Route, survives }
import ./rules { deer_wins, is_careful, is_hopeful, is_legal, wastes_an_order }

// Picks one move for whoever's turn it is.
// Returns none if the game is over, or if no route is left and no order can bring one back.
pub fn best_move(game: Game) -> Move? {
  claim if result is some(move) { game.allows(move) }

  // It never picks a hop that leaves no complete route.
  claim if result is some(:hop(crocodile)) {
    any route: Route { survives(game.river, game.counted + [crocodile], route) }
  }

  // The crocodiles always have a move. The deer has one for as long as she has hope, and it keeps
  // that hope.
  claim (result is none) == (game.has_crossed or game.turn == :deer and not is_hopeful(game))
  claim if game.turn == :deer and result is some(move) { is_hopeful(game.after(move)) }

  // Crocodiles who can win whatever she does still can after this move.
  claim if result is some(move) and game.turn == :crocodiles and not deer_wins(game, :bold) {
    not deer_wins(game.after(move), :bold)
  }

  // With a careful deer, a side that can force a win still can after this move.
  claim if result is some(move) and deer_wins(game, :careful) == (game.turn == :deer) {
    deer_wins(game.after(move), :careful) == deer_wins(game, :careful)
  }

  // With no route left, she doesn't spend two orders where one would do as well.
  claim if result is some(move) { not wastes_an_order(game, move) }

  moves = careful_moves(game)
  prove if game.turn == :crocodiles and not game.has_crossed { moves.has(:wait) }
  prove if game.turn == :deer and not game.has_crossed {
    is_hopeful(game) == any move in moves { is_hopeful(game.after(move)) }
  } by {
    hope_lasts(game)
  }

  if moves.is_empty() { return none }
  match game.turn {
    :deer => best_for_deer(game, moves)
    :crocodiles => best_for_crocodiles(game, moves)
  }
}

// She saves her orders if a hop will do. If she can't force a win, she keeps her hopes alive.
fn best_for_deer(game: Game, moves: [Move]) -> Move? {
  proved require game.turn == :deer
  proved require every move: Move { moves.has(move) == is_careful(game, move) }
  claim if result is some(move) { moves.has(move) and is_hopeful(game.after(move)) }
  claim if result is none {
    every move in moves { not is_hopeful(game.after(move)) }
  }

  claim if result is some(move) and deer_wins(game, :careful) {
    deer_wins(game.after(move), :careful)
  }

  claim if result is some(move) { not wastes_an_order(game, move) }

  prove every move in moves {
    if deer_wins(game.after(move), :careful) { is_hopeful(game.after(move)) }
  } by {
    if move is not :hop(_) { no_win_without_hope(game.after(move), :careful) }
  }

  if game.has_route() {
    return moves.first_where(move => is_winning(game, move, :careful))
      else moves.first_where(move => has_hope(game.after(move)))
  }

  // These moves are all orders. Of the best, she prefers one that brings a route back by itself.
  var best = moves.filter(move => is_winning(game, move, :careful))
  if best.is_empty() { best = moves.filter(move => has_hope(game.after(move))) }
  best.first_where(move => game.after(move).has_route()) else best.first()
}

fn best_for_crocodiles(game: Game, moves: [Move]) -> Move? {
  proved require game.turn == :crocodiles and not game.has_crossed
  proved require every move: Move { moves.has(move) == is_legal(game, move) }
  claim result is some(move) and moves.has(move)
  claim if result is some(move) and not deer_wins(game, :careful) {
    not deer_wins(game.after(move), :careful)
  }

  claim if result is some(move) and not deer_wins(game, :bold) {
    not deer_wins(game.after(move), :bold)
  }

  prove moves.has(:wait)
  if moves.first_where(move => not has_hope(game.after(move))) is some(fatal) {
    // Neither kind of deer comes back from having no hope.
    proof no_win_without_hope(game.after(fatal), :careful)
    proof no_win_without_hope(game.after(fatal), :bold)
    return fatal
  }

  if win_for_crocodiles(game, moves) is some(winning) { return winning }

  // They can't force a win. So they narrow her choices, but save one shift for when she slips.
  prove every move in moves { deer_wins(game.after(move), :careful) }

  moves
    .filter(move => move is :wait or game.patience > 1)
    .min_by(move => game.after(move).routes().size)
}

// A sure win comes first. Without one, they may still beat a careful deer, such as the computer's.
// Waiting is listed first. If a shift wins too, it makes the livelier game.
fn win_for_crocodiles(game: Game, moves: [Move]) -> Move? {
  proved require game.turn == :crocodiles and not game.has_crossed
  proved require every move: Move { moves.has(move) == is_legal(game, move) }
  claim (result is none) == deer_wins(game, :careful)
  claim if result is some(move) {
    moves.has(move) and not deer_wins(game.after(move), :careful)
  }

  claim if not deer_wins(game, :bold) {
    result is some(move) and not deer_wins(game.after(move), :bold)
  }

  proof boldness_loses_nothing(game)

  var found: Move? = none
  for at, move in reverse moves {
    invariant every tried in moves[at..] { deer_wins(game.after(tried), :bold) }
    invariant if found is some(winning) {
      moves.has(winning) and not deer_wins(game.after(winning), :careful)
    } else {
      every tried in moves[at..] { deer_wins(game.after(tried), :careful) }
    }

    // What can't stop a careful deer can't stop a bold one, which saves the slower search.
    proof boldness_loses_nothing(game.after(move))
    if not is_winning(game, move, :careful) { continue }
    if is_winning(game, move, :bold) { return move }
    found = found else move
  }

  prove every move: Move {
    if is_legal(game, move) { moves.has(move) and deer_wins(game.after(move), :bold) }
  }

  found
}
