// How each side picks a move by looking ahead. The sly computer plays `best_move`, and the ending
// names it as the way back. What a player is told is in hints.stet.
import ./game { Game, Move }
import ./lookahead {
  boldness_loses_nothing, careful_moves, has_hope, hope_lasts, is_winning, no_win_without_hope,
}
import ./routes { Route }
import ./rules {
  deer_wins, has_a_route, is_careful, is_hopeful, is_legal, survives, wastes_an_order,
}

// Picks one move for whoever's turn it is.
// Returns none if the game is over, or if no route is left and no order can bring one back.
pub fn best_move(game: Game) -> Move? {
  claim if result is some(move) { game.allows(move) }

  // It never picks a hop that leaves no complete route.
  claim if result is some(:hop(crocodile)) {
    any route: Route { survives(game.river, game.counted + [crocodile], route) }
  }

  // The crocodiles always have a move. The deer has one for as long as she has hope, and it keeps
  // that hope.
  claim (result is none) == (game.has_crossed or game.turn == :deer and not is_hopeful(game))
  claim if game.turn == :deer and result is some(move) { is_hopeful(game.after(move)) }

  // Crocodiles who can win whatever she does still can after this move.
  claim if result is some(move) and game.turn == :crocodiles and not deer_wins(game, :bold) {
    not deer_wins(game.after(move), :bold)
  }

  // With a careful deer, a side that can force a win still can after this move.
  claim if result is some(move) and deer_wins(game, :careful) == (game.turn == :deer) {
    deer_wins(game.after(move), :careful) == deer_wins(game, :careful)
  }

  // With no route left, she doesn't spend two orders where one would do as well.
  claim if result is some(move) { not wastes_an_order(game, move) }

  if game.has_crossed { return none }
  match game.turn {
    :deer => best_for_deer(game, careful_moves(game))
    :crocodiles => best_for_crocodiles(game, game.moves())
  }
}

// She keeps a sure win if she has one, and otherwise her hope.
fn best_for_deer(game: Game, moves: [Move]) -> Move? {
  proved require game.turn == :deer and not game.has_crossed
  proved require every move: Move { moves.has(move) == is_careful(game, move) }
  claim (result is none) == not is_hopeful(game)
  claim if result is some(move) { moves.has(move) and is_hopeful(game.after(move)) }
  claim if result is some(move) and deer_wins(game, :careful) {
    deer_wins(game.after(move), :careful)
  }

  claim if result is some(move) { not wastes_an_order(game, move) }

  proof no_win_without_hope(game, :careful)
  preferred = by_preference(game, moves)
  winning_moves(game, preferred, only_first: true).first() else hopeful_move(game, moves)
}

// Returns those of her careful moves that keep a sure win, in the order given. Each takes a search,
// so a caller that needs just one can ask for `only_first`.
pub fn winning_moves(game: Game, moves: [Move], only_first: Bool = false) -> List<Move> {
  proved require game.turn == :deer and not game.has_crossed
  proved require every move: Move { moves.has(move) == is_careful(game, move) }
  claim result.is_empty() == not deer_wins(game, :careful)
  claim every move in result {
    moves.has(move) and deer_wins(game.after(move), :careful) and is_hopeful(game.after(move))
  }

  // It passes over no winning move, up to where it stops.
  claim if not only_first {
    every move in moves { result.has(move) == deer_wins(game.after(move), :careful) }
  }

  claim if only_first {
    result.first() == moves.first_where(move => deer_wins(game.after(move), :careful))
  }

  var winning = List<Move>()
  for at, move in moves {
    invariant every tried in moves[..at] {
      if deer_wins(game.after(tried), :careful) { winning.has(tried) }
    }

    invariant if only_first { winning.is_empty() }

    if not is_winning(game, move, :careful) { continue }
    prove is_hopeful(game.after(move)) by {
      if move is not :hop(_) { no_win_without_hope(game.after(move), :careful) }
    }

    winning.push(move)
    if only_first { break }
  }

  winning
}

// Picks the move for a deer with no sure win: one that keeps a route, or leads back to one.
pub fn hopeful_move(game: Game, moves: [Move]) -> Move? {
  proved require game.turn == :deer and not deer_wins(game, :careful)
  proved require every move: Move { moves.has(move) == is_careful(game, move) }
  claim (result is none) == not is_hopeful(game)
  claim if result is some(move) { moves.has(move) and is_hopeful(game.after(move)) }
  claim if result is some(move) { not wastes_an_order(game, move) }

  proof hope_lasts(game)
  preferred = by_preference(game, moves)
  prove every move in preferred {
    if has_a_route(game.after(move)) { is_hopeful(game.after(move)) }
  }

  preferred.first_where(move => has_hope(game.after(move)))
}

// While a route survives, she goes by the prompt, which lists hops first and so saves her orders.
// With none left she only has orders, and prefers those that bring a route back by themselves.
fn by_preference(game: Game, moves: [Move]) -> List<Move> {
  proved require every move: Move { moves.has(move) == is_careful(game, move) }
  claim every move: Move { result.has(move) == is_careful(game, move) }
  claim every move: Move {
    if move is :order(_) and is_legal(game, move) { result.has(move) }
  }

  claim if not has_a_route(game) {
    every at, move in result {
      if has_a_route(game.after(move)) {
        every earlier in result[..at] { has_a_route(game.after(earlier)) }
      }
    }
  }

  if game.has_route() { return copy moves }
  enough = moves.filter(move => game.after(move).has_route())
  enough + moves.filter(move => not enough.has(move))
}

fn best_for_crocodiles(game: Game, moves: [Move]) -> Move? {
  proved require game.turn == :crocodiles and not game.has_crossed
  proved require every move: Move { moves.has(move) == is_legal(game, move) }
  claim result is some(move) and moves.has(move)
  claim if result is some(move) and not deer_wins(game, :careful) {
    not deer_wins(game.after(move), :careful)
  }

  claim if result is some(move) and not deer_wins(game, :bold) {
    not deer_wins(game.after(move), :bold)
  }

  prove moves.has(:wait)
  if moves.first_where(move => not has_hope(game.after(move))) is some(fatal) {
    // Neither kind of deer comes back from having no hope.
    proof no_win_without_hope(game.after(fatal), :careful)
    proof no_win_without_hope(game.after(fatal), :bold)
    return fatal
  }

  if win_for_crocodiles(game, moves) is some(winning) { return winning }

  // They can't force a win. So they narrow her choices, but save one shift for when she slips.
  prove every move in moves { deer_wins(game.after(move), :careful) }

  moves
    .filter(move => move is :wait or game.patience > 1)
    .min_by(move => game.after(move).routes().size)
}

// A move that beats even a bold deer comes first, since that's a sure win whoever plays her.
// Failing that, they take one that beats a careful deer, which is only a sure win against the
// computer. Waiting is listed first. If a shift wins too, it makes the livelier game.
fn win_for_crocodiles(game: Game, moves: [Move]) -> Move? {
  proved require game.turn == :crocodiles and not game.has_crossed
  proved require every move: Move { moves.has(move) == is_legal(game, move) }
  claim (result is none) == deer_wins(game, :careful)
  claim if result is some(move) {
    moves.has(move) and not deer_wins(game.after(move), :careful)
  }

  claim if not deer_wins(game, :bold) {
    result is some(move) and not deer_wins(game.after(move), :bold)
  }

  proof boldness_loses_nothing(game)

  var found: Move? = none
  for at, move in reverse moves {
    invariant every tried in moves[at..] { deer_wins(game.after(tried), :bold) }
    invariant if found is some(winning) {
      moves.has(winning) and not deer_wins(game.after(winning), :careful)
    } else {
      every tried in moves[at..] { deer_wins(game.after(tried), :careful) }
    }

    // What can't stop a careful deer can't stop a bold one, which saves the slower search.
    proof boldness_loses_nothing(game.after(move))
    if not is_winning(game, move, :careful) { continue }
    if is_winning(game, move, :bold) { return move }
    found = found else move
  }

  prove every move: Move {
    if is_legal(game, move) { moves.has(move) and deer_wins(game.after(move), :bold) }
  }

  found
}
