// Why the look-ahead's two shortcuts don't change its answer, and why hope always leads to a hint.
part of lookahead

// She follows the route, and answers each shift by ordering that crocodile straight back.
proof fn orders_undo_shifts(game: Game, route: Route) {
  require game.orders >= game.patience, survives(game.river, game.counted, route)
  claim deer_wins(game, :careful)
  decreases moves_left(game)

  if game.has_crossed { return }
  if game.turn == :deer {
    orders_undo_shifts(game.after(next_step(game, route)), route)
  } else {
    prove every move: Move {
      if is_legal(game, move) { deer_wins(game.after(move), :careful) }
    } by {
      if is_legal(game, move) {
        next = game.after(move)
        if move is :shift(crocodile, _) {
          // It hadn't shifted before, so the order returns it to the spot that it has just left.
          prove game.river.spots[crocodile] == game.homes[crocodile]
          undone = next.after(:order(crocodile))
          orders_undo_shifts(undone, route)
        } else {
          orders_undo_shifts(next, route)
        }
      }
    }
  }
}

// A winning turn is some orders and then a careful hop or the landing, which shows a route.
pub proof fn no_win_without_hope(game: Game) {
  require game.turn == :deer
  claim if deer_wins(game, :careful) { is_hopeful(game) }
  decreases game.orders

  if game.has_crossed { return }

  prove every move: Move {
    if is_careful(game, move) and deer_wins(game.after(move), :careful) { is_hopeful(game) }
  } by {
    if is_careful(game, move) and deer_wins(game.after(move), :careful) {
      if move is :order(_) { no_win_without_hope(game.after(move)) }
    }
  }
}

proof fn enough_orders_win(game: Game) {
  require game.orders >= game.patience, has_a_route(game)
  claim deer_wins(game, :careful)

  prove every route: Route {
    if survives(game.river, game.counted, route) { deer_wins(game, :careful) }
  } by {
    orders_undo_shifts(game, route)
  }
}

// A deer with hope has a careful move that keeps it, and no careful move makes hope out of none.
pub proof fn hope_lasts(game: Game) {
  require game.turn == :deer, not game.has_crossed
  claim is_hopeful(game)
    == any move: Move { is_careful(game, move) and is_hopeful(game.after(move)) }

  prove every route: Route {
    if survives(game.river, game.counted, route) {
      any move: Move { is_careful(game, move) and is_hopeful(game.after(move)) }
    }
  } by {
    if survives(game.river, game.counted, route) {
      move = next_step(game, route)
      prove survives(game.after(move).river, game.after(move).counted, route)
      prove is_careful(game, move) and is_hopeful(game.after(move))
    }
  }

  prove every move: Move {
    if is_careful(game, move) and is_hopeful(game.after(move)) { is_hopeful(game) }
  } by {
    if is_careful(game, move) and move is not :order(_) {
      if move is :hop_ashore { prove survives(game.river, game.counted, game.counted) }
      prove has_a_route(game)
    }
  }
}

spec fn next_step(game: Game, route: Route) -> Move {
  if game.counted.size < route.size { :hop(route[game.counted.size]) } else { :hop_ashore }
}
