// Why the look-ahead's two shortcuts don't change its answer.
part of lookahead

// She follows the route, and answers each shift by ordering that crocodile straight back.
proof fn orders_undo_shifts(game: Game, route: Route) {
  require game.orders >= game.patience, survives(game.river, game.counted, route)
  claim deer_wins(game)
  decreases moves_left(game)

  if game.has_crossed { return }
  if game.turn == :deer {
    move: Move = if game.counted.size < route.size {
      :hop(route[game.counted.size])
    } else {
      :hop_ashore
    }

    orders_undo_shifts(game.after(move), route)
  } else {
    prove every move: Move {
      if is_legal(game, move) { deer_wins(game.after(move)) }
    } by {
      if is_legal(game, move) {
        next = game.after(move)
        if move is :shift(crocodile, _) {
          prove game.river.spots[crocodile] == game.homes[crocodile]
          undone = next.after(:order(crocodile))
          orders_undo_shifts(undone, route)
        } else {
          orders_undo_shifts(next, route)
        }
      }
    }
  }
}

// A winning turn is some orders and then a careful hop or the landing, which shows a route.
proof fn no_win_without_hope(game: Game) {
  require game.turn == :deer
  claim if deer_wins(game) { is_hopeful(game) }
  decreases game.orders

  if game.has_crossed { return }

  prove every move: Move {
    if is_careful(game, move) and deer_wins(game.after(move)) { is_hopeful(game) }
  } by {
    if is_careful(game, move) and deer_wins(game.after(move)) {
      if move is :order(_) { no_win_without_hope(game.after(move)) }
    }
  }
}

proof fn enough_orders_win(game: Game) {
  require game.orders >= game.patience, has_a_route(game)
  claim deer_wins(game)

  prove every route: Route {
    if survives(game.river, game.counted, route) { deer_wins(game) }
  } by {
    orders_undo_shifts(game, route)
  }
}
