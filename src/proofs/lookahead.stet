// Facts about winning and hope, which the look-ahead and its callers rely on.
// - `enough_orders_win` and `no_win_without_hope` justify the look-ahead's two shortcuts.
//   `orders_undo_shifts` and `hops_make_no_hope` are steps toward them.
// - `boldness_loses_nothing` lets the crocodiles and `retry` skip the slower search for a bold
//   deer.
// - `hope_lasts` is why a deer with hope always has a best move, and a hint.
// - `routes_need_no_order` is why the gentle computer's deer always has a move too.
part of lookahead

// A deer with a route, and an order for each shift to come, can't be stopped.
proof fn enough_orders_win(game: Game, style: Style) {
  require game.orders >= game.patience, has_a_route(game)
  claim deer_wins(game, style)

  prove every route: Route {
    if survives(game.river, game.counted, route) { deer_wins(game, style) }
  } by {
    orders_undo_shifts(game, route, style)
  }
}

// She follows the route, and answers each shift by ordering that crocodile straight back.
proof fn orders_undo_shifts(game: Game, route: Route, style: Style) {
  require game.orders >= game.patience, survives(game.river, game.counted, route)
  claim deer_wins(game, style)
  decreases moves_left(game)

  if game.has_crossed { return }
  if game.turn == :deer {
    orders_undo_shifts(game.after(next_step(game, route)), route, style)
  } else {
    prove every move: Move {
      if is_legal(game, move) { deer_wins(game.after(move), style) }
    } by {
      if is_legal(game, move) {
        next = game.after(move)
        if move is :shift(crocodile, _) {
          // It hadn't shifted before, so the order returns it to the spot that it has just left.
          prove game.river.spots[crocodile] == game.homes[crocodile]
          undone = next.after(:order(crocodile))
          orders_undo_shifts(undone, route, style)
        } else {
          orders_undo_shifts(next, route, style)
        }
      }
    }
  }
}

// If she has no hope, the crocodiles only have to wait, since no move of hers can make any.
pub proof fn no_win_without_hope(game: Game, style: Style) {
  require game.turn == :deer
  claim if deer_wins(game, style) { is_hopeful(game) }
  decreases moves_left(game)

  if game.has_crossed { return }

  prove every move: Move {
    if is_legal(game, move) and deer_wins(game.after(move), style) { is_hopeful(game) }
  } by {
    if is_legal(game, move) and deer_wins(game.after(move), style) {
      if move is :order(_) { no_win_without_hope(game.after(move), style) }
      if move is :hop(crocodile) {
        later = game.after(move).after(:wait)
        no_win_without_hope(later, style)
        hops_make_no_hope(game, crocodile, later)
      }
    }
  }
}

// Any orders that bring a route back after a hop would have done so before it.
proof fn hops_make_no_hope(game: Game, hopped: Crocodile, later: Game) {
  require game.turn == :deer, not game.has_crossed, later.counted == game.counted + [hopped]
  require later.river == game.river, later.homes == game.homes, later.orders == game.orders
  claim if is_hopeful(later) { is_hopeful(game) }
  decreases game.orders

  prove every move: Move {
    if move is :order(_) and is_legal(later, move) and is_hopeful(later.after(move)) {
      is_hopeful(game)
    }
  } by {
    if move is :order(_) and is_legal(later, move) {
      hops_make_no_hope(game.after(move), hopped, later.after(move))
    }
  }
}

// A bold deer can make every move that a careful one can.
pub proof fn boldness_loses_nothing(game: Game) {
  claim if deer_wins(game, :careful) { deer_wins(game, :bold) }
  decreases moves_left(game)

  prove every move: Move {
    if is_legal(game, move) and deer_wins(game.after(move), :careful) {
      deer_wins(game.after(move), :bold)
    }
  } by {
    if is_legal(game, move) { boldness_loses_nothing(game.after(move)) }
  }
}

// A deer with hope has a careful move that keeps it, and no careful move makes hope out of none.
pub proof fn hope_lasts(game: Game) {
  require game.turn == :deer, not game.has_crossed
  claim is_hopeful(game)
    == any move: Move { is_careful(game, move) and is_hopeful(game.after(move)) }

  prove every route: Route {
    if survives(game.river, game.counted, route) {
      any move: Move { is_careful(game, move) and is_hopeful(game.after(move)) }
    }
  } by {
    if survives(game.river, game.counted, route) {
      move = next_step(game, route)
      prove survives(game.after(move).river, game.after(move).counted, route)
      prove is_careful(game, move) and is_hopeful(game.after(move))
    }
  }

  prove every move: Move {
    if is_careful(game, move) and is_hopeful(game.after(move)) { is_hopeful(game) }
  } by {
    if is_careful(game, move) and move is not :order(_) {
      if move is :hop_ashore { prove survives(game.river, game.counted, game.counted) }
      prove has_a_route(game)
    }
  }
}

// While a route survives, she can follow it by a hop or by going ashore. So the gentle computer's
// deer, who gives no order then, still has a careful move to make.
pub proof fn routes_need_no_order(game: Game) {
  require game.turn == :deer, not game.has_crossed
  claim if has_a_route(game) {
    any move: Move { is_careful(game, move) and move is not :order(_) }
  }

  prove every route: Route {
    if survives(game.river, game.counted, route) {
      any move: Move { is_careful(game, move) and move is not :order(_) }
    }
  } by {
    if survives(game.river, game.counted, route) {
      move = next_step(game, route)
      prove survives(game.after(move).river, game.after(move).counted, route)
      prove is_careful(game, move)
    }
  }
}

// The move that follows this route. It's only a step in these proofs, and no claim relies on it.
spec fn next_step(game: Game, route: Route) -> Move {
  if game.counted.size < route.size { :hop(route[game.counted.size]) } else { :hop_ashore }
}
