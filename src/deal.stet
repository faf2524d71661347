// Deals starting rivers. The same width, number and favorite always give the same river.
import random
import ./game { Game, Player }
import ./lookahead { deer_can_force_win }
import ./river { River, Side, Spot }
import ./routes { Route }
import ./rules { deer_wins, is_complete_route }

pub table Width | rows: Side | columns: Side | crocodiles: Size | patience: Size | orders: Size {
  creek         | 3          | 4             | 7                | 2              | 1
  river         | 4          | 4             | 9                | 3              | 1
  flood         | 4          | 5             | 12               | 4              | 2
}

// With fewer, the deer has hardly anything to choose.
const min_routes = 4

// Scatters crocodiles until they make a close duel, which the favorite can win.
pub fn deal(width: Width, number: Int, favorite: Player) -> Game {
  // Every starting river has a complete route.
  claim result.counted.is_empty()
  claim any route: Route { is_complete_route(result.river, route) }
  claim result.routes().size >= 4
  claim result.patience == width.patience and result.orders == width.orders

  // The favorite can force a win, but couldn't with one order or one patience fewer.
  claim deer_wins(result, :careful) == (favorite == :deer)
  claim match favorite {
    :deer => Game.start(result.river, width.patience, width.orders - 1) is some(closer)
      and not deer_wins(closer, :careful)
    :crocodiles => Game.start(result.river, width.patience - 1, width.orders) is some(closer)
      and deer_wins(closer, :careful)
  }

  var rng = random.new(number)
  loop {
    game = Game.start(scatter(width, edit rng), width.patience, width.orders) else continue
    if is_close_duel(game, favorite) and game.routes().size >= min_routes { return game }
  }
}

// The crocodiles are lettered from the near bank, and from left to right.
fn scatter(width: Width, edit rng: random.Rng) -> River {
  var water = List<Spot>()
  for row in 0..width.rows {
    for column in 0..width.columns { water.push(Spot { row, column }) }
  }

  spots = rng.sample(water, width.crocodiles).sorted_by(spot => (spot.row, spot.column))
  River.of(width.rows, width.columns, spots) else panic("each width has room for its crocodiles")
}

// The favorite can force a win, but couldn't with one order or one shift fewer.
fn is_close_duel(game: Game, favorite: Player) -> Bool {
  match favorite {
    :deer => deer_can_force_win(game, :careful)
      and not deer_wins_with(game.river, game.patience, game.orders - 1)
    :crocodiles => not deer_can_force_win(game, :careful)
      and deer_wins_with(game.river, game.patience - 1, game.orders)
  }
}

fn deer_wins_with(river: River, patience: Size, orders: Size) -> Bool {
  Game.start(river, patience, orders) is some(game) and deer_can_force_win(game, :careful)
}
