import ./sketches { game_on, hop, random_game, shift }

const bend = ".DE .C. AB."

test "one shift wins this river for the crocodiles, unless she has an order to undo it" {
  expect deer_can_force_win(game_on(bend, patience: 0, orders: 0))
  expect not deer_can_force_win(game_on(bend, patience: 1, orders: 0))
  expect deer_can_force_win(game_on(bend, patience: 1, orders: 1))
}

test "there's hope while an order can bring a route back" {
  moves = [hop("A"), shift("D", :left)]
  expect has_hope(game_on(bend, moves, orders: 1))
  expect not has_hope(game_on(bend, moves, orders: 0))
}

// The model plays every careful game to its end, with no shortcuts.
fn wins_every_line(game: Game) -> Bool {
  if game.winner() is some(winner) { return winner == :deer }
  if game.turn == :crocodiles {
    return game.moves().all(move => wins_every_line(game.after(move)))
  }

  game.moves().any(move => {
    next = game.after(move)
    not (move is :hop(_) and next.routes().is_empty()) and wins_every_line(next)
  })
}

test "agrees with playing every game out" (seed: u16, moves: u8) {
  game = random_game(seed, moves % 8)
  expect deer_can_force_win(game) == wins_every_line(game)
}
