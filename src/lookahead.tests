import ./sketches { bend, game_on, hop, random_game, shift }

test "one shift wins this river for the crocodiles, unless she has an order to undo it" {
  style = each(Style.all)
  expect deer_can_force_win(game_on(bend, patience: 0, orders: 0), style)
  expect not deer_can_force_win(game_on(bend, patience: 1, orders: 0), style)
  expect deer_can_force_win(game_on(bend, patience: 1, orders: 1), style)
}

test "an order that's saved for later can win where one that's given now loses" {
  game = game_on("...G .EF. ABCD", [hop("D"), shift("G", :down)])
  expect deer_can_force_win(game, :bold) and not deer_can_force_win(game, :careful)
}

test "there's hope while an order can bring a route back" {
  moves = [hop("A"), shift("D", :left)]
  expect has_hope(game_on(bend, moves, orders: 1))
  expect not has_hope(game_on(bend, moves, orders: 0))
}

// The model plays every game of that style to its end, with no shortcuts.
fn wins_every_line(game: Game, style: Style) -> Bool {
  if game.winner() is some(winner) { return winner == :deer }
  if game.turn == :crocodiles {
    return game.moves().all(move => wins_every_line(game.after(move), style))
  }

  game.moves().any(move => {
    next = game.after(move)
    not (style == :careful and move is :hop(_) and next.routes().is_empty())
      and wins_every_line(next, style)
  })
}

test "agrees with playing every game out" (seed: u16, moves: u8) {
  game = random_game(seed, moves % 8)
  style = each(Style.all)
  expect deer_can_force_win(game, style) == wins_every_line(game, style)
}
