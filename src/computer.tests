import ./deal { Width, deal }
import ./game { Player }
import ./hints { hint_for }
import ./sketches { bend, game_on, hop, order, random_game, shift }

test "the computer always has an allowed move" (seed: u16, temper: Temper) {
  var game = random_game(seed, 0), rng = random.new(seed)
  while game.winner() is none {
    move = choose_move(game, temper, edit rng)
    expect game.allows(move)
    game.play(move)
  }
}

test "whoever is the favorite beats the computer by following hints, or by best moves" (
  number: u16,
  favorite: Player,
  temper: Temper,
) {
  follows_hints = each(true, false)
  var game = deal(:creek, number, favorite), rng = random.new(number)
  while game.winner() is none {
    move = if game.turn != favorite {
      choose_move(game, temper, edit rng)
    } else if follows_hints {
      rng.choice(hint_for(game).moves) else panic("the favorite always has a hint")
    } else {
      best_move(game) else panic("the favorite always has a best move")
    }

    game.play(move)
  }

  expect game.winner() == favorite
}

test "even a gentle deer gives the order that saves her" {
  var rng = random.new(1)
  game = game_on(bend, [hop("A"), shift("D", :left)])
  expect choose_move(game, each(Temper.all), edit rng) == order("D")
}

test "sly crocodiles who have won still shift, but never give a route back" {
  var rng = random.new(1), chosen = Set<Move>()

  // She has left A behind, but if it shifted up, she could count it between D and E.
  game = game_on("E.. .D. ABC", [hop("B"), :wait, hop("C")])
  for _ in 0..50 { chosen.add(choose_move(game, :sly, edit rng)) }
  expect chosen.size > 1
  expect chosen.all(move => not has_hope(game.after(move)))
  expect has_hope(game.after(shift("A", :up)))
}

test "a gentle deer keeps her hope, and only gives an order when she needs one" (seed: u16) {
  var rng = random.new(seed)
  for played in 0..12 {
    game = random_game(seed, played)
    if game.turn == :deer and not game.has_crossed and has_hope(game) {
      move = choose_move(game, :gentle, edit rng)
      expect has_hope(game.after(move))
      expect (move is :order(_)) == not game.has_route()
    }
  }
}
