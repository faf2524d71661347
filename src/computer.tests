import ./deal { Width, deal }
import ./game { Player }
import ./sketches { game_on, hop, order, random_game, shift }

test "the computer always has an allowed move" (seed: u16, temper: Temper) {
  var game = random_game(seed, 0), rng = random.new(seed)
  while game.winner() is none {
    move = choose_move(game, temper, edit rng)
    expect game.allows(move)
    game.play(move)
  }
}

test "whoever is the favorite beats the computer by following hints" (
  number: u16,
  favorite: Player,
  temper: Temper,
) {
  var game = deal(:creek, number, favorite), rng = random.new(number)
  while game.winner() is none {
    game.play(
      if game.turn == favorite {
        hint(game) else panic("the favorite always has a hint")
      } else {
        choose_move(game, temper, edit rng)
      }
    )
  }

  expect game.winner() == favorite
}

test "even a gentle deer gives the order that saves her" {
  var rng = random.new(1)
  game = game_on(".DE .C. AB.", [hop("A"), shift("D", :left)])
  expect choose_move(game, each(Temper.all), edit rng) == order("D")
}
