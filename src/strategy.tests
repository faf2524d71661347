import ./deal { deal }
import ./game { Player }
import ./lookahead { deer_can_force_win }
import ./sketches { bend, game_on, hop, order, random_game, shift }

test "the deer passes over a hop that would leave a crocodile behind" {
  expect best_move(game_on("..D ..C AB.", patience: 0)) == hop("A")
  expect best_move(game_on("D.. C.. .AB", patience: 0)) == hop("B")
}

test "she gives an order when only that brings a route back, and has no best move when it can't" {
  moves = [hop("A"), shift("D", :left)]
  expect best_move(game_on(bend, moves)) == order("D")
  expect best_move(game_on(bend, moves, orders: 0)) is none
}

test "the crocodiles strike when they can, and wait once she's lost" {
  expect best_move(game_on(bend, [hop("A")], orders: 0)) == shift("D", :left)
  expect best_move(game_on(bend, [hop("A"), :wait, hop("C")])) == :wait
}

test "the deer has a best move whenever there's hope" (seed: u16, moves: u8) {
  game = random_game(seed, moves % 12)
  if game.turn == :deer and not game.has_crossed {
    expect (best_move(game) is not none) == has_hope(game)
  }
}

test "whoever can force a win gets it by best moves, against careful play" (
  seed: u16,
  choices: List<u8>,
) {
  var game = random_game(seed, 0), replies = copy choices
  favorite: Player = if deer_can_force_win(game, :careful) { :deer } else { :crocodiles }
  while game.winner() is none {
    careful = careful_moves(game)
    moves = if careful.is_empty() { game.moves() } else { careful }
    reply = moves[Int(replies.pop() else 0) % moves.size]
    game.play(
      if game.turn == favorite { best_move(game) else panic("no best move") } else { reply }
    )
  }

  expect game.winner() == favorite
}

test "crocodiles shift if that wins, and keep their last patience if nothing does" (seed: u16) {
  for played in 0..12 {
    game = random_game(seed, played)
    if game.turn == :deer or not has_hope(game.after(:wait)) { continue }
    if game.moves().any(move => move is :shift(_, _) and is_winning(game, move, :careful)) {
      expect best_move(game) is some(:shift(_, _))
    } else if game.patience == 1 {
      expect best_move(game) == :wait
    }
  }
}

// The model tries every move that the rules allow the deer, to the end of the game.
fn can_get_across(game: Game, against_best: Bool) -> Bool {
  if game.winner() is some(winner) { return winner == :deer }
  if game.turn == :deer {
    return game.moves().any(move => can_get_across(game.after(move), against_best))
  }

  replies: List<Move> = if against_best {
    [best_move(game) else panic("no best move")]
  } else {
    game.moves()
  }

  replies.all(move => can_get_across(game.after(move), against_best))
}

test "no deer gets past crocodiles who play their best moves, unless nothing could stop her" {
  start = deal(:creek, each(1..=20), each(Player.all))
  for first in start.moves() {
    game = start.after(first)
    expect can_get_across(game, against_best: true) == can_get_across(game, against_best: false)
  }
}
