import ./deal { deal }
import ./duel { Duel }
import ./game { Player }
import ./lookahead { deer_can_force_win }
import ./sketches { game_on, hop, order, random_game, shift }

const bend = ".DE .C. AB."

test "a hint passes over a hop that would leave a crocodile behind" {
  expect hint(game_on("..D ..C AB.", patience: 0)) == hop("A")
  expect hint(game_on("D.. C.. .AB", patience: 0)) == hop("B")
}

test "a hint offers an order when only that brings a route back, and nothing when it can't" {
  moves = [hop("A"), shift("D", :left)]
  expect hint(game_on(bend, moves)) == order("D")
  expect hint(game_on(bend, moves, orders: 0)) is none
}

test "the crocodiles are told to strike when they can, and to wait once she's lost" {
  expect hint(game_on(bend, [hop("A")], orders: 0)) == shift("D", :left)
  expect hint(game_on(bend, [hop("A"), :wait, hop("C")])) == :wait
}

test "the deer gets a hint whenever there's hope" (seed: u16, moves: u8) {
  game = random_game(seed, moves % 12)
  if game.turn == :deer and not game.has_crossed {
    expect (hint(game) is not none) == has_hope(game)
  }
}

fn retry_finds_a_sure_win(game: Game) -> Bool {
  var duel = Duel.new(game, none)
  duel.retry(:deer) == :no_need
}

test "her hint names each move that retry calls a sure win, or else just one" (seed: u16) {
  for played in 0..14 {
    game = random_game(seed, played)
    winning = game.moves().filter(move => {
      next = game.after(move)
      retry_finds_a_sure_win(next) and not (move is :hop(_) and next.routes().is_empty())
    })

    if game.turn == :deer and not winning.is_empty() {
      expect advice_for(game).moves == winning
    } else {
      expect advice_for(game).moves.size <= 1 and advice_for(game).moves.first() == hint(game)
    }
  }
}

test "a hop that leaves no route isn't named, even if she'd have a sure win after it" {
  game = deal(:creek, 7, :deer).after(hop("B")).after(shift("G", :right))
  expect game.after(hop("D")).routes().is_empty() and retry_finds_a_sure_win(game.after(hop("D")))
  expect advice_for(game).moves == [hop("A"), order("G")]
}

test "a move that only wins for a bold deer isn't named" {
  game = game_on("...G .EF. ABCD", [hop("D"), shift("G", :down)])
  expect deer_can_force_win(game, :bold) and not is_winning(game, order("G"), :bold)
  expect advice_for(game).moves == [order("G")]
}

test "whoever can force a win gets it by hints, against careful play" (
  seed: u16,
  choices: List<u8>,
) {
  var game = random_game(seed, 0), replies = copy choices
  favorite: Player = if deer_can_force_win(game, :careful) { :deer } else { :crocodiles }
  while game.winner() is none {
    careful = careful_moves(game)
    moves = if careful.is_empty() { game.moves() } else { careful }
    reply = moves[Int(replies.pop() else 0) % moves.size]
    game.play(if game.turn == favorite { hint(game) else panic("no hint") } else { reply })
  }

  expect game.winner() == favorite
}

test "crocodiles shift if that wins, and keep their last patience if nothing does" (seed: u16) {
  for played in 0..12 {
    game = random_game(seed, played)
    if game.turn == :deer or not has_hope(game.after(:wait)) { continue }
    if game.moves().any(move => move is :shift(_, _) and is_winning(game, move, :careful)) {
      expect hint(game) is some(:shift(_, _))
    } else if game.patience == 1 {
      expect hint(game) == :wait
    }
  }
}

// The model tries every move that the rules allow the deer, to the end of the game.
fn can_get_across(game: Game, against_hints: Bool) -> Bool {
  if game.winner() is some(winner) { return winner == :deer }
  if game.turn == :deer {
    return game.moves().any(move => can_get_across(game.after(move), against_hints))
  }

  replies: List<Move> = if against_hints {
    [hint(game) else panic("no hint")]
  } else {
    game.moves()
  }

  replies.all(move => can_get_across(game.after(move), against_hints))
}

test "no deer gets past crocodiles who take hints, unless nothing could stop her" {
  start = deal(:creek, each(1..=20), each(Player.all))
  for first in start.moves() {
    game = start.after(first)
    expect can_get_across(game, against_hints: true) == can_get_across(game, against_hints: false)
  }
}
