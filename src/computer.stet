// The computer's moves, when it takes a side.
import random
import ./game { Game, Move }
import ./lookahead { careful_moves, has_hope, no_win_without_hope, routes_need_no_order }
import ./rules { Style, deer_wins, is_careful, is_hopeful, is_legal, wastes_an_order }
import ./strategy { best_move }

// A sly computer plays `best_move`, unless it can afford to bluff. A gentle one doesn't look ahead.
pub type Temper = sly | gentle

pub fn choose_move(game: Game, temper: Temper, edit rng: random.Rng) -> Move {
  proved require game.winner() is none
  claim is_legal(game, result)

  // The crocodiles' rivers are dealt to beat a careful deer, so she is one until she has lost.
  claim if game.turn == :deer and is_hopeful(game) { is_careful(game, result) }

  // Sly crocodiles never let a win slip, whatever the deer does.
  claim if temper == :sly and game.turn == :crocodiles and not deer_wins(game, :bold) {
    not deer_wins(game.after(result), :bold)
  }

  // With a careful deer, a sly computer keeps a win for either side.
  claim if temper == :sly and deer_wins(game, :careful) == (game.turn == :deer) {
    deer_wins(game.after(result), :careful) == deer_wins(game, :careful)
  }

  claim if temper == :sly { not wastes_an_order(game, result) }

  choice = match temper {
    :sly => bluff(game, edit rng) else best_move(game)
    :gentle => gentle_move(game, edit rng)
  }

  prove if game.turn == :deer and deer_wins(game, :careful) { is_hopeful(game) } by {
    no_win_without_hope(game, :careful)
  }

  // A deer with no hope left keeps counting for as long as she can.
  choice else game.moves().first() else panic("the game isn't over")
}

// Crocodiles who have already won go on splashing, so that their stillness doesn't give it away.
fn bluff(game: Game, edit rng: random.Rng) -> Move? {
  claim if result is some(move) {
    game.turn == :crocodiles
      and is_legal(game, move)
      and every style: Style { not deer_wins(game.after(move), style) }
  }

  if game.turn == :deer { return none }
  harmless = game.moves().filter(move => not has_hope(game.after(move)))
  prove every move in harmless {
    every style: Style { not deer_wins(game.after(move), style) }
  } by {
    no_win_without_hope(game.after(move), style)
  }

  if harmless.has(:wait) and rng.chance(0.5) { rng.choice(harmless) } else { none }
}

fn gentle_move(game: Game, edit rng: random.Rng) -> Move? {
  proved require not game.has_crossed
  claim if result is some(move) { is_careful(game, move) }
  claim if game.turn == :deer and is_hopeful(game) { result is not none }

  match game.turn {
    :crocodiles => if rng.chance(0.5) { :wait } else { rng.choice(game.moves()) }
    :deer => {
      // She only gives an order when she needs one.
      has_route = game.has_route()
      proof routes_need_no_order(game)
      rng.choice(careful_moves(game).filter(move => {
        if move is :order(_) { not has_route and has_hope(game.after(move)) } else { true }
      }))
    }
  }
}
