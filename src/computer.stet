// The computer's moves, when it takes a side.
import random
import ./game { Game, Move }
import ./hints { hint }
import ./lookahead { careful_moves, has_hope }

// A sly computer takes its own hints. A gentle one doesn't look ahead.
pub type Temper = sly | gentle

pub fn choose_move(game: Game, temper: Temper, edit rng: random.Rng) -> Move {
  choice = match temper {
    :sly => hint(game)
    :gentle => gentle_move(game, edit rng)
  }

  // A deer with no hope left keeps up her bluff for as long as she can.
  choice else game.moves().first() else panic("the game isn't over")
}

fn gentle_move(game: Game, edit rng: random.Rng) -> Move? {
  match game.turn {
    :crocodiles => if rng.chance(0.5) { :wait } else { rng.choice(game.moves()) }
    :deer => {
      // She only gives an order when she needs one.
      has_route = game.has_route()
      rng.choice(careful_moves(game).filter(move => {
        if move is :order(_) { not has_route and has_hope(game.after(move)) } else { true }
      }))
    }
  }
}
