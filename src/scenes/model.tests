// A plain model of a game between two people, which only remembers the typed moves that stand.
import random
import ../game { Game, Move, Player }
import ../lookahead { deer_can_force_win }

// Makes the typed moves, and the waits that nobody is asked for.
pub fn replay(start: Game, typed: [Move]) -> Game {
  var game = copy start
  for move in typed {
    game.play(move)
    if game.moves() == [:wait] { game.play(:wait) }
  }

  game
}

pub fn is_sure(game: Game, side: Player) -> Bool {
  if side == :deer {
    deer_can_force_win(game, :careful)
  } else {
    not deer_can_force_win(game, :bold)
  }
}

// Returns how many typed moves stand after a retry.
pub fn standing_after_retry(start: Game, typed: [Move]) -> Size {
  now = replay(start, typed)
  side: Player = if now.has_crossed { :crocodiles } else { now.turn }
  if is_sure(now, side) { return typed.size }
  for at, move in reverse typed {
    if move.player() == side and is_sure(replay(start, typed[..at]), side) { return at }
  }

  typed.size
}

pub data Turn { game: Game, move: Move }

// Plays a whole game at random, and returns each turn on which a move is typed.
pub fn random_turns(start: Game, seed: Int) -> List<Turn> {
  var rng = random.new(seed), turns = List<Turn>()
  loop {
    game = replay(start, turns.map(turn => turn.move))
    move = rng.choice(game.moves()) else return turns
    turns.push(Turn { game, move })
  }
}
