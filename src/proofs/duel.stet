// Why a side that has a sure win gets it by following its hints.
part of duel

// A person may make any allowed move. `choose_move` claims this much of the computer.
spec fn might_play(game: Game, move: Move, computer: Player?) -> Bool {
  is_legal(game, move)
    and (computer != :deer or game.turn != :deer or not is_hopeful(game) or is_careful(game, move))
}

// The side always has a hint, and wins by any move that each one names, whatever its opponent
// plays.
spec fn wins_by_hints(game: Game, side: Player, computer: Player?) -> Bool {
  decreases moves_left(game)

  if game.winner() is some(winner) { return winner == side }
  if game.turn == side {
    if hint_for(game) returns hint {
      not hint.moves.is_empty() and every move in hint.moves {
        is_legal(game, move) and wins_by_hints(game.after(move), side, computer)
      }
    }
  } else {
    every move: Move {
      if might_play(game, move, computer) { wins_by_hints(game.after(move), side, computer) }
    }
  }
}

proof fn hints_keep_a_sure_win(game: Game, side: Player, computer: Player?) {
  require is_sure_win(game, side, computer)
  claim wins_by_hints(game, side, computer)
  decreases moves_left(game)

  if game.winner() is not none { return }

  // Once the computer's deer has no hope she stops being careful, but then nothing can save her.
  if game.turn == :deer {
    no_win_without_hope(game, :careful)
    no_win_without_hope(game, :bold)
  }

  if game.turn == side {
    if hint_for(game) returns hint {
      prove every move in hint.moves {
        is_legal(game, move) and wins_by_hints(game.after(move), side, computer)
      } by {
        hints_keep_a_sure_win(game.after(move), side, computer)
      }
    }
  } else {
    prove every move: Move {
      if might_play(game, move, computer) { wins_by_hints(game.after(move), side, computer) }
    } by {
      if might_play(game, move, computer) {
        boldness_loses_nothing(game.after(move))
        hints_keep_a_sure_win(game.after(move), side, computer)
      }
    }
  }
}
