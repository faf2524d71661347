// Why a side that has a sure win gets it by following its hints.
part of duel

proof fn hints_keep_a_sure_win(game: Game, side: Player, computer: Player?) {
  require is_sure_win(game, side, computer)
  claim wins_by_hints(game, side, computer)
  decreases moves_left(game)

  if game.winner() is not none { return }

  // Once the computer's deer has no hope she stops being careful, but then nothing can save her.
  if game.turn == :deer {
    no_win_without_hope(game, :careful)
    no_win_without_hope(game, :bold)
  }

  if game.turn == side {
    if hint_for(game) returns hint {
      prove every move in hint.moves {
        is_legal(game, move) and wins_by_hints(game.after(move), side, computer)
      } by {
        hints_keep_a_sure_win(game.after(move), side, computer)
      }
    }
  } else {
    prove every move: Move {
      if might_play(game, move, computer) { wins_by_hints(game.after(move), side, computer) }
    } by {
      if might_play(game, move, computer) {
        boldness_loses_nothing(game.after(move))
        hints_keep_a_sure_win(game.after(move), side, computer)
      }
    }
  }
}
