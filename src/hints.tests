import ./deal { deal }
import ./duel { Duel }
import ./lookahead { deer_can_force_win, is_winning }
import ./sketches { game_on, hop, order, random_game, shift }

fn retry_finds_a_sure_win(game: Game) -> Bool {
  var duel = Duel.new(game, none)
  duel.retry(:deer) == :no_need
}

test "her hint names each move that retry calls a sure win, or else just one" (seed: u16) {
  for played in 0..14 {
    game = random_game(seed, played)
    winning = game.moves().filter(move => {
      next = game.after(move)
      retry_finds_a_sure_win(next) and not (move is :hop(_) and next.routes().is_empty())
    })

    if game.turn == :deer and not winning.is_empty() {
      expect hint_for(game).moves == winning
    } else {
      expect hint_for(game).moves.size <= 1 and hint_for(game).moves.first() == best_move(game)
    }
  }
}

test "a hop that leaves no route isn't named, even if she'd have a sure win after it" {
  game = deal(:creek, 7, :deer).after(hop("B")).after(shift("G", :right))
  expect game.after(hop("D")).routes().is_empty() and retry_finds_a_sure_win(game.after(hop("D")))
  expect hint_for(game).moves == [hop("A"), order("G")]
}

test "a move that only wins for a bold deer isn't named" {
  game = game_on("...G .EF. ABCD", [hop("D"), shift("G", :down)])
  expect deer_can_force_win(game, :bold) and not is_winning(game, order("G"), :bold)
  expect hint_for(game).moves == [order("G")]
}
