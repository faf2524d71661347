import random
import ./computer { Temper, choose_move }
import ./deal { deal }
import ./hints { hint_for }
import ./sketches { bend, game_on, hop, order, played, shift }

test "two people undo one move at a time, and get each position back" {
  moves = [hop("A"), shift("D", :left), order("D"), hop("B"), :wait]
  var duel = played(game_on(bend), moves)
  for index, move in reverse moves {
    expect duel.undo() == move
    expect duel.now() == game_on(bend, moves[..index])
  }

  expect duel.undo() is none and duel.second_chances == 5
}

test "undo takes the computer's moves back with the typed move before them" {
  moves = [hop("A"), shift("D", :left), order("D"), hop("B")]
  var crocodiles = played(game_on(bend), moves, computer: :deer)
  expect crocodiles.undo() == shift("D", :left) and crocodiles.history.moves == [hop("A")]
  expect crocodiles.undo() is none and crocodiles.history.moves == [hop("A")]

  var deer = played(game_on(bend), moves[..2], computer: :crocodiles)
  expect deer.undo() == hop("A") and deer.now() == game_on(bend)
}

test "a silent turn isn't a move to take back" {
  var duel = played(game_on(bend, patience: 0), [hop("A"), :wait])
  expect duel.undo() == hop("A") and duel.second_chances == 1
}

test "retry goes back past every turn without a sure win, and counts once" {
  moves = [hop("A"), :wait, hop("C"), :wait, hop("D")]
  var duel = played(game_on(bend, orders: 2), moves + [:wait], computer: :crocodiles)
  expect duel.retry(:deer) == :back_before(hop("C")) and duel.history.moves == moves[..2]
  expect duel.retry(:deer) == :no_need and duel.history.moves == moves[..2]
  expect duel.second_chances == 1
}

test "an order that kept the sure win stands, if the hop after it lost it" {
  moves = [hop("A"), shift("D", :left), order("D"), hop("C"), :wait]
  var duel = played(game_on(bend, patience: 1), moves)
  expect duel.retry(:deer) == :back_before(hop("C")) and duel.history.moves == moves[..3]
}

// After "G down", she can only win by hopping where no route is left, and giving her order later.
test "a win that needs a bold deer isn't sure for her, and only a person could take it" {
  computer = each(none, some(Player.deer))
  duel = played(game_on("...G .EF. ABCD"), [hop("D"), shift("G", :down)], computer)
  expect not duel.has_sure_win(duel.now(), :deer)
  expect duel.has_sure_win(duel.now(), :crocodiles) == (computer == :deer)
}

test "a side that never had a sure win stays where it is" {
  var duel = played(game_on(bend, patience: 1, orders: 0), [hop("A"), :wait, hop("C"), :wait])
  expect duel.retry(:deer) == :no_sure_win
  expect duel.history.moves.size == 4 and duel.second_chances == 0
}

// People play at random, unless theirs is the side that follows its hints.
fn play_out(edit duel: Duel, hinted: Player?, temper: Temper, edit rng: random.Rng) {
  while duel.now().winner() is none {
    game = duel.now()
    move = if game.turn == hinted {
      rng.choice(hint_for(game).moves) else panic("a side with a sure win has a hint")
    } else if game.turn == duel.computer {
      choose_move(game, temper, edit rng)
    } else {
      rng.choice(game.moves()) else panic("the game isn't over")
    }

    duel.play(move)
  }
}

test "a loser who retries wins by hints, and only has no turn to go back to if not favored" (
  number: u16,
  computer: Player?,
  temper: Temper,
) {
  favorite: Player = if computer == :deer { :crocodiles } else { :deer }
  var duel = Duel.new(deal(:creek, number, favorite), computer), rng = random.new(number)
  play_out(edit duel, none, temper, edit rng)
  loser = duel.beaten_person() else return
  outcome = duel.retry(loser)
  if loser != favorite and outcome == :no_sure_win { return }

  expect outcome is :back_before(_)
  play_out(edit duel, loser, temper, edit rng)
  expect duel.now().winner() == loser
}
