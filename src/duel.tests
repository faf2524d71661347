import ./sketches { game_on, hop, order, shift }

const bend = ".DE .C. AB."

fn played(take start: Game, computer: Player?, moves: [Move]) -> Duel {
  var duel = Duel.new(start, computer)
  for move in moves { duel.play(move) }
  duel
}

test "two people undo one move at a time, and get each position back" {
  moves = [hop("A"), shift("D", :left), order("D"), hop("B"), :wait]
  var duel = played(game_on(bend), none, moves)
  for index, move in reverse moves {
    expect duel.undo() == move
    expect duel.now() == game_on(bend, moves[..index])
  }

  expect duel.undo() is none and duel.second_chances == 5
}

test "undo takes the computer's moves back with the typed move before them" {
  moves = [hop("A"), shift("D", :left), order("D"), hop("B")]
  var crocodiles = played(game_on(bend), :deer, moves)
  expect crocodiles.undo() == shift("D", :left) and crocodiles.history.moves == [hop("A")]
  expect crocodiles.undo() is none and crocodiles.history.moves == [hop("A")]

  var deer = played(game_on(bend), :crocodiles, moves[..2])
  expect deer.undo() == hop("A") and deer.now() == game_on(bend)
}

test "a silent turn isn't a move to take back" {
  var duel = played(game_on(bend, patience: 0), none, [hop("A"), :wait])
  expect duel.undo() == hop("A") and duel.second_chances == 1
}
