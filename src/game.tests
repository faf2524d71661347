import ./sketches { bend, game_on, hop, order, path, shift, sketch }

test "a game can't start on a river with no complete route" {
  expect Game.start(sketch("B . A"), 2, 1) is none
}

test "the deer wins by counting them all, and then hopping ashore" {
  var game = game_on(bend)
  for letter in ["A", "B", "C", "D", "E"] {
    expect game.refusal(:hop_ashore) == :some_uncounted
    game.play(hop(letter))
    game.play(:wait)
  }

  expect game.winner() is none
  game.play(:hop_ashore)
  expect game.winner() == :deer and game.moves().is_empty()
}

test "counting them all isn't enough if she ends far from the bank" {
  game = game_on("C. AB", [hop("A"), :wait, hop("C"), :wait, hop("B"), :wait])
  expect game.refusal(:hop_ashore) == :too_far
  expect game.winner() == :crocodiles
}

test "she hops on her turn, to a nearby back that she hasn't counted" {
  expect game_on(bend).refusal(hop("C")) == :too_far
  expect game_on(bend).refusal(hop("F")) == :no_such_crocodile
  expect game_on(bend).refusal(:wait) == :out_of_turn
  expect game_on(bend, [hop("A")]).refusal(hop("B")) == :out_of_turn
  game = game_on(bend, [hop("A"), :wait, hop("B"), :wait])
  expect game.refusal(hop(each("A", "B"))) == :already_counted
  expect game.moves() == [hop("C")]
}

test "a crocodile shifts once, into open water, while it's out of her reach" {
  game = game_on(bend, [hop("A")])
  expect game.refusal(shift("A", :up)) == :already_counted
  expect game.refusal(shift("C", :left)) == :watched
  expect game.refusal(shift("D", each(Direction.up, Direction.right))) == :no_room
  expect game.moves() == [:wait, shift("D", :left), shift("E", :down)]

  moves = [hop("A"), shift("D", :left), hop("B")]
  expect game_on(bend, moves).river == sketch("D.E .C. AB.")
  expect game_on(bend, moves).refusal(shift("D", :right)) == :already_shifted
  expect game_on(bend, moves, patience: 1).refusal(shift("E", :left)) == :no_patience
}

test "an order puts a crocodile back in line, and she still gets her hop" {
  moves = [hop("A"), shift("D", :left)]
  expect game_on(bend, moves).routes().is_empty()
  expect game_on(bend, moves).refusal(order("E")) == :in_line
  expect game_on(bend, moves, orders: 0).refusal(order("D")) == :no_orders

  game = game_on(bend, moves + [order("D")])
  expect game.river == sketch(bend) and game.turn == :deer and game.orders == 0
  expect game.routes() == [path("ABCDE"), path("ABCED")]
}

test "an order is refused if another crocodile has taken the place" {
  game = game_on(bend, [hop("A"), shift("D", :left), hop("B"), shift("E", :left)])
  expect game.refusal(order("D")) == :no_room
  expect game.allows(order("E"))
}

test "a crocodile that was ordered back has still had its one shift" {
  game = game_on(bend, [hop("A"), shift("D", :left), order("D"), hop("B")])
  expect game.refusal(shift("D", :left)) == :already_shifted
}

test "she may give several orders in one turn" {
  moves = [hop("A"), shift("D", :left), hop("B"), shift("E", :left), order("E"), order("D")]
  game = game_on(bend, moves, orders: 2)
  expect game.river == sketch(bend) and game.moves() == [hop("C")]
}

test "she hasn't lost while she can give an order" {
  moves = [
    hop("A"),
    shift("D", :left),
    hop("B"),
    shift("E", :down),
    hop("C"),
    :wait,
    hop("E"),
    :wait,
  ]
  game = game_on(bend, moves)
  expect game.moves() == [order("D")] and game.winner() is none
  expect game_on(bend, moves, orders: 0).winner() == :crocodiles
}

test "every game ends, and lists each move that it allows" (choices: List<u8>, probe: Move) {
  var game = game_on("F.G. .DE. ABC.", patience: 3, orders: 2), played = 0
  while game.winner() is none {
    moves = game.moves()
    expect moves.has(probe) == game.allows(probe)
    game.play(moves[Int(choices.get(played) else 0) % moves.size])
    played += 1
    expect played <= 7 * 2 + 2 + 1
  }
}
