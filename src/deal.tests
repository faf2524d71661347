import ./sketches { sketch }

test "each width gives a river that its favorite can win" {
  width = each(Width.all)
  favorite = each(Player.all)
  game = deal(width, each(1..=3), favorite)
  expect game.river.crocodile_count() == width.crocodiles
  expect game.patience == width.patience and game.orders == width.orders
  expect game.routes().size >= 4
  expect deer_can_force_win(game, :careful) == (favorite == :deer)
}

test "each width has its crocodiles, patience, orders and size" {
  expect Width.all.map(width => (width.name, width.crocodiles, width.patience, width.orders))
    == [("creek", 7, 2, 1), ("river", 9, 3, 1), ("flood", 12, 4, 2)]
  expect Width.all.map(width => (width.rows, width.columns)) == [(3, 4), (4, 4), (4, 5)]
}

fn restarted(game: Game, patience: Size, orders: Size) -> Game {
  Game.start(game.river, patience, orders) else panic("a dealt river has a route")
}

test "with one order fewer, the deer would lose her river" {
  game = deal(each(Width.creek, Width.river), each(1..=4), :deer)
  expect not deer_can_force_win(restarted(game, game.patience, game.orders - 1), :careful)
}

test "with one patience fewer, the crocodiles would lose theirs" {
  game = deal(each(Width.creek, Width.river), each(1..=4), :crocodiles)
  expect deer_can_force_win(restarted(game, game.patience - 1, game.orders), :careful)
}

test "a number always gives the same river" (number: u32) {
  expect deal(:creek, number, :deer) == deal(:creek, number, :deer)
}

// Families may have written a number down, so no later version may deal these differently.
test "numbers keep their rivers from one version to the next" {
  expect deal(:creek, 0, :deer).river == sketch("EFG. .CD. AB..")
  expect deal(:creek, 0, :crocodiles).river == sketch("EF.G BCD. .A..")
  expect deal(:creek, 3, :deer).river == sketch(".EFG .C.D ..AB")
  expect deal(:creek, 3, :crocodiles).river == sketch("F.G. .CDE .AB.")
  expect deal(:river, 7, :deer).river == sketch("I... GH.. EF.. ABCD")
  expect deal(:river, 7, :crocodiles).river == sketch("...I ..GH DEF. .ABC")
  expect deal(:river, 4294967295, :deer).river == sketch("I... FGH. CDE. AB..")
  expect deal(:river, 4294967295, :crocodiles).river == sketch(".I.. GH.. DE.F .ABC")
  expect deal(:flood, 3, :deer).river == sketch("..KL. .HIJ. CDEFG ..AB.")
  expect deal(:flood, 3, :crocodiles).river == sketch("KL... GHIJ. D.EF. AB..C")
}

test "different numbers give a variety of rivers" {
  var rivers = Set<List<Spot>>()
  for number in 1..=20 { rivers.add(deal(:creek, number, :deer).river.spots) }
  expect rivers.size >= 15
}
