test "each width gives a river that its favorite can win" {
  width = each(Width.all)
  favorite = each(Player.all)
  game = deal(width, each(1..=3), favorite)
  expect game.river.crocodile_count() == width.crocodiles
  expect game.patience == width.patience and game.orders == width.orders
  expect game.routes().size >= 4
  expect deer_can_force_win(game) == (favorite == :deer)
}

test "a number always gives the same river" (number: u32) {
  expect deal(:creek, number, :deer) == deal(:creek, number, :deer)
}

test "different numbers give a variety of rivers" {
  var rivers = Set<List<Spot>>()
  for number in 1..=20 { rivers.add(deal(:creek, number, :deer).river.spots) }
  expect rivers.size >= 15
}
