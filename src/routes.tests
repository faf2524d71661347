import random
import ./river { Spot }
import ./sketches { path, random_river, sketch }

test "lists each route once, and narrows them as the deer hops" {
  river = sketch("CD AB")
  expect all_routes(river, [])
    == ["ABCD", "ABDC", "ACBD", "ADBC", "BACD", "BADC", "BCAD", "BDAC"].map(
      letters => path(letters)
    )
  expect all_routes(river, path("AC")) == [path("ACBD")]
  expect all_routes(river, path("ACD")).is_empty()
  expect find_route(river, path("B")) == path("BACD")
  expect find_route(river, path("ACBD")) == path("ACBD")
}

test "there is no route past a gap, or without a back beside each bank" {
  river = sketch(each("B . A", "B A .", ". B A", "B.C .A."))
  expect find_route(river, []) is none and all_routes(river, []).is_empty()
}

// The model tries every order of the crocodiles.
fn orders(items: [Crocodile]) -> List<Route> {
  if items.is_empty() { return [[]] }
  items.flat_map(first => {
    orders(items.filter(item => item != first)).map(rest => [first] + rest)
  })
}

fn crosses(spots: [Spot], last_row: Int) -> Bool {
  for i in 1..spots.size {
    rows = spots[i].row - spots[i - 1].row
    columns = spots[i].column - spots[i - 1].column
    if rows * rows + columns * columns > 2 { return false }
  }

  spots[0].row == 0 and spots[spots.size - 1].row == last_row
}

test "agrees with trying every order" (seed: u16) {
  var rng = random.new(seed)
  size = rng.between(1, 6)
  river = random_river(3, 3, size, edit rng)

  expected = orders(path("ABCDEF")[..size])
    .filter(order => crosses(order.map(crocodile => river.spots[crocodile]), 2))
  expect all_routes(river, []) == expected
  expect find_route(river, []) == expected.first()
}
