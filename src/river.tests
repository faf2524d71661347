import ./sketches { path, sketch }

const corner = Spot { row: 0, column: 0 }

test "a river has crocodiles, each in a spot of its own in the water" {
  expect River.of(1, 1, [corner]) is not none
  expect River.of(2, 2, []) is none
  expect River.of(2, 2, [corner, corner]) is none
  expect River.of(2, 2, [Spot { row: 2, column: 0 }]) is none
  expect River.of(2, 2, [Spot { row: 0, column: 2 }]) is none
}

test "the deer reaches the first row from the bank, and then the backs that touch hers" {
  river = sketch("E.. .CD A.B")
  expect path("ABCDE").filter(next => river.is_in_reach([], next)) == path("AB")
  expect path("BCDE").filter(next => river.is_in_reach(path("A"), next)) == path("C")
  expect path("BDE").all(next => river.is_in_reach(path("AC"), next))
}

test "only the last row is beside the far bank" {
  river = sketch("C. .B A.")
  expect not river.is_bank_in_reach([]) and not river.is_bank_in_reach(path("AB"))
  expect river.is_bank_in_reach(path("ABC"))
}

test "there is no spot beyond the river's edge" {
  river = sketch(".B A.")
  expect river.beside(corner, :up) == Spot { row: 1, column: 0 }
  expect river.beside(corner, :right) == Spot { row: 0, column: 1 }
  expect river.beside(corner, each(Direction.down, Direction.left)) is none
  expect river.beside(river.spots[1], each(Direction.up, Direction.right)) is none
}
