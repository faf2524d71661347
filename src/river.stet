// Where the crocodiles lie, and which hops that allows. Row 0 is beside the near bank.
import ./rules { has_no_repeats }

pub const max_crocodiles = 12
const max_side = 5

pub type Side = Int where 1 <= it <= max_side
pub type Coordinate = Int where 0 <= it < max_side
pub data Spot { row: Coordinate, column: Coordinate }

// A crocodile's position in `River.spots`.
pub type Crocodile = Int where 0 <= it < max_crocodiles

pub table Direction | rows: Int | columns: Int {
  up                | 1         | 0
  down              | -1        | 0
  left              | 0         | -1
  right             | 0         | 1
}

pub type River {
  pub readonly rows: Side,
  pub readonly columns: Side,
  pub readonly spots: List<Spot>,
}
  claim 1 <= @spots.size <= max_crocodiles
  claim every spot in @spots { spot.row < @rows and spot.column < @columns }
  // No two crocodiles share a spot.
  claim every i in 0..@spots.size {
    every j in 0..i { @spots[i] != @spots[j] }
  }

// Returns none if there are no crocodiles or too many, or one is on land or on top of another.
pub fn River.of(rows: Side, columns: Side, spots: [Spot]) -> River? {
  if not (1 <= spots.size <= max_crocodiles) { return none }
  if spots.any(spot => spot.row >= rows or spot.column >= columns) { return none }
  for i, spot in spots {
    if spots[..i].has(spot) { return none }
  }

  River { rows, columns, spots }
}

pub fn River.crocodile_count(self) -> Size { @spots.size }

pub fn River.is_open_water(self, spot: Spot) -> Bool {
  spot.row < @rows and spot.column < @columns and not @spots.has(spot)
}

// Returns the next spot in that direction, or none at the river's edge.
pub fn River.beside(self, spot: Spot, direction: Direction) -> Spot? {
  row = spot.row + direction.rows
  column = spot.column + direction.columns
  if 0 <= row < @rows and 0 <= column < @columns { Spot { row, column } } else { none }
}

pub fn River.move(edit self, crocodile: Crocodile, to: Spot) {
  require crocodile < @spots.size and @is_open_water(to)
  claim @spots == (old @spots).with_item_at(crocodile, to)
  claim @rows == old @rows and @columns == old @columns

  @spots[crocodile] = to
}

// Says whether the deer is one hop from this crocodile, after stepping on those in `path`.
pub fn River.is_in_reach(self, path: [Crocodile], crocodile: Crocodile) -> Bool {
  to = @spots[crocodile]
  last = path.last() else return to.row == 0
  from = @spots[last]
  (from.row - to.row).abs() <= 1 and (from.column - to.column).abs() <= 1
}

// Says whether the deer is one hop from the far bank, after stepping on those in `path`.
pub fn River.is_bank_in_reach(self, path: [Crocodile]) -> Bool {
  path.last() is some(last) and @spots[last].row == @rows - 1
}

// With no repeats, a path can't be longer than the line of crocodiles, and if it's as long, it
// leaves none of them out.
pub proof fn count_is_honest(path: [Crocodile], size: Size) {
  require has_no_repeats(path), every crocodile in path { crocodile < size }
  claim path.size <= size
  claim if path.size == size {
    every crocodile in 0..size { path.has(crocodile) }
  }

  pigeonhole_in_range(path, crocodile => crocodile, 0, size)
}
