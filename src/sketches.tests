// Lets a test draw the river that it needs, and play on it.
import random
import ./duel { Duel }
import ./game { Game, Move, Player }
import ./river { Coordinate, Crocodile, Direction, River, Side, Spot }

// Most tests use this river. After "hop A", "shift D left" leaves no route until D is ordered back.
//   . D E
//   . C .
//   A B .
pub const bend = ".DE .C. AB."

// Reads rows such as "C. AB", with the far bank's row first and a dot for water.
pub fn sketch(picture: Str) -> River {
  rows = picture.words().list().reversed()
  var found = List<(u8, Spot)>()
  for row, cells in rows {
    for column, cell in cells.bytes {
      if cell != '.' { found.push((cell, Spot { row, column })) }
    }
  }

  spots = found.sorted_by(((letter, _)) => letter).map(((_, spot)) => spot)
  River.of(rows.size, rows[0].size, spots) else panic("the sketch isn't a river")
}

// Reads letters such as "ACB".
pub fn path(letters: Str) -> List<Crocodile> {
  letters.bytes.map(letter => Crocodile.of(letter - 'A') else panic("no such crocodile"))
}

pub fn hop(letter: Str) -> Move { :hop(path(letter)[0]) }
pub fn order(letter: Str) -> Move { :order(path(letter)[0]) }
pub fn shift(letter: Str, direction: Direction) -> Move { :shift(path(letter)[0], direction) }

pub fn game_on(picture: Str, moves: [Move] = [], patience: Size = 2, orders: Size = 1) -> Game {
  var game = Game.start(sketch(picture), patience, orders) else panic("the sketch has no route")
  for move in moves { game.play(move) }
  game
}

// Unlike `game_on`, this keeps the history of the moves.
pub fn played(take start: Game, moves: [Move], computer: Player? = none) -> Duel {
  var duel = Duel.new(start, computer)
  for move in moves { duel.play(move) }
  duel
}

// The river may have no route.
pub fn random_river(rows: Side, columns: Side, crocodiles: Size, edit rng: random.Rng) -> River {
  var water = List<Spot>()
  for row in 0..rows {
    for column in 0..columns { water.push(Spot { row, column }) }
  }

  River.of(rows, columns, rng.sample(water, crocodiles)) else panic("the spots are all different")
}

// Scatters crocodiles on a small river, and then plays up to `moves` random moves there.
pub fn random_game(seed: Int, moves: Int) -> Game {
  var rng = random.new(seed)
  loop {
    river = random_river(3, 4, 6, edit rng)
    var game = Game.start(river, rng.between(0, 3), rng.between(0, 2)) else continue
    for _ in 0..moves { game.play(rng.choice(game.moves()) else break) }
    return game
  }
}
