// Keeps every position of a game, so that the ending can look back, and a player can go back.
import ./game { Game, Move }
import ./rules { is_legal }

pub type History {
  // Move i was made in position i, and led to position i + 1.
  pub readonly positions: List<Game>,
  pub readonly moves: List<Move>,
}
  claim @positions.size == @moves.size + 1
  claim every i in 0..@moves.size { is_legal(@positions[i], @moves[i]) }
  claim every i in 0..@moves.size { @positions[i + 1] == @positions[i].after(@moves[i]) }

pub fn History.new(take start: Game) -> History { History { positions: [start], moves: [] } }

pub fn History.now(self) -> read Game { @positions[@moves.size] }

// The positions in which a move was made.
pub fn History.past(self) -> [Game] { @positions[..@moves.size] }

pub fn History.play(edit self, move: Move) {
  claim @moves == old @moves + [move]
  claim @positions == old @positions + [(old self).now().after(move)]

  next = @now().after(move)  // allow(slow-guard): it's checked once a turn.
  @positions.push(next)
  @moves.push(move)
}

// Forgets this move and all that followed it.
pub fn History.go_back(edit self, index: Size) {
  proved require index < @moves.size
  claim @moves == (old @moves)[..index]
  claim @positions == (old @positions)[..index + 1]

  @positions.truncate(index + 1)
  @moves.truncate(index)
}

// Returns the index of the move that lost the last route, or none if a route still survives.
// Earlier losses don't count, since the routes came back after those.
pub fn History.fatal_move(self) -> Size? {
  claim if result is some(index) {
    index < @moves.size
      and @positions[index].has_route()
      and every later in index + 1..@positions.size { not @positions[later].has_route() }
  }

  claim if result is none and @positions[0].has_route() { @now().has_route() }

  index = try @positions.find_last_where(position => position.has_route())
  if index < @moves.size { index } else { none }
}

// The ending only sees a History, and moves that were taken back leave no trace in one.
pub proof fn standing_moves_tell_all(a: History, b: History) {
  require a.positions[0] == b.positions[0], a.moves == b.moves
  claim a == b

  same_positions(a, b, a.moves.size)
}

proof fn same_positions(a: History, b: History, played: Size) {
  require a.positions[0] == b.positions[0], a.moves == b.moves, played <= a.moves.size
  claim every i in 0..played + 1 { a.positions[i] == b.positions[i] }
  decreases played

  if played > 0 { same_positions(a, b, played - 1) }
}
