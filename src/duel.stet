// A game as it's played at the terminal, where a person can take moves back.
import ./game { Game, Move, Player }
import ./history { History }

pub type Duel {
  pub readonly history: History,   // It only has the moves that stand.
  pub readonly computer: Player?,  // This is none for two people.
  pub readonly second_chances: Size = 0,
}

pub fn Duel.new(take start: Game, computer: Player?) -> Duel {
  Duel { history: History.new(start), computer }
}

pub fn Duel.now(self) -> read Game { @history.now() }

pub fn Duel.play(edit self, move: Move) { @history.play(move) }

// Nobody is asked, or told, when all that the crocodiles can do is wait.
pub fn is_silent_turn(game: Game) -> Bool { game.moves() == [:wait] }

fn Duel.is_typed_turn(self, game: Game) -> Bool {
  game.turn != @computer and not is_silent_turn(game)
}

// Takes back the latest typed move and everything since, and returns that move.
pub fn Duel.undo(edit self) -> Move? {
  @go_back(try @history.past().find_last_where(game => @is_typed_turn(game)))
}

// Returns the move that had been made on that turn.
fn Duel.go_back(edit self, index: Size) -> Move {
  proved require index < @history.moves.size

  move = @history.moves[index]
  @history.go_back(index)
  @second_chances += 1
  move
}
