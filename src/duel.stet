// A game as it's played at the terminal, where a person can take moves back.
import ./game { Game, Move, Player }
import ./history { History }
import ./lookahead { deer_can_force_win }

pub type Duel {
  pub readonly history: History,   // It only has the moves that stand.
  pub readonly computer: Player?,  // This is none for two people.
  pub readonly second_chances: Size = 0,
}

pub fn Duel.new(take start: Game, computer: Player?) -> Duel {
  Duel { history: History.new(start), computer }
}

pub fn Duel.now(self) -> read Game { @history.now() }

pub fn Duel.play(edit self, move: Move) { @history.play(move) }

// Returns the side that has lost, if a person played it.
pub fn Duel.beaten_person(self) -> Player? {
  winner = try @now().winner()
  loser: Player = if winner == :deer { :crocodiles } else { :deer }
  if loser == @computer { none } else { loser }
}

// Nobody is asked, or told, when all that the crocodiles can do is wait.
pub fn is_silent_turn(game: Game) -> Bool { game.moves() == [:wait] }

fn Duel.is_typed_turn(self, game: Game) -> Bool {
  game.turn != @computer and not is_silent_turn(game)
}

// Takes back the latest typed move and everything since, and returns that move.
pub fn Duel.undo(edit self) -> Move? {
  @go_back(try @history.past().find_last_where(game => @is_typed_turn(game)))
}

pub type Retry = back_before(Move) | no_need | no_sure_win

// Goes back to this side's latest typed turn with a sure win, unless it has one now.
pub fn Duel.retry(edit self, side: Player) -> Retry {
  if @has_sure_win(@now(), side) { return :no_need }
  found = @history.past().find_last_where(game => {
    game.turn == side and @is_typed_turn(game) and @has_sure_win(game, side)
  })

  :back_before(@go_back(found else return :no_sure_win))
}

// The deer's hints and the computer's deer are careful, but a person who plays her may be bold.
fn Duel.has_sure_win(self, game: Game, side: Player) -> Bool {
  // What can't stop a careful deer can't stop a bold one, which saves the slower search.
  if deer_can_force_win(game, :careful) { return side == :deer }
  side == :crocodiles and (@computer == :deer or not deer_can_force_win(game, :bold))
}

// Returns the move that had been made on that turn.
fn Duel.go_back(edit self, index: Size) -> Move {
  proved require index < @history.moves.size

  move = @history.moves[index]
  @history.go_back(index)
  @second_chances += 1
  move
}
