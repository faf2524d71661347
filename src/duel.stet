// A game as it's played at the terminal, where a person can take moves back.
part proofs/duel

import ./game { Game, Move, Player }
import ./hints { hint_for }
import ./history { History }
import ./lookahead { boldness_loses_nothing, deer_can_force_win, no_win_without_hope }
import ./rules {
  is_legal, is_sure_win, is_typed, is_worth_retrying, might_play, moves_left, went_back,
  wins_by_hints,
}

pub type Duel {
  pub readonly history: History,   // It only has the moves that stand.
  pub readonly computer: Player?,  // This is none for two people.
  pub readonly second_chances: Size = 0,
}

pub fn Duel.new(take start: Game, computer: Player?) -> Duel {
  Duel { history: History.new(start), computer }
}

pub fn Duel.now(self) -> read Game { @history.now() }

pub fn Duel.play(edit self, move: Move) { @history.play(move) }

// Returns the side that has lost, if a person played it.
pub fn Duel.beaten_person(self) -> Player? {
  winner = try @now().winner()
  loser: Player = if winner == :deer { :crocodiles } else { :deer }
  if loser == @computer { none } else { loser }
}

// Nobody is asked, or told, when all that the crocodiles can do is wait.
pub fn is_silent_turn(game: Game) -> Bool {
  game.turn == :crocodiles and game.moves().all(move => move is :wait)
}

fn Duel.is_typed_turn(self, game: Game) -> Bool {
  claim if any move: Move { is_legal(game, move) } { result == is_typed(game, @computer) }

  game.turn != @computer and not is_silent_turn(game)
}

// Takes back the latest typed move and everything since, and returns that move.
pub fn Duel.undo(edit self) -> Move? {
  claim if result is some(move) {
    went_back(old self, self, move) and is_typed(@now(), @computer)
  } else {
    self == old self
  }

  // It passes over no typed move, and only does nothing if there's none.
  claim every at, game in (old @history).past() {
    if is_typed(game, @computer) { result is not none and at <= @history.moves.size }
  }

  @go_back(try @history.past().find_last_where(game => @is_typed_turn(game)))
}

pub type Retry = back_before(Move) | no_need | no_sure_win

// Goes back to this side's latest typed turn with a sure win, unless it has one now.
pub fn Duel.retry(edit self, side: Player) -> Retry {
  claim (result == :no_need) == is_sure_win((old self).now(), side, @computer)
  claim if result is :back_before(move) {
    went_back(old self, self, move) and is_worth_retrying(@now(), side, @computer)
  } else {
    self == old self
  }

  // It passes over no such turn, and only says that there was none if that's so.
  claim every at, game in (old @history).past() {
    if is_worth_retrying(game, side, @computer) and result != :no_need {
      result is :back_before(_) and at <= @history.moves.size
    }
  }

  // A side that's told it can win does, by following its hints.
  claim if result != :no_sure_win { wins_by_hints(@now(), side, @computer) } by {
    hints_keep_a_sure_win(@now(), side, @computer)
  }

  if @has_sure_win(@now(), side) { return :no_need }
  found = @history.past().find_last_where(game => {
    game.turn == side and @is_typed_turn(game) and @has_sure_win(game, side)
  })

  :back_before(@go_back(found else return :no_sure_win))
}

// The deer's hints and the computer's deer are careful, but a person who plays her may be bold.
fn Duel.has_sure_win(self, game: Game, side: Player) -> Bool {
  claim result == is_sure_win(game, side, @computer)

  // What can't stop a careful deer can't stop a bold one, which saves the slower search.
  proof boldness_loses_nothing(game)
  if deer_can_force_win(game, :careful) { return side == :deer }
  side == :crocodiles and (@computer == :deer or not deer_can_force_win(game, :bold))
}

// Returns the move that had been made on that turn.
fn Duel.go_back(edit self, index: Size) -> Move {
  proved require index < @history.moves.size

  move = @history.moves[index]
  @history.go_back(index)
  @second_chances += 1
  move
}
