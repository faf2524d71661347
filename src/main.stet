// Counting the Crocodiles, played a line at a time on standard input and output.
import cli
import io
import random
import ./computer { Temper, choose_move }
import ./deal { deal }
import ./duel { Duel, is_silent_turn }
import ./ending
import ./game { Game, Move, Player }
import ./hints { hint_for }
import ./notation { parse_command }
import ./options { Options, Seats, options_to_repeat, parse_seats }
import ./picture
import ./story

// Random rivers get numbers that are short enough to remember.
const random_numbers = 9999

// Shows the question, and returns the answer, or none when the input has ended.
fn ask(edit input: io.Reader, question: Str) -> Text? {
  Console.print(question)
  (try input.read_line()).utf8_lossy()
}

// Returns none if the player leaves.
fn ask_for_seats(edit input: io.Reader) -> Seats? {
  loop {
    line = try ask(edit input, story.side_question)
    lower = line.lower_ascii()
    word = lower.trim()
    if word == "quit" { return none }
    if parse_seats(word) is some(seats) { return seats }
  }
}

fn show(game: Game) {
  Console.print("\n{picture.draw(game)}\n{story.status(game)}\n")
}

fn show_rules() { Console.print("\n{story.rules}\n") }

fn show_ending(duel: Duel) {
  show(duel.now())
  Console.print(story.tell_result(duel.now().winner(), duel.second_chances))
  Console.print("\n{ending.look_back(duel.history)}")
}

// Says whether anything was taken back.
fn undo(edit duel: Duel) -> Bool {
  taken_back = duel.undo()
  Console.print(story.tell_undo(taken_back))
  taken_back is not none
}

// Says whether anything was taken back.
fn retry(edit duel: Duel, side: Player) -> Bool {
  outcome = duel.retry(side)
  Console.print(story.tell_retry(outcome, side))
  outcome is :back_before(_)
}

type Reply = play(Move) | went_back | left

// Answers commands until this side makes an allowed move, goes back or leaves. Once the game is
// over, it can only do the last two.
fn ask_side(edit input: io.Reader, edit duel: Duel, side: Player) -> Reply {
  loop {
    game = duel.now()
    is_over = game.winner() is not none
    prompt: Text = if is_over { story.game_over_prompt } else { story.prompt(game) }
    match parse_command(ask(edit input, prompt) else return :left) {
      some(:quit) => return :left
      some(:undo) => if undo(edit duel) { return :went_back }
      some(:retry) => if retry(edit duel, side) { return :went_back }
      some(:look) => show(game)
      some(:help) => show_rules()
      _ if is_over => Console.print(story.explain(:game_over))
      some(:hint) => Console.print(story.tell_hint(hint_for(game)))
      some(:routes) => Console.print(story.list_routes(game))
      some(:play(move)) => {
        refusal = game.refusal(move) else return :play(move)
        Console.print(story.explain(refusal))
      }
      none => Console.print(story.not_understood)
    }
  }
}

fn make_move(edit duel: Duel, move: Move) {
  Console.print(story.narrate(duel.now(), move))
  duel.play(move)
}

// Plays until one side has won, or the players leave.
fn play_out(edit input: io.Reader, edit duel: Duel, temper: Temper, edit rng: random.Rng) {
  while duel.now().winner() is none {
    game = duel.now()
    if is_silent_turn(game) {
      duel.play(:wait)
    } else if game.turn == duel.computer {
      make_move(edit duel, choose_move(game, temper, edit rng))
    } else {
      show(game)
      match ask_side(edit input, edit duel, game.turn) {
        :play(move) => make_move(edit duel, move)
        :went_back => continue
        :left => return
      }
    }
  }
}

// Plays to an ending, and on to another each time that a beaten person goes back.
fn play(edit input: io.Reader, take start: Game, seats: Seats, temper: Temper) {
  var duel = Duel.new(start, seats.computer), rng = random.new(Random.bytes(8).load_le64(0))
  loop {
    play_out(edit input, edit duel, temper, edit rng)
    show_ending(duel)
    loser = duel.beaten_person() else return
    Console.print("")
    if ask_side(edit input, edit duel, loser) is not :went_back { return }
  }
}

fn run(options: Options) {
  var input = io.stdin()
  Console.print("{story.opening}\n\n{story.rules}\n")
  seats = options.play else ask_for_seats(edit input) else return

  number = options.number else u32(1 + Random.below(random_numbers))
  game = deal(options.width, number, seats.favorite)
  Console.print(story.introduce(game, options.width, number, seats.favorite))
  play(edit input, game, seats, options.computer)
  again = options_to_repeat(seats, options.computer, options.width, number)
  Console.print("\n{story.last_line(again)}")
}

fn main() -> u8 {
  options = cli.read<Options>("crocodiles") catch e { return cli.report(e) }
  run(options) catch e { return io.report(2, "crocodiles: {e}") }
  0
}
