// Counting the Crocodiles, played a line at a time on standard input and output.
import cli
import io
import random
import ./computer { Temper, choose_move }
import ./deal { Width, deal }
import ./duel { Duel, is_silent_turn }
import ./ending
import ./game { Game, Move, Player }
import ./hints { hint_for }
import ./notation { parse_command }
import ./picture
import ./story

// What the people at the terminal play. The river is dealt so that the favorite can win.
table Seats  | favorite: Player | computer: Player? {
  deer       | :deer            | :crocodiles
  crocodiles | :crocodiles      | :deer
  both       | :deer            | none
}

// A river duel. The mouse deer must step on every crocodile exactly once.
data Options {
  play: Seats?,             // your side, or both for two people
  computer: Temper = :sly,  // a gentle computer doesn't look ahead
  width: Width = :river,    // a creek has 7 crocodiles, a river 9 and a flood 12
  number: u32?,             // deal this numbered river, and not a random one
}

Options is cli.Cli {
  play as "--play", computer as "--computer", width as "--width", number as "--number N"
}

// Random rivers get numbers that are short enough to remember.
const random_numbers = 9999

// Shows the question, and returns the answer, or none when the input has ended.
fn ask(edit input: io.Reader, question: Str) -> Text? {
  Console.print(question)
  (try input.read_line()).utf8_lossy()
}

// The first letter is enough. Returns none if the player leaves.
fn ask_for_seats(edit input: io.Reader) -> Seats? {
  loop {
    line = try ask(edit input, story.side_question)
    lower = line.lower_ascii()
    word = lower.trim()
    if word == "quit" { return none }
    if word.is_empty() { continue }
    if word == "crocs" { return :crocodiles }
    if Seats.all.first_where(seats => seats.name.starts_with(word)) is some(seats) { return seats }
  }
}

fn show(game: Game) {
  Console.print("\n{picture.draw(game)}\n{story.status(game)}\n")
}

fn show_rules() { Console.print("\n{story.rules}\n") }

fn show_ending(duel: Duel) {
  show(duel.now())
  Console.print(story.tell_result(duel.now().winner(), duel.second_chances))
  Console.print("\n{ending.look_back(duel.history)}")
}

// Says whether anything was taken back.
fn undo(edit duel: Duel) -> Bool {
  taken_back = duel.undo()
  Console.print(story.tell_undo(taken_back))
  taken_back is not none
}

// Says whether anything was taken back.
fn retry(edit duel: Duel, side: Player) -> Bool {
  outcome = duel.retry(side)
  Console.print(story.tell_retry(outcome, side))
  outcome is :back_before(_)
}

type Reply = play(Move) | went_back | left

// Answers commands until this side makes an allowed move, goes back or leaves. Once the game is
// over, it can only do the last two.
fn ask_side(edit input: io.Reader, edit duel: Duel, side: Player) -> Reply {
  loop {
    game = duel.now()
    is_over = game.winner() is not none
    prompt: Text = if is_over { story.game_over_prompt } else { story.prompt(game) }
    match parse_command(ask(edit input, prompt) else return :left) {
      some(:quit) => return :left
      some(:undo) => if undo(edit duel) { return :went_back }
      some(:retry) => if retry(edit duel, side) { return :went_back }
      some(:look) => show(game)
      some(:help) => show_rules()
      _ if is_over => Console.print(story.explain(:game_over))
      some(:hint) => Console.print(story.tell_hint(hint_for(game)))
      some(:routes) => Console.print(story.list_routes(game))
      some(:play(move)) => {
        refusal = game.refusal(move) else return :play(move)
        Console.print(story.explain(refusal))
      }
      none => Console.print(story.not_understood)
    }
  }
}

fn make_move(edit duel: Duel, move: Move) {
  Console.print(story.narrate(duel.now(), move))
  duel.play(move)
}

// Plays until one side has won, or the players leave.
fn play_out(edit input: io.Reader, edit duel: Duel, temper: Temper, edit rng: random.Rng) {
  while duel.now().winner() is none {
    game = duel.now()
    if is_silent_turn(game) {
      duel.play(:wait)
    } else if game.turn == duel.computer {
      make_move(edit duel, choose_move(game, temper, edit rng))
    } else {
      show(game)
      match ask_side(edit input, edit duel, game.turn) {
        :play(move) => make_move(edit duel, move)
        :went_back => continue
        :left => return
      }
    }
  }
}

// Plays to an ending, and on to another each time that a beaten person goes back.
fn play(edit input: io.Reader, take start: Game, seats: Seats, temper: Temper) {
  var duel = Duel.new(start, seats.computer), rng = random.new(Random.bytes(8).load_le64(0))
  loop {
    play_out(edit input, edit duel, temper, edit rng)
    show_ending(duel)
    loser = duel.beaten_person() else return
    Console.print("")
    if ask_side(edit input, edit duel, loser) is not :went_back { return }
  }
}

// The options that give the same river, side and opponent. A computer is sly without being told.
fn options_to_repeat(seats: Seats, temper: Temper, width: Width, number: u32) -> Text {
  options = "--play {seats.name} --width {width.name} --number {number}"
  has_gentle_computer = seats.computer is not none and temper == :gentle
  if has_gentle_computer { "{options} --computer gentle" } else { options }
}

fn run(options: Options) {
  var input = io.stdin()
  Console.print("{story.opening}\n\n{story.rules}\n")
  seats = options.play else ask_for_seats(edit input) else return

  number = options.number else u32(1 + Random.below(random_numbers))
  game = deal(options.width, number, seats.favorite)
  Console.print(story.introduce(game, options.width, number, seats.favorite))
  play(edit input, game, seats, options.computer)
  again = options_to_repeat(seats, options.computer, options.width, number)
  Console.print("\n{story.last_line(again)}")
}

fn main() -> u8 {
  options = cli.read<Options>("crocodiles") catch e { return cli.report(e) }
  run(options) catch e { return io.report(2, "crocodiles: {e}") }
  0
}
