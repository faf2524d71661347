// Counting the Crocodiles, played a line at a time on standard input and output.
import cli
import io
import ./deal { Width, deal }
import ./ending
import ./game { Game, Move }
import ./hints { hint }
import ./history { History }
import ./notation { parse_command }
import ./picture
import ./story

// A river duel. The mouse deer must step on every crocodile exactly once.
data Options {
  width: Width = :river,  // a creek has 7 crocodiles, a river 9 and a flood 12
  number: u32?,           // deal this numbered river, and not a random one
}

Options is cli.Cli { width as "--width", number as "--number N" }

// Random rivers get numbers that are short enough to remember.
const random_numbers = 9999

// Shows the question, and returns the answer, or none when the input has ended.
fn ask(edit input: io.Reader, question: Str) -> Text? {
  Console.print(question)
  (try input.read_line()).utf8_lossy()
}

fn show(game: Game) {
  Console.print("\n{picture.draw(game)}\n{story.status(game)}\n")
}

// Asks until the player makes an allowed move. Returns none if they leave.
fn ask_for_move(edit input: io.Reader, game: Game) -> Move? {
  show(game)
  loop {
    match parse_command(try ask(edit input, story.prompt(game))) {
      some(:play(move)) => {
        refusal = game.refusal(move) else return move
        Console.print(story.explain(refusal))
      }
      some(:hint) => Console.print(story.advise(hint(game)))
      some(:routes) => Console.print(story.list_routes(game))
      some(:look) => show(game)
      some(:help) => Console.print("\n{story.rules}\n")
      some(:quit) => return none
      none => Console.print("I didn't understand that. Type help to see the rules.")
    }
  }
}

fn play(edit input: io.Reader, take start: Game) {
  var history = History.new(start)
  while history.now().winner() is none {
    game = history.now()

    // Nobody is asked, or told, when all that the crocodiles can do is wait.
    if game.moves() == [:wait] {
      history.play(:wait)
      continue
    }

    move = ask_for_move(edit input, game) else break
    Console.print(story.narrate(game, move))
    history.play(move)
  }

  show(history.now())
  Console.print("{story.verdict(history.now().winner())}\n\n{ending.look_back(history)}")
}

fn main() -> u8 {
  options = cli.read<Options>("crocodiles") catch e { return cli.report(e) }
  var input = io.stdin()
  Console.print("{story.opening}\n\n{story.rules}\n")

  number = options.number else u32(1 + Random.below(random_numbers))
  game = deal(options.width, number, :deer)
  Console.print("This is {options.width.name} {number}, with {game.routes().size} complete routes.")
  play(edit input, game) catch e { return io.report(2, "crocodiles: {e}") }
  0
}
