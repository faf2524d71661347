// These tests run the real main on a simulated machine. With the deer as favorite, creek 1 is:
//   . . . G
//   . D E F
//   A B C .
import server/scenarios { run_command }
import ./lookahead { deer_can_force_win }
import ./notation { spell }

const creek = "--play both --width creek --number 1"

// Types the lines, which are separated by commas here, and returns all that's printed.
fn transcript(arguments: Str, lines: Str) -> Text {
  result = run_command(arguments, input: lines.replace(",", "\n"))
  expect result.exit_code == 0 and result.stderr == ""
  result.stdout
}

// Returns the options that the last line gives for playing again.
fn last_options(printed: Str) -> Str {
  (_, some(rest)) = printed.cut_text("\n\nFor the same river again: ") else panic("no last line")
  rest.strip_suffix("\n") else panic("the last line isn't finished")
}

// Returns what's printed after the opening, without the drawings and the empty lines.
fn outline(arguments: Str, lines: Str) -> Text {
  printed = transcript(arguments, lines)
  (_, some(game)) = printed.cut_text("can win it.\n") else panic("no start")
  var kept = "", is_drawing = false
  for line in game.lines() {
    if line.starts_with("####") {
      is_drawing = not is_drawing
    } else if not is_drawing and not line.is_empty() {
      kept.add("{line}\n")
    }
  }

  kept
}

fn with_machine(scene: fn()) { scenarios.run(main, autostart: false, scene) }

test "two people play, and the deer gets across" with scenarios {
  with_machine(() => {
    printed = transcript(creek, "a,wait,b,g left,order g,c,wait,d,wait,e,f,g,bank")
    expect printed.contains("This is creek 1, with 15 complete routes.")
    expect printed.contains("Splash! Crocodile G shifts left.")
    expect printed.contains("G slinks back to its place.")
    expect printed.contains("Kancil hops onto G. \"Tujuh! That's 7.\"")
    expect printed.contains("THE DEER WINS")
  })
}

test "the crocodiles win when she has no move" with scenarios {
  with_machine(() => {
    printed = transcript(creek, "b,wait,a,wait,d,wait,c,wait,f,g,e")
    expect printed.contains("THE CROCODILES WIN")
    expect printed.contains("The last route was lost here, when the deer chose \"hop G\"")
  })
}

test "a mistake is explained, and doesn't cost the turn" with scenarios {
  with_machine(() => {
    printed = transcript(creek, "g,bank,wait,nonsense,l,b,quit,wait")
    expect printed.contains("The count is called off.\n") and not printed.contains("lie still")
    expect printed.contains("""
      Deer's move: hop A, hop B, hop C
      That's too far for one hop.
      Deer's move: hop A, hop B, hop C
      Not yet! She has to count every crocodile first.
      Deer's move: hop A, hop B, hop C
      That's a move for the other side.
      Deer's move: hop A, hop B, hop C
      I didn't understand that. Type help to see the rules.
      Deer's move: hop A, hop B, hop C
      No crocodile here has that letter.
      Deer's move: hop A, hop B, hop C
      Kancil hops onto B. "Satu! That's 1."
      """)
  })
}

test "hints and routes follow the river as it changes" with scenarios {
  with_machine(() => {
    expect transcript(creek, "hint").contains("Hint: hop A, hop B or hop C\n")
    expect transcript(creek, "b,wait,routes")
      .contains("survive:\n  A D C E F G bank\n  A D C F E G bank\n  A D E C F G bank\n")
    expect transcript(creek, "b,wait,c,wait,f,wait,routes,hint").contains("""
      No complete route survives as the crocodiles lie now.
      Deer's move: hop E, hop G
      No complete route is left, and no order can bring one back.
      """)
  })
}

test "the sly crocodiles punish a hop that looks safe" with scenarios {
  with_machine(() => {
    printed = transcript("--play deer --width creek --number 1", "b")
    expect printed.contains("Splash! Crocodile F shifts down.")
    expect not printed.contains("Crocodiles' move")
  })
}

// River 4 is drawn below. After her hop onto A, "C right" is the crocodiles' only sure win. "I
// right" leaves no route, but she can hop on, and order I back once it's too late for them to
// answer.
//   G H I .
//   E F . .
//   . D . .
//   A B C .
test "the crocodiles aren't fooled by a deer who saves her order for later" with scenarios {
  with_machine(() => {
    expect not transcript("--play deer --number 4", "a,b,c,d,order i,e,f,g,h,i,bank")
      .contains("THE DEER WINS")
    expect transcript("--play deer --number 4", "a").contains("Crocodile C shifts right.")
    expect transcript("--play both --number 4", "a,hint").contains("Hint: shift C right\n")
  })
}

test "asks for a side until it gets one, and the computer takes the other" with scenarios {
  with_machine(() => {
    printed = transcript("--width creek", ",tiger,{each("c", " Crocodiles", "crocs")}")
    expect printed.count("Which side") == 3
    expect printed.contains("Kancil hops onto") and not printed.contains("Deer's move")
    expect not transcript("", each("", "quit")).contains("This is")
  })
}

test "the options in the last line deal the same river" with scenarios {
  with_machine(() => {
    first = transcript("--play deer --width creek", "")
    expect transcript(last_options(first), "") == first
  })
}

test "the last line keeps a gentle computer, however the options were given" with scenarios {
  with_machine(() => {
    expect last_options(
      transcript("--play deer --width creek --number 1 --computer gentle", "quit,")
    ) == "--play deer --width creek --number 1 --computer gentle"
    expect last_options(
      transcript("--computer gentle --number 4 --width creek --play crocodiles", "")
    ) == "--play crocodiles --width creek --number 4 --computer gentle"
    expect last_options(transcript("--computer gentle --number 7", "d,quit,"))
      == "--play deer --width river --number 7 --computer gentle"
  })
}

test "the last line doesn't name a sly computer, or any for two people" with scenarios {
  with_machine(() => {
    alone = "--play {each("deer", "crocodiles")} --width creek --number 1"
    expect last_options(transcript("{alone} --computer sly", "quit,")) == alone

    together = "--play both --width creek --number 178"
    expect last_options(transcript("{together} --computer gentle", "a,d down,quit,")) == together
    expect last_options(transcript("--width creek --number 178 --computer gentle", "b")) == together
  })
}

test "the last line keeps a gentle computer whoever wins" with scenarios {
  with_machine(() => {
    (side, lines, verdict) = each(
      ("deer", "a,b,c,d,e,f,g,bank", "THE DEER WINS"),
      ("deer", "b,a,d,c,f,g,e", "THE CROCODILES WIN"),
      ("crocodiles", "wait,wait,wait,wait,wait,wait", "THE DEER WINS"),
      ("crocodiles", "g left,f down", "THE CROCODILES WIN"),
    )
    options = "--play {side} --width creek --number 1 --computer gentle"

    // Its moves are random, but these lines get their verdict in at least half of the games.
    for _ in 0..40 {
      printed = transcript(options, lines)
      expect last_options(printed) == options
      if printed.contains(verdict) { return }
    }

    panic("no game had that verdict")
  })
}

test "the last line keeps a gentle computer on a random river, for either side" with scenarios {
  with_machine(() => {
    side = each("deer", "crocodiles")
    first = transcript("--width creek --computer gentle", side)
    (_, some(rest)) = first.cut_text("This is creek ") else panic("no river was dealt")
    (number, _) = rest.cut(',')
    options = last_options(first)
    expect options == "--play {side} --width creek --number {number} --computer gentle"

    second = transcript(options, "")
    expect second.contains("This is creek {number},") and last_options(second) == options
  })
}

test "the options to repeat a game read back as its river, side and opponent" (number: u32) {
  (seats, temper, width) = (each(Seats.all), each(Temper.all), each(Width.all))
  line = options_to_repeat(seats, temper, width, number)
  again = cli.parse<Options>("crocodiles", line.words().list())
  expect again.play == seats and again.width == width and again.number == number
  expect seats == :both or again.computer == temper
}

test "the person's side is the favorite, which for two people is the deer" with scenarios {
  with_machine(() => {
    expect transcript("--play {each("deer", "both")} --width creek --number 1", "")
      .contains("creek 1, with 15 complete routes.\nWith the right moves, the deer can win it.")
    expect transcript("--play crocodiles --width creek --number 1", "").contains(
      "creek 1, with 6 complete routes.\nWith the right moves, the crocodiles can win it."
    )
  })
}

test "the computer is sly unless a gentle one is asked for" with scenarios {
  with_machine(() => {
    options = "--play deer --width creek --number 1"
    var sly = Set<Text>(), gentle = Set<Text>()
    for _ in 0..12 {
      sly.add(transcript(options, "b"))
      gentle.add(transcript("{options} --computer gentle", "b"))
    }

    expect sly.size == 1 and gentle.size > 1
  })
}

test "during the duel, the routes aren't counted unless someone asks" with scenarios {
  with_machine(() => {
    (_, some(game)) = transcript(creek, "a,g left,look,order g,d,wait,hint,g,f")
        .cut_text("can win it.")
      else panic("no start")
    (duel, some(_)) = game.cut_text("Complete routes after each move:") else panic("no ending")
    expect not duel.contains("route")
  })
}

test "looking and asking don't cost the turn" with scenarios {
  with_machine(() => {
    printed = transcript(creek, "look,,help,?,hint,routes,a")
    expect printed.count("Counted: 0 of 7   Her orders: 1   Their patience: 2\n") == 3
    expect printed.count(story.rules) == 3
    expect printed.count("Deer's move: hop A, hop B, hop C\n") == 7
    expect printed.contains("Kancil hops onto A.")
  })
}

test "crocodiles who have no shift to make aren't asked, and nothing is said" with scenarios {
  with_machine(() => {
    printed = transcript(creek, "a,g left,b,f down,c")
    expect printed.count("Crocodiles' move") == 2 and not printed.contains("lie still")
    expect printed.contains(
      "Their patience: 0\n\nDeer's move: hop D, hop E, hop F, order F, order G\n"
    )
  })
}

test "leaving calls the game off, and still shows the river and the ending" with scenarios {
  with_machine(() => {
    expect transcript(creek, each("a,g left,order g,b", "a,g left,order g,b,quit,wait"))
      .ends_with("""
        Counted: 2 of 7   Her orders: 0   Their patience: 1

        The count is called off.

        Complete routes after each move:
          start           15 ===============
          hop A           10 ==========
          shift G left    12 ============
          order G         10 ==========
          hop B            5 =====

        5 complete routes survive:
          C D E F G bank
          D C E F G bank
          D C F E G bank
          D E C F G bank
          E D C F G bank

        For the same river again: --play both --width creek --number 1

        """)
  })
}

test "the usual width is a river, and its numbers go from 0 to 4294967295" with scenarios {
  with_machine(() => {
    number = each(0, 4294967295)
    printed = transcript("--play both --number {number}", "")
    expect printed.contains("This is river {number},") and printed.contains("Counted: 0 of 9 ")
  })
}

test "without a number, the river is a random one" with scenarios {
  with_machine(() => {
    var starts = Set<Text>()
    for _ in 0..3 { starts.add(transcript("--play both --width creek", "")) }
    expect starts.size > 1
  })
}

test "no typing makes it crash or hang" (lines: List<Text>) with scenarios {
  with_machine(() => {
    expect transcript(creek, lines.join(",")).contains("Counted: ")
  })
}

test "a wrong option is refused" with scenarios {
  with_machine(() => {
    expect run_command(
      each("--width ocean", "--number -1", "--number 4294967296", "extra")
    ).exit_code == 2
  })
}

test "undo goes back a typed move at a time, and the ending only has what stands" with scenarios {
  with_machine(() => {
    lines =
      "undo,hop A,shift G left,order G,hop B,undo,undo, UNDO ,shift G left,hop B,wait,undo,quit"
    printed = outline(creek, lines)
    expect printed.contains("""
      Deer's move: hop A, hop B, hop C
      There's no move to take back.
      Deer's move: hop A, hop B, hop C
      """)
    expect printed.contains("""
      Crocodiles' move: wait, F down
      Back to before "hop B".
      Counted: 1 of 7   Her orders: 0   Their patience: 1
      Deer's move: hop B, hop D
      Back to before "order G".
      Counted: 1 of 7   Her orders: 1   Their patience: 1
      Deer's move: hop B, hop D, order G
      Back to before "shift G left".
      Counted: 1 of 7   Her orders: 1   Their patience: 2
      Crocodiles' move: wait, C right, E up, F down, G left
      Splash! Crocodile G shifts left.
      """)
    expect printed.contains("""
      Back to before "wait".
      Counted: 2 of 7   Her orders: 1   Their patience: 1
      Crocodiles' move: wait, F up/down
      Counted: 2 of 7   Her orders: 1   Their patience: 1
      The count is called off.
      Second chances: 4
      Complete routes after each move:
        start           15 ===============
        hop A           10 ==========
        shift G left    12 ============
        hop B            7 =======
      7 complete routes survive:
      """)
  })
}

test "a move after undo is told as it is on the turn that was gone back to" with scenarios {
  with_machine(() => {
    printed = transcript("--play deer --width creek --number 1", "b,undo,a")
    expect printed.contains("Back to before \"hop B\".\n\n#### far bank")
    expect printed.contains("Kancil hops onto A. \"Satu! That's 1.\"")
    expect printed.contains("called off.\nSecond chances: 1\n\nComplete routes")
  })
}

test "the rules offer undo and retry, at the start and in help" with scenarios {
  with_machine(() => {
    expect transcript(creek, "help").count("""
      Anyone can type: hint, routes, look, help, quit
        undo       take back the last move that was typed
        retry      go back to your last turn with a sure win

      """)
      == 2
  })
}

test "retry finds the turn where she went wrong, before the last route was lost" with scenarios {
  with_machine(() => {
    lines = "hop C,hop D,order E,hop G,undo,hop G,hop F,retry,retry,hint,quit"
    expect outline("--play deer --width river --number 13", lines).ends_with("""
      Deer's move: hop A, hop B, hop E, hop H, hop I
      Back to before "order E". The deer can win from here.
      Counted: 2 of 9   Her orders: 1   Their patience: 1
      Deer's move: hop G, order E, order H
      No need: the deer can still win from here.
      Deer's move: hop G, order E, order H
      Hint: order H
      Deer's move: hop G, order E, order H
      Counted: 2 of 9   Her orders: 1   Their patience: 1
      The count is called off.
      Second chances: 2
      Complete routes after each move:
        start           40 ==============================
        hop C            6 =====
        shift E up       2 ==
        hop D            2 ==
        shift H right    0  <-- the last route was lost here
      The last route was lost here, when the crocodiles chose "shift H right":
      Until then, she could have gone: G B A F E H I bank
      Even after that, there was a way back, beginning with "order H".
      For the same river again: --play deer --width river --number 13

      """)
  })
}

test "retry is for the side being asked, and is no second chance if it stays" with scenarios {
  with_machine(() => {
    expect outline(
      "--play both --width creek --number 20",
      "hop A,wait,hop D,hop F,retry,wait,retry,",
    )
      .contains("""
        Crocodiles' move: wait, B right, E down, G left
        The crocodiles had no sure win to go back to.
        Crocodiles' move: wait, B right, E down, G left
        The crocodiles lie still.
        Counted: 3 of 7   Her orders: 1   Their patience: 2
        Deer's move: hop C
        No need: the deer can still win from here.
        Deer's move: hop C
        Counted: 3 of 7   Her orders: 1   Their patience: 2
        The count is called off.
        Complete routes after each move:
        """)
  })
}

// The sly crocodiles beat these moves.
const lost_creek = "--play deer --width creek --number 10"
const losing_moves = "hop A,order G,hop B,hop D,hop C"

test "leaving after a loss prints the last line, and no second ending" with scenarios {
  with_machine(() => {
    printed = transcript(lost_creek, "{losing_moves},{each("", "quit,undo")}")
    expect printed.count("THE CROCODILES WIN") == 1 and printed.ends_with("""
      Until then, she could have gone: D C E F G bank

      Game over: undo, retry, quit

      For the same river again: --play deer --width creek --number 10

      """)
  })
}

test "after a loss she can look or ask for help, and is told that the game is over" with scenarios {
  with_machine(() => {
    prompt = "Game over: undo, retry, quit\n"
    printed = transcript(lost_creek, "{losing_moves},look,,help,?,hint,routes,f,wait,nonsense")
    expect printed.count(prompt) == 10
    expect printed.count("Counted: 4 of 7   Her orders: 0   Their patience: 0\n\n{prompt}") == 2
    expect printed.count("{prompt}\n{story.rules}\n\n") == 2
    expect printed.contains("{"{prompt}The game is over.\n".repeat(5)}{prompt}\nFor the same")
  })
}

test "a deer who has lost retries and wins, and then isn't asked again" with scenarios {
  with_machine(() => {
    lost = "hop A,order C,hop B,hop D,hop E,hop F"
    won = "hop C,order G,hop B,hop A,hop D,hop E,hop F,hop G,bank"
    printed = outline("--play deer --width creek --number 4", "{lost},hint,look,retry,{won}")
    expect printed.contains("""
      Until then, she could have gone: C D E F G bank
      Game over: undo, retry, quit
      The game is over.
      Game over: undo, retry, quit
      Counted: 5 of 7   Her orders: 0   Their patience: 0
      Game over: undo, retry, quit
      Back to before "hop A". The deer can win from here.
      Counted: 0 of 7   Her orders: 1   Their patience: 2
      Deer's move: hop A, hop B, hop C
      """)
    expect printed.ends_with("""
      THE DEER WINS. Every crocodile was counted, and there never was a feast.
      Second chances: 1
      Complete routes after each move:
        start            4 ====
        hop C            2 ==
        shift G right    0
        order G          2 ==
        hop B            2 ==
        hop A            2 ==
        hop D            2 ==
        hop E            1 =
        hop F            1 =
        hop G            1 =
        bank             1 =
      For the same river again: --play deer --width creek --number 4

      """)
  })
}

test "crocodiles who lost to the computer go back and beat it" with scenarios {
  with_machine(() => {
    lines = "undo,retry,wait,wait,wait,undo,retry,shift C down,shift B down"
    printed = outline("--play crocodiles --width creek --number 4", lines)
    expect printed.contains("""
      There's no move to take back.
      Crocodiles' move: wait, B down, G down/right
      No need: the crocodiles can still win from here.
      Crocodiles' move: wait, B down, G down/right
      """)
    expect printed.contains("""
      Game over: undo, retry, quit
      Back to before "wait".
      Counted: 3 of 7   Her orders: 1   Their patience: 2
      Crocodiles' move: wait, B down
      Back to before "wait". The crocodiles can win from here.
      Counted: 2 of 7   Her orders: 1   Their patience: 2
      Crocodiles' move: wait, B down, C down/right
      """)
    expect printed.contains("must swim for it.\nSecond chances: 2\n")
    expect printed.count("Game over") == 1
  })
}

test "one of two people always loses, and can undo even the winning move" with scenarios {
  with_machine(() => {
    printed = outline(creek, "a,wait,b,wait,c,wait,d,wait,e,f,g,bank,retry,undo,bank,quit")
    expect printed.contains("""
      Game over: undo, retry, quit
      The crocodiles had no sure win to go back to.
      Game over: undo, retry, quit
      Back to before "bank".
      Counted: 7 of 7   Her orders: 1   Their patience: 2
      Deer's move: bank
      """)
    expect printed.count("THE DEER WINS") == 2 and printed.count("Second chances") == 1
    expect printed.contains("feast.\nSecond chances: 1\n")
    expect printed.ends_with("Game over: undo, retry, quit\nFor the same river again: {creek}\n")
  })
}

test "once the game is over, retry is for the side that lost" with scenarios {
  with_machine(() => {
    lines = "a,wait,b,wait,c,wait,d,e,wait,f,g,bank,retry,hint,quit"
    printed = outline("--play both --width creek --number 4", lines)
    expect printed.count("Game over") == 1 and printed.contains("""
      Game over: undo, retry, quit
      Back to before "wait". The crocodiles can win from here.
      Counted: 1 of 7   Her orders: 1   Their patience: 2
      Crocodiles' move: wait, C up/right, E down, G down/right
      Hint: shift C right
      Crocodiles' move: wait, C up/right, E down, G down/right
      Counted: 1 of 7   Her orders: 1   Their patience: 2
      The count is called off.
      Second chances: 1
      Complete routes after each move:
        start            4 ====
        hop A            2 ==
      2 complete routes survive:
      """)
    expect outline(creek, "b,wait,a,wait,d,wait,c,wait,f,g,e,retry")
      .contains(" The deer can win from here.\n")
  })
}

// The model of a game between two people only remembers the typed moves that stand.
fn replay(start: Game, typed: [Move]) -> Game {
  var game = copy start
  for move in typed {
    game.play(move)
    if game.moves() == [:wait] { game.play(:wait) }
  }

  game
}

fn is_sure(game: Game, side: Player) -> Bool {
  if side == :deer {
    deer_can_force_win(game, :careful)
  } else {
    not deer_can_force_win(game, :bold)
  }
}

// Returns how many typed moves stand after a retry.
fn standing_after_retry(start: Game, typed: [Move]) -> Size {
  now = replay(start, typed)
  side: Player = if now.has_crossed { :crocodiles } else { now.turn }
  if is_sure(now, side) { return typed.size }
  for at, move in reverse typed {
    if move.player() == side and is_sure(replay(start, typed[..at]), side) { return at }
  }

  typed.size
}

// Returns all that's printed from the last status line on.
fn last_ending(printed: Str) -> Text {
  printed.split_text("Counted: ").last() else panic("no status line")
}

test "a game ends as if only its standing moves had been played" (number: u8, seed: u16)
    with scenarios {
  start = deal(:creek, number, :deer)
  var rng = random.new(seed), lines = List<Text>(), typed = List<Move>(), chances = 0
  for _ in 0..rng.below(40) {
    if rng.chance(0.8) and rng.choice(replay(start, typed).moves()) is some(move) {
      lines.push(spell(move))
      typed.push(move)
      continue
    }

    is_retry = rng.chance(0.5)
    standing = if is_retry { standing_after_retry(start, typed) } else { max(typed.size - 1, 0) }
    lines.push(if is_retry { "retry" } else { "undo" })
    if standing < typed.size { chances += 1 }
    typed.truncate(standing)
  }

  with_machine(() => {
    options = "--play both --width creek --number {number}"
    plain = last_ending(transcript(options, typed.map(move => spell(move)).join(",")))
    counted = if chances > 0 { "\nSecond chances: {chances}" } else { "" }
    expected = plain.replace("\n\nComplete routes after", "{counted}\n\nComplete routes after")

    // A last command that took nothing back may have been answered under the ending.
    printed = last_ending(transcript(options, lines.join(",")))
    expect printed.cut_text("Game over").0 == expected.cut_text("Game over").0
  })
}

const warning = "That isn't a sure win. Type retry to go back to one."

// Returns the lines that answer each `hint`.
fn hints_given(arguments: Str, lines: Str) -> List<Text> {
  printed = transcript(arguments, lines)
  printed.lines()
    .filter(line => line.starts_with("Hint: ") or line == warning or line.contains("no order can"))
    .map(line => "{line}")
}

test "the deer's hint names every winning move, and the crocodiles' names one" with scenarios {
  with_machine(() => {
    expect hints_given(creek, "hint,hop C,hint,shift G left,hint,hint,quit") == [
      "Hint: hop A, hop B or hop C",
      "Hint: wait",
      "Hint: hop B, hop D or hop F",
      "Hint: hop B, hop D or hop F",
    ]
  })
}

test "her hints name hops, an order and the bank, and no hop that leaves no route" with scenarios {
  with_machine(() => {
    lines = "hint,hop B,hint,hop D,hint,order C,hint,hop A,hop E,hint,hop C,hop F,hop G,hint,bank"
    expect hints_given("--play deer --width creek --number 25", lines) == [
      "Hint: hop A or hop B",
      "Hint: hop A or hop D",
      "Hint: order C",
      "Hint: hop A",
      "Hint: hop C",
      "Hint: bank",
    ]
  })
}

test "her hint names orders that she doesn't need yet, and is the same after undo" with scenarios {
  with_machine(() => {
    lines = "hint,d,hint,g,c,b,a,hint,order i,f,hint,h,undo,hint,e,hint,quit"
    expect hints_given("--play deer --width river --number 13", lines) == [
      "Hint: hop C or hop D",
      "Hint: hop C or hop G",
      "Hint: hop F, order E or order I",
      "Hint: hop E or hop H",
      "Hint: hop E or hop H",
      "Hint: hop H",
    ]
  })
}

test "with two orders in hand, her hint names each one that wins" with scenarios {
  set_time_limit(120s)
  with_machine(() => {
    expect hints_given("--play both --width flood --number 3", "a,k left,d,g down,hint,quit")
      == ["Hint: hop C, order G or order K"]
  })
}

test "with no winning move, her hint names one move or says that no route is left" with scenarios {
  with_machine(() => {
    expect hints_given("--play both --width creek --number 19", "hint,b,wait,hint,retry,hint,quit")
      == ["Hint: hop A", "Hint: hop A", warning, "Hint: hop A"]
    expect hints_given("--play both --width creek --number 4", "hint,b,wait,hint,quit")
      == ["Hint: hop C", "No complete route is left, and no order can bring one back."]
  })
}

test "asking for a hint changes nothing, and asking again gives the same answer" (
  number: u8,
  seed: u16,
) with scenarios {
  start = deal(:creek, number, :deer)
  var rng = random.new(seed), typed = List<Move>(), answers = List<Text>()
  loop {
    game = replay(start, typed)
    typed.push(rng.choice(game.moves()) else break)
    answers.push("{story.tell_hint(hint_for(game))}\n{story.prompt(game)}\n".repeat(2))
  }

  with_machine(() => {
    options = "--play both --width creek --number {number}"
    var printed = transcript(options, typed.map(move => "hint,hint,{spell(move)}").join(","))

    // Without each pair of answers and their prompts, it's the game in which nobody asked.
    for pair in answers {
      (before, some(rest)) = printed.cut_text(pair) else panic("the answers weren't {pair}")
      printed = before + rest
    }

    expect printed == transcript(options, typed.map(move => spell(move)).join(","))
  })
}

test "the warning follows a hop too, but never the crocodiles' hint or the lack of one"
    with scenarios {
  with_machine(() => {
    lines = "hint,hop B,wait,hint,hop C,hint,wait,hint,retry,hint,hop A,hint,quit"
    expect hints_given("--play both --width creek --number 9", lines) == [
      "Hint: hop A or hop C",
      "Hint: hop A",
      warning,
      "Hint: wait",
      "No complete route is left, and no order can bring one back.",
      "Hint: hop A or hop C",
      "Hint: shift C right",
    ]
  })
}

test "where only a hop that leaves no route would win, her hint says that it's no sure win"
    with scenarios {
  with_machine(() => {
    expect outline("--play both --width creek --number 113", "c,d up,hint,hint,retry,hint,quit")
      .contains("""
        Deer's move: hop B, hop E, order D
        Hint: order D
        {warning}
        Deer's move: hop B, hop E, order D
        Hint: order D
        {warning}
        Deer's move: hop B, hop E, order D
        Back to before "hop C". The deer can win from here.
        Counted: 0 of 7   Her orders: 1   Their patience: 2
        Deer's move: hop A, hop B, hop C
        Hint: hop A
        Deer's move: hop A, hop B, hop C
        """)
  })
}

test "the warning stops once she has made that hop, and has a sure win again" with scenarios {
  with_machine(() => {
    printed = outline("--play deer --width river --number 188", "a,hint,b,hint,quit")
    expect printed.contains("Hint: order I\n{warning}\nDeer's move: hop B, hop C, hop D, order I\n")
    expect printed.contains("Hint: order I\nDeer's move: hop C, hop D, order I\n")
  })
}

test "the warning follows just those hints that name the deer a move with no sure win" (
  number: u8,
  seed: u16,
) with scenarios {
  start = deal(:creek, number, :deer)
  var rng = random.new(seed), typed = List<Move>(), turns = List<Game>()
  loop {
    game = replay(start, typed)
    typed.push(rng.choice(game.moves()) else break)
    turns.push(game)
  }

  with_machine(() => {
    options = "--play both --width creek --number {number}"
    lines = transcript(options, typed.map(move => "hint,{spell(move)}").join(",")).lines()

    // Each turn has two prompts, with the answer to `hint` between them.
    var prompts = List<Size>()
    for at, line in lines {
      if line.cut(':').0 is "Deer's move" | "Crocodiles' move" { prompts.push(at) }
    }

    expect prompts.size == 2 * turns.size
    for turn, game in turns {
      answer = lines[prompts[2 * turn] + 1..prompts[2 * turn + 1]]
      is_risky = game.turn == :deer and answer[0].starts_with("Hint: ") and not is_sure(game, :deer)
      expect answer[1..].join("\n") == if is_risky { warning } else { "" }
    }
  })
}

test "with no sure win, her hint names the order that brings a route back by itself"
    with scenarios {
  with_machine(() => {
    lines = "c,e up,h,f up,hint,order f,routes,hint,undo,quit"
    printed = outline("--play both --width flood --number 164", lines)
    expect printed.contains("order E, order F\nHint: order F\n{warning}\n")
    expect printed.contains("\n4 complete routes survive:\n")
    expect printed.contains("hop K, order E\nHint: hop D\n{warning}\n")
    expect printed.contains("a way back, beginning with \"order F\".\n")
  })
}

test "of two winning orders, her hint names both, and the ending the one that's enough"
    with scenarios {
  with_machine(() => {
    printed = outline("--play both --width flood --number 19", "d,i up,c,k up,hint,quit")
    expect printed.contains("Hint: order I or order K\nDeer's move:")
    expect printed.contains("a way back, beginning with \"order K\".\n")
  })
}

// D, E and J all win. D brings back no route, E two and J four.
test "of two orders that are enough, the ending names the first" with scenarios {
  with_machine(() => {
    expect outline("--play both --width flood --number 33", "a,d right,b,e down,c,j left,quit")
      .contains("a way back, beginning with \"order E\".\n")
  })
}

test "if no order is enough by itself, her hint names the first that leads back" with scenarios {
  with_machine(() => {
    lines = "d,i down,c,e up,f,wait,hint,order e,hint,order i,hint,quit"
    expect hints_given("--play both --width flood --number 5", lines)
      == ["Hint: order E", warning, "Hint: order I", warning, "Hint: hop A", warning]
  })
}

test "a count of over a thousand routes is in plain digits wherever it's given" with scenarios {
  set_time_limit(120s)
  with_machine(() => {
    printed = transcript("--play both --width flood --number 516", "routes,quit")
    expect printed.contains("This is flood 516, with 1559 complete routes.\n")
    expect printed.contains("\n  start         1559 =")
    expect printed.count("\n1559 complete routes survive:\n") == 2
    expect printed.count("\n  and 1554 more\n") == 2
  })
}
