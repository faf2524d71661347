// Going back by `undo` and `retry`, during a game and at the "Game over" prompt.
import random
import server/scenarios
import ../deal { deal }
import ../game { Move }
import ../main { creek, outline, transcript, with_machine }
import ../notation { spell }
import ../story
import ./model { replay, standing_after_retry }

// The sly crocodiles beat these moves.
const lost_creek = "--play deer --width creek --number 10"
const losing_moves = "hop A,order G,hop B,hop D,hop C"

// Returns all that's printed from the last status line on.
fn last_ending(printed: Str) -> Text {
  printed.split_text("Counted: ").last() else panic("no status line")
}

test "the rules offer undo and retry, at the start and in help" with scenarios {
  with_machine(() => {
    expect transcript(creek, "help").count("""
      Anyone can type: hint, routes, look, help, quit
        undo       take back the last move that was typed
        retry      go back to your last turn with a sure win

      """)
      == 2
  })
}

test "undo goes back a typed move at a time, and the ending only has what stands" with scenarios {
  with_machine(() => {
    lines =
      "undo,hop A,shift G left,order G,hop B,undo,undo, UNDO ,shift G left,hop B,wait,undo,quit"
    printed = outline(creek, lines)
    expect printed.contains("""
      Deer's move: hop A, hop B, hop C
      There's no move to take back.
      Deer's move: hop A, hop B, hop C
      """)
    expect printed.contains("""
      Crocodiles' move: wait, F down
      Back to before "hop B".
      Counted: 1 of 7   Her orders: 0   Their patience: 1
      Deer's move: hop B, hop D
      Back to before "order G".
      Counted: 1 of 7   Her orders: 1   Their patience: 1
      Deer's move: hop B, hop D, order G
      Back to before "shift G left".
      Counted: 1 of 7   Her orders: 1   Their patience: 2
      Crocodiles' move: wait, C right, E up, F down, G left
      Splash! Crocodile G shifts left.
      """)
    expect printed.contains("""
      Back to before "wait".
      Counted: 2 of 7   Her orders: 1   Their patience: 1
      Crocodiles' move: wait, F up/down
      Counted: 2 of 7   Her orders: 1   Their patience: 1
      The count is called off.
      Second chances: 4
      Complete routes after each move:
        start           15 ===============
        hop A           10 ==========
        shift G left    12 ============
        hop B            7 =======
      7 complete routes survive:
      """)
  })
}

test "a move after undo is told as it is on the turn that was gone back to" with scenarios {
  with_machine(() => {
    printed = transcript("--play deer --width creek --number 1", "b,undo,a")
    expect printed.contains("Back to before \"hop B\".\n\n#### far bank")
    expect printed.contains("Kancil hops onto A. \"Satu! That's 1.\"")
    expect printed.contains("called off.\nSecond chances: 1\n\nComplete routes")
  })
}

test "retry finds the turn where she went wrong, before the last route was lost" with scenarios {
  with_machine(() => {
    lines = "hop C,hop D,order E,hop G,undo,hop G,hop F,retry,retry,hint,quit"
    expect outline("--play deer --width river --number 13", lines).ends_with("""
      Deer's move: hop A, hop B, hop E, hop H, hop I
      Back to before "order E". The deer can win from here.
      Counted: 2 of 9   Her orders: 1   Their patience: 1
      Deer's move: hop G, order E, order H
      No need: the deer can still win from here.
      Deer's move: hop G, order E, order H
      Hint: order H
      Deer's move: hop G, order E, order H
      Counted: 2 of 9   Her orders: 1   Their patience: 1
      The count is called off.
      Second chances: 2
      Complete routes after each move:
        start           40 ==============================
        hop C            6 =====
        shift E up       2 ==
        hop D            2 ==
        shift H right    0  <-- the last route was lost here
      The last route was lost here, when the crocodiles chose "shift H right":
      Until then, she could have gone: G B A F E H I bank
      Even after that, there was a way back, beginning with "order H".
      For the same river again: --play deer --width river --number 13

      """)
  })
}

test "retry is for the side being asked, and is no second chance if it stays" with scenarios {
  with_machine(() => {
    expect outline(
      "--play both --width creek --number 20",
      "hop A,wait,hop D,hop F,retry,wait,retry,",
    )
      .contains("""
        Crocodiles' move: wait, B right, E down, G left
        The crocodiles had no sure win to go back to.
        Crocodiles' move: wait, B right, E down, G left
        The crocodiles lie still.
        Counted: 3 of 7   Her orders: 1   Their patience: 2
        Deer's move: hop C
        No need: the deer can still win from here.
        Deer's move: hop C
        Counted: 3 of 7   Her orders: 1   Their patience: 2
        The count is called off.
        Complete routes after each move:
        """)
  })
}

test "leaving after a loss prints the last line, and no second ending" with scenarios {
  with_machine(() => {
    printed = transcript(lost_creek, "{losing_moves},{each("", "quit,undo")}")
    expect printed.count("THE CROCODILES WIN") == 1 and printed.ends_with("""
      Until then, she could have gone: D C E F G bank

      Game over: undo, retry, quit

      For the same river again: --play deer --width creek --number 10

      """)
  })
}

test "after a loss she can look or ask for help, and is told that the game is over" with scenarios {
  with_machine(() => {
    prompt = "Game over: undo, retry, quit\n"
    printed = transcript(lost_creek, "{losing_moves},look,,help,?,hint,routes,f,wait,nonsense")
    expect printed.count(prompt) == 10
    expect printed.count("Counted: 4 of 7   Her orders: 0   Their patience: 0\n\n{prompt}") == 2
    expect printed.count("{prompt}\n{story.rules}\n\n") == 2
    expect printed.contains("{"{prompt}The game is over.\n".repeat(5)}{prompt}\nFor the same")
  })
}

test "a deer who has lost retries and wins, and then isn't asked again" with scenarios {
  with_machine(() => {
    lost = "hop A,order C,hop B,hop D,hop E,hop F"
    won = "hop C,order G,hop B,hop A,hop D,hop E,hop F,hop G,bank"
    printed = outline("--play deer --width creek --number 4", "{lost},hint,look,retry,{won}")
    expect printed.contains("""
      Until then, she could have gone: C D E F G bank
      Game over: undo, retry, quit
      The game is over.
      Game over: undo, retry, quit
      Counted: 5 of 7   Her orders: 0   Their patience: 0
      Game over: undo, retry, quit
      Back to before "hop A". The deer can win from here.
      Counted: 0 of 7   Her orders: 1   Their patience: 2
      Deer's move: hop A, hop B, hop C
      """)
    expect printed.ends_with("""
      THE DEER WINS. Every crocodile was counted, and there never was a feast.
      Second chances: 1
      Complete routes after each move:
        start            4 ====
        hop C            2 ==
        shift G right    0
        order G          2 ==
        hop B            2 ==
        hop A            2 ==
        hop D            2 ==
        hop E            1 =
        hop F            1 =
        hop G            1 =
        bank             1 =
      For the same river again: --play deer --width creek --number 4

      """)
  })
}

test "crocodiles who lost to the computer go back and beat it" with scenarios {
  with_machine(() => {
    lines = "undo,retry,wait,wait,wait,undo,retry,shift C down,shift B down"
    printed = outline("--play crocodiles --width creek --number 4", lines)
    expect printed.contains("""
      There's no move to take back.
      Crocodiles' move: wait, B down, G down/right
      No need: the crocodiles can still win from here.
      Crocodiles' move: wait, B down, G down/right
      """)
    expect printed.contains("""
      Game over: undo, retry, quit
      Back to before "wait".
      Counted: 3 of 7   Her orders: 1   Their patience: 2
      Crocodiles' move: wait, B down
      Back to before "wait". The crocodiles can win from here.
      Counted: 2 of 7   Her orders: 1   Their patience: 2
      Crocodiles' move: wait, B down, C down/right
      """)
    expect printed.contains("must swim for it.\nSecond chances: 2\n")
    expect printed.count("Game over") == 1
  })
}

test "one of two people always loses, and can undo even the winning move" with scenarios {
  with_machine(() => {
    printed = outline(creek, "a,wait,b,wait,c,wait,d,wait,e,f,g,bank,retry,undo,bank,quit")
    expect printed.contains("""
      Game over: undo, retry, quit
      The crocodiles had no sure win to go back to.
      Game over: undo, retry, quit
      Back to before "bank".
      Counted: 7 of 7   Her orders: 1   Their patience: 2
      Deer's move: bank
      """)
    expect printed.count("THE DEER WINS") == 2 and printed.count("Second chances") == 1
    expect printed.contains("feast.\nSecond chances: 1\n")
    expect printed.ends_with("Game over: undo, retry, quit\nFor the same river again: {creek}\n")
  })
}

test "once the game is over, retry is for the side that lost" with scenarios {
  with_machine(() => {
    lines = "a,wait,b,wait,c,wait,d,e,wait,f,g,bank,retry,hint,quit"
    printed = outline("--play both --width creek --number 4", lines)
    expect printed.count("Game over") == 1 and printed.contains("""
      Game over: undo, retry, quit
      Back to before "wait". The crocodiles can win from here.
      Counted: 1 of 7   Her orders: 1   Their patience: 2
      Crocodiles' move: wait, C up/right, E down, G down/right
      Hint: shift C right
      Crocodiles' move: wait, C up/right, E down, G down/right
      Counted: 1 of 7   Her orders: 1   Their patience: 2
      The count is called off.
      Second chances: 1
      Complete routes after each move:
        start            4 ====
        hop A            2 ==
      2 complete routes survive:
      """)
    expect outline(creek, "b,wait,a,wait,d,wait,c,wait,f,g,e,retry")
      .contains(" The deer can win from here.\n")
  })
}

test "a game ends as if only its standing moves had been played" (number: u8, seed: u16)
    with scenarios {
  start = deal(:creek, number, :deer)
  var rng = random.new(seed), lines = List<Text>(), typed = List<Move>(), chances = 0
  for _ in 0..rng.below(40) {
    if rng.chance(0.8) and rng.choice(replay(start, typed).moves()) is some(move) {
      lines.push(spell(move))
      typed.push(move)
      continue
    }

    is_retry = rng.chance(0.5)
    standing = if is_retry { standing_after_retry(start, typed) } else { max(typed.size - 1, 0) }
    lines.push(if is_retry { "retry" } else { "undo" })
    if standing < typed.size { chances += 1 }
    typed.truncate(standing)
  }

  with_machine(() => {
    options = "--play both --width creek --number {number}"
    plain = last_ending(transcript(options, typed.map(move => spell(move)).join(",")))
    counted = if chances > 0 { "\nSecond chances: {chances}" } else { "" }
    expected = plain.replace("\n\nComplete routes after", "{counted}\n\nComplete routes after")

    // A last command that took nothing back may have been answered under the ending.
    printed = last_ending(transcript(options, lines.join(",")))
    expect printed.cut_text("Game over").0 == expected.cut_text("Game over").0
  })
}
