// Asking for hints: the moves that they name, the warning, and which order is named when no route
// survives.
import server/scenarios
import ../deal { deal }
import ../hints { hint_for }
import ../main { creek, outline, transcript, with_machine }
import ../notation { spell }
import ../story
import ./model { Turn, is_sure, random_turns }

const warning = "That isn't a sure win. Type retry to go back to one."

// Returns the lines that answer each `hint`.
fn hints_given(arguments: Str, lines: Str) -> List<Text> {
  printed = transcript(arguments, lines)
  printed.lines()
    .filter(line => line.starts_with("Hint: ") or line == warning or line.contains("no order can"))
    .map(line => "{line}")
}

// Returns the lines that play these turns.
fn typing(turns: [Turn], before_each: Str) -> Text {
  turns.map(turn => "{before_each}{spell(turn.move)}").join(",")
}

test "the deer's hint names every winning move, and the crocodiles' names one" with scenarios {
  with_machine(() => {
    expect hints_given(creek, "hint,hop C,hint,shift G left,hint,hint,quit") == [
      "Hint: hop A, hop B or hop C",
      "Hint: wait",
      "Hint: hop B, hop D or hop F",
      "Hint: hop B, hop D or hop F",
    ]
  })
}

test "her hints name hops, an order and the bank, and no hop that leaves no route" with scenarios {
  with_machine(() => {
    lines = "hint,hop B,hint,hop D,hint,order C,hint,hop A,hop E,hint,hop C,hop F,hop G,hint,bank"
    expect hints_given("--play deer --width creek --number 25", lines) == [
      "Hint: hop A or hop B",
      "Hint: hop A or hop D",
      "Hint: order C",
      "Hint: hop A",
      "Hint: hop C",
      "Hint: bank",
    ]
  })
}

test "her hint names orders that she doesn't need yet, and is the same after undo" with scenarios {
  with_machine(() => {
    lines = "hint,d,hint,g,c,b,a,hint,order i,f,hint,h,undo,hint,e,hint,quit"
    expect hints_given("--play deer --width river --number 13", lines) == [
      "Hint: hop C or hop D",
      "Hint: hop C or hop G",
      "Hint: hop F, order E or order I",
      "Hint: hop E or hop H",
      "Hint: hop E or hop H",
      "Hint: hop H",
    ]
  })
}

test "with two orders in hand, her hint names each one that wins" with scenarios {
  set_time_limit(120s)
  with_machine(() => {
    expect hints_given("--play both --width flood --number 3", "a,k left,d,g down,hint,quit")
      == ["Hint: hop C, order G or order K"]
  })
}

test "with no winning move, her hint names one move or says that no route is left" with scenarios {
  with_machine(() => {
    expect hints_given("--play both --width creek --number 19", "hint,b,wait,hint,retry,hint,quit")
      == ["Hint: hop A", "Hint: hop A", warning, "Hint: hop A"]
    expect hints_given("--play both --width creek --number 4", "hint,b,wait,hint,quit")
      == ["Hint: hop C", "No complete route is left, and no order can bring one back."]
  })
}

test "asking for a hint changes nothing, and asking again gives the same answer" (
  number: u8,
  seed: u16,
) with scenarios {
  turns = random_turns(deal(:creek, number, :deer), seed)
  with_machine(() => {
    options = "--play both --width creek --number {number}"
    var printed = transcript(options, typing(turns, before_each: "hint,hint,"))

    // Without each pair of answers and their prompts, it's the game in which nobody asked.
    for turn in turns {
      pair = "{story.tell_hint(hint_for(turn.game))}\n{story.prompt(turn.game)}\n".repeat(2)
      (before, some(rest)) = printed.cut_text(pair) else panic("the answers weren't {pair}")
      printed = before + rest
    }

    expect printed == transcript(options, typing(turns, before_each: ""))
  })
}

test "the warning follows a hop too, but never the crocodiles' hint or the lack of one"
    with scenarios {
  with_machine(() => {
    lines = "hint,hop B,wait,hint,hop C,hint,wait,hint,retry,hint,hop A,hint,quit"
    expect hints_given("--play both --width creek --number 9", lines) == [
      "Hint: hop A or hop C",
      "Hint: hop A",
      warning,
      "Hint: wait",
      "No complete route is left, and no order can bring one back.",
      "Hint: hop A or hop C",
      "Hint: shift C right",
    ]
  })
}

test "where only a hop that leaves no route would win, her hint says that it's no sure win"
    with scenarios {
  with_machine(() => {
    expect outline("--play both --width creek --number 113", "c,d up,hint,hint,retry,hint,quit")
      .contains("""
        Deer's move: hop B, hop E, order D
        Hint: order D
        {warning}
        Deer's move: hop B, hop E, order D
        Hint: order D
        {warning}
        Deer's move: hop B, hop E, order D
        Back to before "hop C". The deer can win from here.
        Counted: 0 of 7   Her orders: 1   Their patience: 2
        Deer's move: hop A, hop B, hop C
        Hint: hop A
        Deer's move: hop A, hop B, hop C
        """)
  })
}

test "the warning stops once she has made that hop, and has a sure win again" with scenarios {
  with_machine(() => {
    printed = outline("--play deer --width river --number 188", "a,hint,b,hint,quit")
    expect printed.contains("Hint: order I\n{warning}\nDeer's move: hop B, hop C, hop D, order I\n")
    expect printed.contains("Hint: order I\nDeer's move: hop C, hop D, order I\n")
  })
}

test "the warning follows just those hints that name the deer a move with no sure win" (
  number: u8,
  seed: u16,
) with scenarios {
  turns = random_turns(deal(:creek, number, :deer), seed)
  with_machine(() => {
    options = "--play both --width creek --number {number}"
    lines = transcript(options, typing(turns, before_each: "hint,")).lines()

    // Each turn has two prompts, with the answer to `hint` between them.
    var prompts = List<Size>()
    for at, line in lines {
      if line.cut(':').0 is "Deer's move" | "Crocodiles' move" { prompts.push(at) }
    }

    expect prompts.size == 2 * turns.size
    for at, turn in turns {
      game = turn.game
      answer = lines[prompts[2 * at] + 1..prompts[2 * at + 1]]
      is_risky = game.turn == :deer and answer[0].starts_with("Hint: ") and not is_sure(game, :deer)
      expect answer[1..].join("\n") == if is_risky { warning } else { "" }
    }
  })
}

test "with no sure win, her hint names the order that brings a route back by itself"
    with scenarios {
  with_machine(() => {
    lines = "c,e up,h,f up,hint,order f,routes,hint,undo,quit"
    printed = outline("--play both --width flood --number 164", lines)
    expect printed.contains("order E, order F\nHint: order F\n{warning}\n")
    expect printed.contains("\n4 complete routes survive:\n")
    expect printed.contains("hop K, order E\nHint: hop D\n{warning}\n")
    expect printed.contains("a way back, beginning with \"order F\".\n")
  })
}

test "of two winning orders, her hint names both, and the ending the one that's enough"
    with scenarios {
  with_machine(() => {
    printed = outline("--play both --width flood --number 19", "d,i up,c,k up,hint,quit")
    expect printed.contains("Hint: order I or order K\nDeer's move:")
    expect printed.contains("a way back, beginning with \"order K\".\n")
  })
}

// D, E and J all win. D brings back no route, E two and J four.
test "of two orders that are enough, the ending names the first" with scenarios {
  with_machine(() => {
    expect outline("--play both --width flood --number 33", "a,d right,b,e down,c,j left,quit")
      .contains("a way back, beginning with \"order E\".\n")
  })
}

test "if no order is enough by itself, her hint names the first that leads back" with scenarios {
  with_machine(() => {
    lines = "d,i down,c,e up,f,wait,hint,order e,hint,order i,hint,quit"
    expect hints_given("--play both --width flood --number 5", lines)
      == ["Hint: order E", warning, "Hint: order I", warning, "Hint: hop A", warning]
  })
}
