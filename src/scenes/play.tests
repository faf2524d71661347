// Playing a game: the moves, mistakes and questions, the computer's answers, and the ending.
import server/scenarios
import ../main { creek, transcript, with_machine }
import ../story

test "two people play, and the deer gets across" with scenarios {
  with_machine(() => {
    printed = transcript(creek, "a,wait,b,g left,order g,c,wait,d,wait,e,f,g,bank")
    expect printed.contains("This is creek 1, with 15 complete routes.")
    expect printed.contains("Splash! Crocodile G shifts left.")
    expect printed.contains("G slinks back to its place.")
    expect printed.contains("Kancil hops onto G. \"Tujuh! That's 7.\"")
    expect printed.contains("THE DEER WINS")
  })
}

test "the crocodiles win when she has no move" with scenarios {
  with_machine(() => {
    printed = transcript(creek, "b,wait,a,wait,d,wait,c,wait,f,g,e")
    expect printed.contains("THE CROCODILES WIN")
    expect printed.contains("The last route was lost here, when the deer chose \"hop G\"")
  })
}

test "crocodiles who have no shift to make aren't asked, and nothing is said" with scenarios {
  with_machine(() => {
    printed = transcript(creek, "a,g left,b,f down,c")
    expect printed.count("Crocodiles' move") == 2 and not printed.contains("lie still")
    expect printed.contains(
      "Their patience: 0\n\nDeer's move: hop D, hop E, hop F, order F, order G\n"
    )
  })
}

test "a mistake is explained, and doesn't cost the turn" with scenarios {
  with_machine(() => {
    printed = transcript(creek, "g,bank,wait,nonsense,l,b,quit,wait")
    expect printed.contains("The count is called off.\n") and not printed.contains("lie still")
    expect printed.contains("""
      Deer's move: hop A, hop B, hop C
      That's too far for one hop.
      Deer's move: hop A, hop B, hop C
      Not yet! She has to count every crocodile first.
      Deer's move: hop A, hop B, hop C
      That's a move for the other side.
      Deer's move: hop A, hop B, hop C
      I didn't understand that. Type help to see the rules.
      Deer's move: hop A, hop B, hop C
      No crocodile here has that letter.
      Deer's move: hop A, hop B, hop C
      Kancil hops onto B. "Satu! That's 1."
      """)
  })
}

test "no typing makes it crash or hang" (lines: List<Text>) with scenarios {
  with_machine(() => {
    expect transcript(creek, lines.join(",")).contains("Counted: ")
  })
}

test "looking and asking don't cost the turn" with scenarios {
  with_machine(() => {
    printed = transcript(creek, "look,,help,?,hint,routes,a")
    expect printed.count("Counted: 0 of 7   Her orders: 1   Their patience: 2\n") == 3
    expect printed.count(story.rules) == 3
    expect printed.count("Deer's move: hop A, hop B, hop C\n") == 7
    expect printed.contains("Kancil hops onto A.")
  })
}

test "hints and routes follow the river as it changes" with scenarios {
  with_machine(() => {
    expect transcript(creek, "hint").contains("Hint: hop A, hop B or hop C\n")
    expect transcript(creek, "b,wait,routes")
      .contains("survive:\n  A D C E F G bank\n  A D C F E G bank\n  A D E C F G bank\n")
    expect transcript(creek, "b,wait,c,wait,f,wait,routes,hint").contains("""
      No complete route survives as the crocodiles lie now.
      Deer's move: hop E, hop G
      No complete route is left, and no order can bring one back.
      """)
  })
}

test "during the duel, the routes aren't counted unless someone asks" with scenarios {
  with_machine(() => {
    (_, some(game)) = transcript(creek, "a,g left,look,order g,d,wait,hint,g,f")
        .cut_text("can win it.")
      else panic("no start")
    (duel, some(_)) = game.cut_text("Complete routes after each move:") else panic("no ending")
    expect not duel.contains("route")
  })
}

test "a count of over a thousand routes is in plain digits wherever it's given" with scenarios {
  set_time_limit(120s)
  with_machine(() => {
    printed = transcript("--play both --width flood --number 516", "routes,quit")
    expect printed.contains("This is flood 516, with 1559 complete routes.\n")
    expect printed.contains("\n  start         1559 =")
    expect printed.count("\n1559 complete routes survive:\n") == 2
    expect printed.count("\n  and 1554 more\n") == 2
  })
}

test "the sly crocodiles punish a hop that looks safe" with scenarios {
  with_machine(() => {
    printed = transcript("--play deer --width creek --number 1", "b")
    expect printed.contains("Splash! Crocodile F shifts down.")
    expect not printed.contains("Crocodiles' move")
  })
}

// River 4 is drawn below. After her hop onto A, "C right" is the crocodiles' only sure win. "I
// right" leaves no route, but she can hop on, and order I back once it's too late for them to
// answer.
//   G H I .
//   E F . .
//   . D . .
//   A B C .
test "the crocodiles aren't fooled by a deer who saves her order for later" with scenarios {
  with_machine(() => {
    expect not transcript("--play deer --number 4", "a,b,c,d,order i,e,f,g,h,i,bank")
      .contains("THE DEER WINS")
    expect transcript("--play deer --number 4", "a").contains("Crocodile C shifts right.")
    expect transcript("--play both --number 4", "a,hint").contains("Hint: shift C right\n")
  })
}

test "leaving calls the game off, and still shows the river and the ending" with scenarios {
  with_machine(() => {
    expect transcript(creek, each("a,g left,order g,b", "a,g left,order g,b,quit,wait"))
      .ends_with("""
        Counted: 2 of 7   Her orders: 0   Their patience: 1

        The count is called off.

        Complete routes after each move:
          start           15 ===============
          hop A           10 ==========
          shift G left    12 ============
          order G         10 ==========
          hop B            5 =====

        5 complete routes survive:
          C D E F G bank
          D C E F G bank
          D C F E G bank
          D E C F G bank
          E D C F G bank

        For the same river again: --play both --width creek --number 1

        """)
  })
}
