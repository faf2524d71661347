// Playing a game: the moves, mistakes and questions, the computer's answers, and the ending.
import server/scenarios
import ../main { creek, outline, transcript, with_machine }
import ../story

test "two people play, and the deer gets across" with scenarios {
  with_machine(() => {
    printed = transcript(creek, "a,wait,b,g left,order g,c,wait,d,wait,e,f,g,bank")
    expect printed.contains("This is creek 1, with 15 complete routes.")
    expect printed.contains("Splash! Crocodile G shifts left.")
    expect printed.contains("G slinks back to its place.")
    expect printed.contains("Kancil hops onto G. \"Tujuh! That's 7.\"")
    expect printed.contains("THE DEER WINS")
  })
}

test "the crocodiles win when she has no move" with scenarios {
  with_machine(() => {
    printed = transcript(creek, "b,wait,a,wait,d,wait,c,wait,f,g,e")
    expect printed.contains("THE CROCODILES WIN")
    expect printed.contains("The last route was lost here, when the deer chose \"hop G\"")
  })
}

test "the game goes on with no route left, and counting them all isn't enough" with scenarios {
  with_machine(() => {
    printed = outline(creek, "b,wait,c,wait,f,wait,routes,g,wait,e,wait,d,a,routes,look,help")
    expect printed.contains("""
      Kancil hops onto A. "Tujuh! That's 7."
      Counted: 7 of 7   Her orders: 1   Their patience: 2
      THE CROCODILES WIN. Kancil has nowhere to hop, and must swim for it.
      Complete routes after each move:
        start           15 ===============
        hop B            3 ===
        hop C            0  <-- the last route was lost here
        hop F            0
        hop G            0
        hop E            0
        hop D            0
        hop A            0
      The last route was lost here, when the deer chose "hop C":
      Until then, she could have gone: A D C E F G bank
      Game over: undo, retry, quit
      The game is over.
      """)
  })
}

test "she crosses a flood, though the crocodiles spend all of their patience" with scenarios {
  set_time_limit(120s)
  with_machine(() => {
    shifts = "hop a,shift j right,hop b,shift k left,hop e,shift c up,hop d,shift l down"
    crossing = "order j,order k,hop c,hop h,hop i,hop f,hop g,hop j,hop l,hop k,bank"
    printed = outline("--play both --width flood --number 3", "{shifts},{crossing},quit")
    expect printed.contains("order K, order L\nThere's no open water for it there.\n")
    expect printed.ends_with("""
      Kancil springs onto the far bank. "Thank you for the bridge!"
      Counted: 12 of 12   Her orders: 1   Their patience: 0
      THE DEER WINS. Every crocodile was counted, and there never was a feast.
      Complete routes after each move:
        start          288 ==============================
        hop A          160 =================
        shift J right   47 =====
        hop B           14 ==
        shift K left     6 =
        hop E            2 =
        shift C up       8 =
        hop D            3 =
        shift L down     0
        order K          2 =
        hop C            2 =
        hop H            2 =
        hop I            2 =
        hop F            2 =
        hop G            1 =
        hop J            1 =
        hop L            1 =
        hop K            1 =
        bank             1 =
      Game over: undo, retry, quit
      For the same river again: --play both --width flood --number 3

      """)
  })
}

test "crocodiles who have no shift to make aren't asked, and nothing is said" with scenarios {
  with_machine(() => {
    printed = transcript(creek, "a,g left,b,f down,c")
    expect printed.count("Crocodiles' move") == 2 and not printed.contains("lie still")
    expect printed.contains(
      "Their patience: 0\n\nDeer's move: hop D, hop E, hop F, order F, order G\n"
    )
  })
}

test "a mistake is explained, and doesn't cost the turn" with scenarios {
  with_machine(() => {
    printed = transcript(creek, "g,bank,wait,nonsense,l,b,quit,wait")
    expect printed.contains("The count is called off.\n") and not printed.contains("lie still")
    expect printed.contains("""
      Deer's move: hop A, hop B, hop C
      That's too far for one hop.
      Deer's move: hop A, hop B, hop C
      Not yet! She has to count every crocodile first.
      Deer's move: hop A, hop B, hop C
      That's a move for the other side.
      Deer's move: hop A, hop B, hop C
      I didn't understand that. Type help to see the rules.
      Deer's move: hop A, hop B, hop C
      No crocodile here has that letter.
      Deer's move: hop A, hop B, hop C
      Kancil hops onto B. "Satu! That's 1."
      """)
  })
}

test "she's told why an order or a second hop on a back is refused" with scenarios {
  with_machine(() => {
    lines = "g,bank,wait,l,nonsense,order a,a,g left,a,order g,order g,quit"
    expect outline(creek, lines).contains("""
      That crocodile is in line already.
      Deer's move: hop A, hop B, hop C
      Kancil hops onto A. "Satu! That's 1."
      Counted: 1 of 7   Her orders: 1   Their patience: 2
      Crocodiles' move: wait, C right, E up, F down, G left
      Splash! Crocodile G shifts left.
      Counted: 1 of 7   Her orders: 1   Their patience: 1
      Deer's move: hop B, hop D, order G
      That crocodile has been counted already.
      Deer's move: hop B, hop D, order G
      "Back in line, by order of the king!" G slinks back to its place.
      Counted: 1 of 7   Her orders: 0   Their patience: 1
      Deer's move: hop B, hop D
      She has no orders left.
      """)
  })
}

test "the crocodiles are told why a shift is refused" with scenarios {
  with_machine(() => {
    lines = "a,b,a up,d up,g up,e left,g left,b,g right,quit"
    expect outline(creek, lines).contains("""
      That's a move for the other side.
      Crocodiles' move: wait, C right, E up, F down, G left
      That crocodile has been counted already.
      Crocodiles' move: wait, C right, E up, F down, G left
      That crocodile is within her reach, and doesn't dare move.
      Crocodiles' move: wait, C right, E up, F down, G left
      There's no open water for it there.
      Crocodiles' move: wait, C right, E up, F down, G left
      There's no open water for it there.
      Crocodiles' move: wait, C right, E up, F down, G left
      Splash! Crocodile G shifts left.
      Counted: 1 of 7   Her orders: 1   Their patience: 1
      Deer's move: hop B, hop D, order G
      Kancil hops onto B. "Dua! That's 2."
      Counted: 2 of 7   Her orders: 1   Their patience: 1
      Crocodiles' move: wait, F up/down
      That crocodile has had its one shift.
      """)
  })
}

test "capitals, spaces, CR LF and an unfinished last line are all understood" with scenarios {
  with_machine(() => {
    printed = outline(creek, "  HOP   A \r,help,,Shift G L,?,look,u,Order g")
    expect printed.count("THE DEER must step") == 2 and printed.count("didn't understand") == 1
    expect printed.contains("""
      The count is called off.
      Complete routes after each move:
        start           15 ===============
        hop A           10 ==========
        shift G left    12 ============
        order G         10 ==========
      """)
  })
}

test "no typing makes it crash or hang" (lines: List<Text>) with scenarios {
  with_machine(() => {
    expect transcript(creek, lines.join(",")).contains("Counted: ")
  })
}

test "looking and asking don't cost the turn" with scenarios {
  with_machine(() => {
    printed = transcript(creek, "look,,help,?,hint,routes,a")
    expect printed.count("Counted: 0 of 7   Her orders: 1   Their patience: 2\n") == 3
    expect printed.count(story.rules) == 3
    expect printed.count("Deer's move: hop A, hop B, hop C\n") == 7
    expect printed.contains("Kancil hops onto A.")
  })
}

test "hints and routes follow the river as it changes" with scenarios {
  with_machine(() => {
    expect transcript(creek, "hint").contains("Hint: hop A, hop B or hop C\n")
    expect transcript(creek, "b,wait,routes")
      .contains("survive:\n  A D C E F G bank\n  A D C F E G bank\n  A D E C F G bank\n")
    expect transcript(creek, "b,wait,c,wait,f,wait,routes,hint").contains("""
      No complete route survives as the crocodiles lie now.
      Deer's move: hop E, hop G
      No complete route is left, and no order can bring one back.
      """)
  })
}

test "during the duel, the routes aren't counted unless someone asks" with scenarios {
  with_machine(() => {
    (_, some(game)) = transcript(creek, "a,g left,look,order g,d,wait,hint,g,f")
        .cut_text("can win it.")
      else panic("no start")
    (duel, some(_)) = game.cut_text("Complete routes after each move:") else panic("no ending")
    expect not duel.contains("route")
  })
}

test "a count of over a thousand routes is in plain digits wherever it's given" with scenarios {
  set_time_limit(120s)
  with_machine(() => {
    printed = transcript("--play both --width flood --number 516", "routes,quit")
    expect printed.contains("This is flood 516, with 1559 complete routes.\n")
    expect printed.contains("\n  start         1559 =")
    expect printed.count("\n1559 complete routes survive:\n") == 2
    expect printed.count("\n  and 1554 more\n") == 2
  })
}

test "the sly crocodiles punish a hop that looks safe" with scenarios {
  with_machine(() => {
    printed = transcript("--play deer --width creek --number 1", "b")
    expect printed.contains("Splash! Crocodile F shifts down.")
    expect not printed.contains("Crocodiles' move")
  })
}

// River 4 is drawn below. After her hop onto A, "C right" is the crocodiles' only sure win. "I
// right" leaves no route, but she can hop on, and order I back once it's too late for them to
// answer.
//   G H I .
//   E F . .
//   . D . .
//   A B C .
test "the crocodiles aren't fooled by a deer who saves her order for later" with scenarios {
  with_machine(() => {
    expect not transcript("--play deer --number 4", "a,b,c,d,order i,e,f,g,h,i,bank")
      .contains("THE DEER WINS")
    expect transcript("--play deer --number 4", "a").contains("Crocodile C shifts right.")
    expect transcript("--play both --number 4", "a,hint").contains("Hint: shift C right\n")
  })
}

test "leaving calls the game off, and still shows the river and the ending" with scenarios {
  with_machine(() => {
    expect transcript(creek, each("a,g left,order g,b", "a,g left,order g,b,quit,wait"))
      .ends_with("""
        Counted: 2 of 7   Her orders: 0   Their patience: 1

        The count is called off.

        Complete routes after each move:
          start           15 ===============
          hop A           10 ==========
          shift G left    12 ============
          order G         10 ==========
          hop B            5 =====

        5 complete routes survive:
          C D E F G bank
          D C E F G bank
          D C F E G bank
          D E C F G bank
          E D C F G bank

        For the same river again: --play both --width creek --number 1

        """)
  })
}
