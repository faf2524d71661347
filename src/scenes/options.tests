// Choosing a game by its options or at the first question, and choosing it again by the last line.
import server/scenarios { run_command }
import ../main { transcript, with_machine }
import ../story

// Returns the options that the last line gives for playing again.
fn last_options(printed: Str) -> Str {
  (_, some(rest)) = printed.cut_text("\n\nFor the same river again: ") else panic("no last line")
  rest.strip_suffix("\n") else panic("the last line isn't finished")
}

test "a wrong option is refused" with scenarios {
  with_machine(() => {
    expect run_command(
      each("--width ocean", "--number -1", "--number 4294967296", "extra")
    ).exit_code == 2
    expect run_command("--width ocean").stderr.contains("--width")
  })
}

test "asks for a side until it gets one, and the computer takes the other" with scenarios {
  with_machine(() => {
    printed = transcript("--width creek", ",tiger,{each("c", " Crocodiles", "crocs")}")
    expect printed.count("Which side") == 3
    expect printed.contains("Kancil hops onto") and not printed.contains("Deer's move")
    expect not transcript("", each("", "quit")).contains("This is")
  })
}

test "the story and the rules come first, and leaving at the question prints no more"
    with scenarios {
  with_machine(() => {
    question = "Which side will you play: deer, crocodiles, or both (two people)?"
    expect transcript("--width creek", "quit,")
      == "{story.opening}\n\n{story.rules}\n\n{question}\n"
  })
}

test "once a side is chosen, the river is announced and the computer's deer begins" with scenarios {
  with_machine(() => {
    expect transcript("--width creek --number 4", ",tiger,Crocs,quit").contains("""
      Which side will you play: deer, crocodiles, or both (two people)?
      This is creek 4, with 6 complete routes.
      With the right moves, the crocodiles can win it.
      Kancil hops onto A. "Satu! That's 1."
      """)
  })
}

test "the usual width is a river, and its numbers go from 0 to 4294967295" with scenarios {
  with_machine(() => {
    number = each(0, 4294967295)
    printed = transcript("--play both --number {number}", "")
    expect printed.contains("This is river {number},") and printed.contains("Counted: 0 of 9 ")
  })
}

test "without a number, the river is a random one" with scenarios {
  with_machine(() => {
    var starts = Set<Text>()
    for _ in 0..3 { starts.add(transcript("--play both --width creek", "")) }
    expect starts.size > 1
  })
}

test "the person's side is the favorite, which for two people is the deer" with scenarios {
  with_machine(() => {
    expect transcript("--play {each("deer", "both")} --width creek --number 1", "")
      .contains("creek 1, with 15 complete routes.\nWith the right moves, the deer can win it.")
    expect transcript("--play crocodiles --width creek --number 1", "").contains(
      "creek 1, with 6 complete routes.\nWith the right moves, the crocodiles can win it."
    )
  })
}

test "the computer is sly unless a gentle one is asked for" with scenarios {
  with_machine(() => {
    options = "--play deer --width creek --number 1"
    var sly = Set<Text>(), gentle = Set<Text>()
    for _ in 0..12 {
      sly.add(transcript(options, "b"))
      gentle.add(transcript("{options} --computer gentle", "b"))
    }

    expect sly.size == 1 and gentle.size > 1
  })
}

test "the options in the last line deal the same river" with scenarios {
  with_machine(() => {
    first = transcript("--play deer --width creek", "")
    expect transcript(last_options(first), "") == first
  })
}

test "the last line keeps a gentle computer, however the options were given" with scenarios {
  with_machine(() => {
    expect last_options(
      transcript("--play deer --width creek --number 1 --computer gentle", "quit,")
    ) == "--play deer --width creek --number 1 --computer gentle"
    expect last_options(
      transcript("--computer gentle --number 4 --width creek --play crocodiles", "")
    ) == "--play crocodiles --width creek --number 4 --computer gentle"
    expect last_options(transcript("--computer gentle --number 7", "d,quit,"))
      == "--play deer --width river --number 7 --computer gentle"
  })
}

test "the last line doesn't name a sly computer, or any for two people" with scenarios {
  with_machine(() => {
    alone = "--play {each("deer", "crocodiles")} --width creek --number 1"
    expect last_options(transcript("{alone} --computer sly", "quit,")) == alone

    together = "--play both --width creek --number 178"
    expect last_options(transcript("{together} --computer gentle", "a,d down,quit,")) == together
    expect last_options(transcript("--width creek --number 178 --computer gentle", "b")) == together
  })
}

test "the last line keeps a gentle computer whoever wins" with scenarios {
  with_machine(() => {
    (side, lines, verdict) = each(
      ("deer", "a,b,c,d,e,f,g,bank", "THE DEER WINS"),
      ("deer", "b,a,d,c,f,g,e", "THE CROCODILES WIN"),
      ("crocodiles", "wait,wait,wait,wait,wait,wait", "THE DEER WINS"),
      ("crocodiles", "g left,f down", "THE CROCODILES WIN"),
    )
    options = "--play {side} --width creek --number 1 --computer gentle"

    // Its moves are random, but these lines get their verdict in at least half of the games.
    for _ in 0..40 {
      printed = transcript(options, lines)
      expect last_options(printed) == options
      if printed.contains(verdict) { return }
    }

    panic("no game had that verdict")
  })
}

test "the last line keeps a gentle computer on a random river, for either side" with scenarios {
  with_machine(() => {
    side = each("deer", "crocodiles")
    first = transcript("--width creek --computer gentle", side)
    (_, some(rest)) = first.cut_text("This is creek ") else panic("no river was dealt")
    (number, _) = rest.cut(',')
    options = last_options(first)
    expect options == "--play {side} --width creek --number {number} --computer gentle"

    second = transcript(options, "")
    expect second.contains("This is creek {number},") and last_options(second) == options
  })
}
