import ./game { Move }
import ./sketches { game_on, hop, order, shift }

fn played(moves: [Move]) -> History {
  var history = History.new(game_on(".DE .C. AB."))
  for move in moves { history.play(move) }
  history
}

test "shows the hop that lost the last route, though the game went on" {
  expect look_back(played([hop("A"), :wait, hop("C"), :wait, hop("B"), :wait])) == """
    Complete routes after each move:
      start            4 ====
      hop A            2 ==
      hop C            0  <-- the last route was lost here
      hop B            0

    The last route was lost here, when the deer chose "hop C":

    #### far bank ##########

      ~  ~   -==D=<  -==E=<

      ~  ~   -==C=<   ~  ~

     *DEER*  -==B=<   ~  ~

    #### near bank #########

    Until then, she could have gone: B C D E bank
    """
}

test "blames a shift, and names the order that would have undone it" {
  text = look_back(played([hop("A"), shift("D", :left), hop("B")]))
  expect text.contains("when the crocodiles chose \"shift D left\"")
  expect text.ends_with("there was a way back, beginning with \"order D\".")
}

test "a loss that was mended isn't the last" {
  mended = [hop("A"), shift("D", :left), order("D")]
  expect played(mended).fatal_move() is none
  expect look_back(played(mended)).ends_with("survive:\n  B C D E bank\n  B C E D bank")
  expect played(mended + [hop("C")]).fatal_move() == 3
}

test "a long bar is scaled, and a single route still shows" {
  expect chart_line("start", 400, 400) == "  start          400 {"=".repeat(30)}"
  expect chart_line("hop A", 1, 400) == "  hop A            1 ="
}
