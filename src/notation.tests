import ./sketches { hop, order, shift }

test "a move that's typed as it was spelled is that move" (move: Move) {
  expect parse_command(spell(move)) == :play(move)
}

test "short forms, capitals and extra spaces are understood" {
  expect parse_command(each("c", " C ", "HOP\tc")) == :play(hop("C"))
  expect parse_command(each("d l", "D left", "shift d L")) == :play(shift("D", :left))
  expect parse_command("Order  l") == :play(order("L"))
  expect parse_command(each("bank", "hop bank")) == :play(:hop_ashore)
  expect parse_command(each("", "  ", "look")) == :look
  expect parse_command(each("undo", " UNDO ")) == :undo
  expect parse_command(each("retry", "Retry ")) == :retry
}

test "anything else isn't a command" {
  expect parse_command(each("m", "1", "é", "ab", "hop", "order", "a b", "a up up", "shift a"))
    is none
}

test "a second chance is asked for by its whole word, and nothing more" {
  expect parse_command(each("u", "undo 2", "undo a", "r", "retry deer")) is none
}

test "no line makes the parser panic" (line: Text) { _ = parse_command(line) }
