import ./notation { Command, parse_command }
import ./river { Direction }
import ./sketches { bend, game_on, hop, order, random_game, shift }

// Returns what a player gets by typing each thing that the prompt offers.
fn offers(game: Game) -> List<Command?> {
  text = prompt(game)
  (_, some(listed)) = text.cut_text(": ") else return []
  var typed = List<Command?>()
  for offer in listed.split(',') {
    (name, ways) = offer.trim().cut(' ')
    for way in (ways else "").split('/') { typed.push(parse_command("{name} {way}")) }
  }

  typed
}

test "the prompt offers each allowed move once, and no other" (seed: u16) {
  for played in 0..14 {
    game = random_game(seed, played)
    expect offers(game) == game.moves().map(move => some(Command.play(move)))
  }
}

test "the prompt names the side, and only joins the shifts of one crocodile" {
  expect prompt(game_on(bend)) == "Deer's move: hop A, hop B"
  expect prompt(game_on("..D. ..C. AB..", [hop("A")]))
    == "Crocodiles' move: wait, C down/left/right, D left/right"
  expect prompt(game_on(bend, [hop("A"), shift("D", :left)]))
    == "Deer's move: hop B, hop C, order D"
  expect prompt(game_on("A", [hop("A"), :wait])) == "Deer's move: bank"
}

test "the status gives the count, her orders and their patience" {
  expect status(game_on(bend, patience: 4, orders: 2))
    == "Counted: 0 of 5   Her orders: 2   Their patience: 4"
  moves = [hop("A"), shift("D", :left), hop("B"), shift("E", :left), order("E"), hop("C")]
  expect status(game_on(bend, moves, patience: 9, orders: 2))
    == "Counted: 3 of 5   Her orders: 1   Their patience: 7"
}

test "five routes are listed, and the rest are counted" {
  expect list_routes(game_on("CD AB")) == """
    8 complete routes survive:
      A B C D bank
      A B D C bank
      A C B D bank
      A D B C bank
      B A C D bank
      and 3 more
    """
}

test "the routes that are listed and the rest add up to the count" (seed: u16, moves: u8) {
  game = random_game(seed, moves % 4)
  count = game.routes().size
  text = list_routes(game)
  expect text.starts_with(if count == 0 { "No complete" } else { "{count} complete" })
  expect text.count("bank") == min(count, 5)
  expect text.ends_with(
    if count > 5 { "\n  and {count - 5} more" } else if count > 0 { "bank" } else { "lie now." }
  )
}

test "a route is listed without the hops that she has made" {
  expect list_routes(game_on("CD AB", [hop("A"), :wait, hop("C")]))
    == "1 complete route survives:\n  B D bank"
  expect list_routes(game_on("A", [hop("A")])) == "1 complete route survives:\n  bank"
}

test "she counts aloud from one to twelve" {
  var game = game_on("IJKL HGFE ABCD", patience: 0)
  words = "Satu,Dua,Tiga,Empat,Lima,Enam,Tujuh,Lapan,Sembilan,Sepuluh,Sebelas,Dua belas"
  for index, word in words.split(',').list() {
    name = "ABCDEFGHIJKL"[index..index + 1]
    expect narrate(game, hop(name)) == "Kancil hops onto {name}. \"{word}! That's {index + 1}.\""
    game.play(hop(name))
    game.play(:wait)
  }
}

fn plain_hint(moves: [Move]) -> Text { tell_hint(Hint { moves, has_warning: false }) }

test "a shift and a hint name the crocodile and the way" {
  way = each(Direction.all)
  expect narrate(game_on(bend), shift("E", way)) == "Splash! Crocodile E shifts {way.name}."
  expect plain_hint([shift("E", way)]) == "Hint: shift E {way.name}"
}

test "a hint has \"or\" before its last move, and commas between the others" {
  expect plain_hint([:hop_ashore]) == "Hint: bank"
  expect plain_hint([hop("A"), hop("B")]) == "Hint: hop A or hop B"
  expect plain_hint([hop("F"), order("E"), order("I")]) == "Hint: hop F, order E or order I"
  expect plain_hint([hop("A"), hop("B"), hop("C"), order("D")])
    == "Hint: hop A, hop B, hop C or order D"
  expect plain_hint([]) == "No complete route is left, and no order can bring one back."
}

test explain {
  :game_over       => "The game is over."
  :already_counted => "That crocodile has been counted already."
  :no_orders       => "She has no orders left."
  :in_line         => "That crocodile is in line already."
  :no_patience     => "The crocodiles have no patience left."
  :already_shifted => "That crocodile has had its one shift."
  :watched         => "That crocodile is within her reach, and doesn't dare move."
  :no_room         => "There's no open water for it there."
}
