import random
import ./computer { choose_move }
import ./game { Move }
import ./hints { hint_for }
import ./lookahead { deer_can_force_win }
import ./sketches { bend, game_on, hop, order, played, random_game, shift }

test "shows the hop that lost the last route, though the game went on" {
  duel = played(game_on(bend), [hop("A"), :wait, hop("C"), :wait, hop("B"), :wait])
  expect look_back(duel.history) == """
    Complete routes after each move:
      start            4 ====
      hop A            2 ==
      hop C            0  <-- the last route was lost here
      hop B            0

    The last route was lost here, when the deer chose "hop C":

    #### far bank ##########

      ~  ~   -==D=<  -==E=<

      ~  ~   -==C=<   ~  ~

     *DEER*  -==B=<   ~  ~

    #### near bank #########

    Until then, she could have gone: B C D E bank
    """
}

test "blames a shift, and names the order that would have undone it" {
  text = look_back(played(game_on(bend), [hop("A"), shift("D", :left), hop("B")]).history)
  expect text.contains("when the crocodiles chose \"shift D left\"")
  expect text.ends_with("there was a way back, beginning with \"order D\".")
}

test "blames a hop, and names the order that would have mended it on her next turn" {
  moves = [hop("A"), shift("D", :down), hop("C"), :wait, hop("F")]
  text = look_back(played(game_on(".EFG ..CD .AB."), moves).history)
  expect text.contains("when the deer chose \"hop C\"")
  expect text.ends_with("there was a way back, beginning with \"order D\".")
}

test "a loss that was mended isn't the last" {
  mended = [hop("A"), shift("D", :left), order("D")]
  history = played(game_on(bend), mended).history
  expect history.fatal_move() is none
  expect look_back(history).ends_with("survive:\n  B C D E bank\n  B C E D bank")
  expect played(game_on(bend), mended + [hop("C")]).history.fatal_move() == 3
}

test "a long bar is scaled, and a single route still shows" {
  expect chart_line("start", 400, 400) == "  start          400 {"=".repeat(30)}"
  expect chart_line("hop A", 1, 400) == "  hop A            1 ="
}

test "a bar is only scaled when the longest wouldn't fit" {
  expect chart_line("hop A", 15, 30) == "  hop A           15 {"=".repeat(15)}"
  expect chart_line("hop A", 30, 60) == "  hop A           30 {"=".repeat(15)}"
}

test "the largest count sets the scale, even if a shift made it" {
  history = played(game_on("..GH .EF. ABCD"), [hop("A"), shift("D", :up)]).history
  expect chart(history, none).lines().map(line => line.count("=")) == [11, 4, 30]
}

test "a crossing ends with the chart, since no route was lost and none is left to list" {
  moves = ["A", "B", "C", "D", "E"].flat_map(letter => [hop(letter), :wait]) + [:hop_ashore]
  text = look_back(played(game_on(bend), moves).history)
  expect text.ends_with("\n  hop E            1 =\n  bank             1 =")
}

test "the chart has each move's count, and marks the last fall to none" (seed: u16, length: u8) {
  var history = History.new(random_game(seed, 0)), rng = random.new(seed)
  var rows: List<(Text, Size)> = [("start", history.now().routes().size)], fall: Size? = none
  var before_fall = copy history.now()
  for _ in 0..length % 16 {
    move = rng.choice(history.now().moves()) else break
    had_route = history.now().has_route()
    if had_route { before_fall = history.now() }
    history.play(move)
    count = history.now().routes().size
    if count > 0 { fall = none } else if had_route { fall = rows.size }
    if move is not :wait { rows.push((spell(move), count)) }
  }

  text = look_back(history)
  lines = text.cut_text("\n\n").0.lines()[1..]
  expect lines.size == rows.size
  for index, (label, count) in rows {
    expect "{lines[index].words().list().join(" ")} ".starts_with("{label} {count} ")
    expect lines[index].contains("lost here") == (fall == index)
  }

  expect text.contains("The last route was lost here") == (fall is not none)
  if fall is some(index) {
    label = rows[index].0
    who = if label.starts_with("shift") { "crocodiles" } else { "deer" }
    expect text.contains("when the {who} chose \"{label}\":\n\n{picture.draw(before_fall)}\n")
    expect before_fall.routes().any(route => {
      text.contains("could have gone: {story.rest_of(route, before_fall)}")
    })
  }
}

// Plays every game from here. `offered` is her first best move since she last had a route.
fn check_ways_back(history: History, offered: Move?) {
  game = history.now()
  best = if game.turn == :deer { best_move(game) } else { none }
  way_back = if game.has_route() { none } else { offered else best }

  text = look_back(history)
  if way_back is some(move) {
    expect text.ends_with("a way back, beginning with \"{spell(move)}\".")
  } else {
    expect not text.contains("way back")
  }

  for move in game.moves() {
    var next = copy history
    next.play(move)
    check_ways_back(next, way_back)
  }
}

test "wherever a game stops, the ending names her first best move since the last route" {
  check_ways_back(History.new(game_on(each(bend, "DEF .BC A.."))), none)
}

// The order to name when no route survives, chosen by README.md's three steps.
fn order_to_name(game: Game) -> Move? {
  orders = game.moves().filter(move => move is :order(_))
  var good = orders.filter(move => deer_can_force_win(game.after(move), :careful))
  if good.is_empty() { good = orders.filter(move => has_hope(game.after(move))) }
  enough = good.filter(move => game.after(move).has_route())
  if enough.is_empty() { good.first() } else { enough.first() }
}

// Plays every game from here, as far as the first turn that offers a way back.
fn check_orders_named(history: History, edit rng: random.Rng) {
  game = history.now()
  if not game.has_route() and order_to_name(game) is some(move) {
    expect look_back(history).ends_with("a way back, beginning with \"{spell(move)}\".")
    expect choose_move(game, :sly, edit rng) == move
    expect deer_can_force_win(game, :careful) or hint_for(game).moves == [move]
    return
  }

  for move in game.moves() {
    var next = copy history
    next.play(move)
    check_orders_named(next, edit rng)
  }
}

test "with two orders, the ending, her hint and the sly deer all choose the right one" (seed: u16) {
  var rng = random.new(seed)
  start = Game.start(random_game(seed, 0).river, patience: 4, orders: 2) else panic("no route")
  check_orders_named(History.new(start), edit rng)
}

// These rivers are so crowded that they begin with over a thousand routes.
test "every count of routes is in plain digits, however large" (seed: u16) {
  var history = History.new(game_on(each("IJKL EFGH ABCD", "JKL GHI DEF ABC")))
  var rng = random.new(seed)
  for _ in 0..seed % 4 { history.play(rng.choice(history.now().moves()) else break) }

  text = look_back(history)
  expect history.positions[0].routes().size >= 1000
  for at in 1..text.size - 1 {
    expect not (text[at - 1].is_digit() and text[at] == ',' and text[at + 1].is_digit())
  }

  count = history.now().routes().size
  if count > 0 { expect text.contains("\n\n{count} complete route") }
}
