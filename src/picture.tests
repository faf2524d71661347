import ./sketches { bend, game_on, hop, random_game, shift }

test "shows counted backs, the deer, and the place of a crocodile that's out of line" {
  game = game_on(bend, [hop("A"), shift("D", :left), hop("B")])
  expect draw(game) == """
    #### far bank ##########

     -==D=<   ..d..  -==E=<

      ~  ~   -==C=<   ~  ~

     ( 1 )   *DEER*   ~  ~

    #### near bank #########
    """
}

test "the deer starts on the near bank, and ends on the far one" {
  expect draw(game_on("A..")) == """
    #### far bank ##########

     -==A=<   ~  ~    ~  ~

    #### near bank *DEER* ##
    """
  expect draw(game_on("A..", [hop("A"), :wait, :hop_ashore])) == """
    #### far bank *DEER* ###

     ( 1 )    ~  ~    ~  ~

    #### near bank #########
    """
}

test "each spot shows what's there" (seed: u16, moves: u8) {
  game = random_game(seed, moves % 14)

  // Later entries are drawn over earlier ones.
  var marks = Map<Spot, Text>()
  for index, home in game.homes {
    if not game.counted.has(Crocodile(index)) { marks[home] = "..{"abcdef"[index..index + 1]}.." }
  }

  for index, spot in game.river.spots { marks[spot] = "-=={"ABCDEF"[index..index + 1]}=<" }
  for index, crocodile in game.counted { marks[game.river.spots[crocodile]] = "( {index + 1} )" }
  if game.counted.last() is some(last) and not game.has_crossed {
    marks[game.river.spots[last]] = "*DEER*"
  }

  lines = draw(game).lines().map(line => line.pad_end(32))
  for row in 0..3 {
    for column in 0..4 {
      drawn = lines[6 - 2 * row][8 * column..8 * column + 8]
      expect drawn.trim() == (marks.get(Spot { row, column }) else "~  ~")
    }
  }

  expect draw(game).count("*DEER*") == 1
}
