import ./sketches { game_on, hop, shift }

test "shows counted backs, the deer, and the place of a crocodile that's out of line" {
  game = game_on(".DE .C. AB.", [hop("A"), shift("D", :left), hop("B")])
  expect draw(game) == """
    #### far bank ##########

     -==D=<   ..d..  -==E=<

      ~  ~   -==C=<   ~  ~

     ( 1 )   *DEER*   ~  ~

    #### near bank #########
    """
}

test "the deer starts on the near bank, and ends on the far one" {
  expect draw(game_on("A..")) == """
    #### far bank ##########

     -==A=<   ~  ~    ~  ~

    #### near bank *DEER* ##
    """
  expect draw(game_on("A..", [hop("A"), :wait, :hop_ashore])) == """
    #### far bank *DEER* ###

     ( 1 )    ~  ~    ~  ~

    #### near bank #########
    """
}
