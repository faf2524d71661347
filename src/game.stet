// The rules of the duel. Every move by a person or by the computer goes through `Game.play`.
import ./river { Crocodile, Direction, River, Spot, count_is_honest, max_crocodiles }
import ./routes { Route, all_routes, find_route }
import ./rules {
  has_no_repeats, is_complete_route, is_legal, is_one_space, is_walk, moves_left, next_turn,
  survives,
}

pub type Player = deer | crocodiles

pub type Move = hop(Crocodile) | hop_ashore | order(Crocodile) | shift(Crocodile, Direction) | wait

pub fn Move.player(self) -> Player {
  match self {
    :hop(_) | :hop_ashore | :order(_) => :deer
    :shift(_, _) | :wait => :crocodiles
  }
}

pub type Refusal =
  | game_over
  | out_of_turn
  | no_such_crocodile
  | already_counted
  | too_far
  | some_uncounted
  | no_orders
  | in_line
  | no_patience
  | already_shifted
  | watched
  | no_room

pub type Game {
  pub readonly river: River,
  pub readonly homes: List<Spot>,  // Each crocodile's place in line, which is where it began.
  // The deer stands on the last, until she has crossed.
  pub readonly counted: List<Crocodile> = [],
  pub readonly shifted: List<Crocodile> = [],
  pub readonly patience: Size,
  pub readonly orders: Size,
  pub readonly turn: Player = :deer,
  pub readonly has_crossed: Bool = false,
}
  claim @homes.size == @river.spots.size
  claim is_walk(@river, @counted)
  // No crocodile is counted twice.
  claim has_no_repeats(@counted)
  claim if @has_crossed { is_complete_route(@river, @counted) }
  // No crocodile shifts twice, even after an order, or leaves its place except by that shift.
  claim has_no_repeats(@shifted) and @shifted.size <= max_crocodiles
  claim every crocodile in 0..@homes.size {
    @river.spots[crocodile] == @homes[crocodile]
      or @shifted.has(crocodile) and any way: Direction {
        is_one_space(@homes[crocodile], way, @river.spots[crocodile])
      }
  }

// This is the only way to begin a game. It returns none for a river with no complete route.
pub fn Game.start(river: River, patience: Size, orders: Size) -> Game? {
  claim if result is some(game) { game.counted.is_empty() and game.river == river }
  claim if result is some(game) { game.patience == patience and game.orders == orders }
  claim if result is some(game) {
    game.turn == :deer and game.homes == river.spots and game.shifted.is_empty()
  }

  claim if result is some(game) {
    any route: Route { is_complete_route(game.river, route) }
  }

  claim if result is none {
    every route: Route { not is_complete_route(river, route) }
  }

  _ = try find_route(river, [])
  Game { river, homes: river.spots, patience, orders }
}

pub fn Game.has_route(self) -> Bool {
  claim result == any route: Route { survives(@river, @counted, route) }

  find_route(@river, @counted) is not none
}

pub fn Game.routes(self) -> List<Route> {
  claim every route: Route { result.has(route) == survives(@river, @counted, route) }
  claim result.all_distinct(route => route)

  all_routes(@river, @counted)
}

pub fn Game.is_in_line(self, crocodile: Crocodile) -> Bool {
  @river.spots[crocodile] == @homes[crocodile]
}

// Returns the reason that a move isn't allowed, or none if it is.
pub fn Game.refusal(self, move: Move) -> Refusal? {
  if @has_crossed { return :game_over }
  if move.player() != @turn { return :out_of_turn }
  if move is :hop(crocodile) | :order(crocodile) | :shift(crocodile, _) {
    if crocodile >= @river.crocodile_count() { return :no_such_crocodile }
    if @counted.has(crocodile) { return :already_counted }
  }

  match move {
    :hop(crocodile) => if @river.is_in_reach(@counted, crocodile) { none } else { :too_far }
    :hop_ashore => @landing_refusal()
    :order(crocodile) => @order_refusal(crocodile)
    :shift(crocodile, direction) => @shift_refusal(crocodile, direction)
    :wait => none
  }
}

fn Game.landing_refusal(self) -> Refusal? {
  if @counted.size < @river.crocodile_count() { return :some_uncounted }
  if @river.is_bank_in_reach(@counted) { none } else { :too_far }
}

fn Game.order_refusal(self, crocodile: Crocodile) -> Refusal? {
  if @orders == 0 { return :no_orders }
  if @is_in_line(crocodile) { return :in_line }
  if @river.is_open_water(@homes[crocodile]) { none } else { :no_room }
}

fn Game.shift_refusal(self, crocodile: Crocodile, direction: Direction) -> Refusal? {
  if @patience == 0 { return :no_patience }
  if @shifted.has(crocodile) { return :already_shifted }

  // If they could dodge from under her feet, she'd lose most rivers however well she played.
  if @river.is_in_reach(@counted, crocodile) { return :watched }
  to = @river.beside(@river.spots[crocodile], direction) else return :no_room
  if @river.is_open_water(to) { none } else { :no_room }
}

pub fn Game.allows(self, move: Move) -> Bool { @refusal(move) is none }

pub fn Game.play(edit self, move: Move) {
  require @allows(move)
  claim @counted == if move is :hop(crocodile) { old @counted + [crocodile] } else { old @counted }
  claim @has_crossed == (move is :hop_ashore)
  claim @patience == old @patience - (if move is :shift(_, _) { 1 } else { 0 })
  claim @orders == old @orders - (if move is :order(_) { 1 } else { 0 })
  claim @shifted
    == if move is :shift(crocodile, _) { old @shifted + [crocodile] } else { old @shifted }

  claim @turn == next_turn(move)
  claim @homes == old @homes
  claim @river.rows == (old @river).rows and @river.columns == (old @river).columns

  // A shift or an order moves the crocodile that it names, and no other.
  claim if move is :hop(_) | :hop_ashore | :wait { @river == old @river }
  claim if move is :shift(crocodile, direction) {
    to = @river.spots[crocodile]
    is_one_space((old @river).spots[crocodile], direction, to)
      and @river.spots == (old @river).spots.with_item_at(crocodile, to)
  }

  claim if move is :order(crocodile) {
    @river.spots == (old @river).spots.with_item_at(crocodile, @homes[crocodile])
  }

  // A counted crocodile never moves.
  claim every crocodile in old @counted { @river.spots[crocodile] == (old @river).spots[crocodile] }

  match move {
    :hop(crocodile) => {
      @counted.push(crocodile)
      proof count_is_honest(@counted, @river.spots.size)
      @turn = :crocodiles
    }
    :hop_ashore => @has_crossed = true
    :order(crocodile) => {
      @river.move(crocodile, @homes[crocodile])
      @orders -= 1
    }
    :shift(crocodile, direction) => {
      to = @river.beside(@river.spots[crocodile], direction) else panic("the shift was allowed")
      @river.move(crocodile, to)
      @shifted.push(crocodile)
      proof count_is_honest(@shifted, max_crocodiles)
      @patience -= 1
      @turn = :deer
    }
    :wait => @turn = :deer
  }
}

pub fn Game.after(self, move: Move) -> Game {
  require @allows(move)

  var next = copy self
  next.play(move)
  next
}

// Lists the allowed moves. Those that cost nothing come first.
pub fn Game.moves(self) -> List<Move> {
  claim every move in result { @allows(move) }
  claim every move: Move { result.has(move) == is_legal(self, move) }

  var moves: List<Move> = [:wait, :hop_ashore]
  for crocodile in 0..@river.crocodile_count() {
    invariant every move: Move {
      if move is :hop(done) and done < crocodile { moves.has(move) }
    }

    moves.push(:hop(crocodile))
  }

  for crocodile in 0..@river.crocodile_count() {
    invariant every move: Move {
      if move is :order(done) | :shift(done, _) and done < crocodile { moves.has(move) }
    }

    moves.push(:order(crocodile))
    for direction in Direction.all { moves.push(:shift(crocodile, direction)) }
  }

  moves.filter(move => @allows(move))
}

// The crocodiles can always wait, so only the deer can run out of moves.
pub fn Game.winner(self) -> Player? {
  // The deer wins only by reaching the far bank with every crocodile counted.
  claim (result == :deer) == @has_crossed
  claim if result == :deer {
    is_complete_route(@river, @counted)
      and every crocodile in 0..@river.spots.size { @counted.has(crocodile) }
  }

  // The game goes on for as long as there's a legal move, even if that's only an order.
  claim (result is none) == any move: Move { is_legal(self, move) }
  claim if result == :crocodiles { @turn == :deer }

  proof count_is_honest(@counted, @river.spots.size)
  if @has_crossed { :deer } else if @moves().is_empty() { :crocodiles } else { none }
}

// As a claim on `refusal`, this would hide its body, and `play` would have to repeat its checks.
pub proof fn only_illegal_moves_are_refused(game: Game, move: Move) {
  claim (game.refusal(move) is none) == is_legal(game, move)
}

pub proof fn every_game_ends(game: Game, move: Move) {
  require is_legal(game, move)
  claim 0 <= moves_left(game.after(move)) < moves_left(game)
}

// The crocodiles are never named the winners while a route survives.
pub proof fn no_defeat_with_a_route(game: Game, route: Route) {
  require survives(game.river, game.counted, route)
  claim game.winner() != :crocodiles

  if game.turn == :deer and not game.has_crossed { routes_can_be_followed(game, route) }
}

// The rules never stop the deer from following a route that the computer says has survived.
pub proof fn routes_can_be_followed(game: Game, route: Route) {
  require survives(game.river, game.counted, route), game.turn == :deer, not game.has_crossed
  claim if game.counted.size < route.size {
    game.allows(:hop(route[game.counted.size]))
  } else {
    game.allows(:hop_ashore)
  }
}
