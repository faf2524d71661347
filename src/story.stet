// The words of the game, from its opening to its last line. Only the drawing of the river and the
// ending's look back have their own, in picture.stet and ending.stet.
import ./deal { Width }
import ./duel { Retry }
import ./game { Game, Move, Player, Refusal }
import ./hints { Hint }
import ./notation { letter, letters, spell }
import ./routes { Route }

pub const opening = """
  COUNTING THE CROCODILES

  "The king is giving a feast," calls Kancil the mouse deer, "and I must count
  his guests. Line up!" The crocodiles line up. But they have their doubts.
  """

pub const rules = """
  THE DEER must step on every crocodile exactly once, and then hop to the far
  bank from the top row. She starts on the bottom row, and each hop goes to a
  back that touches hers, corners too. If she has no move left, she loses.
    c          hop onto crocodile C
    order c    send C back to its place in line (..c..), and then hop as usual
    bank       hop ashore, when all are counted

  THE CROCODILES may spend 1 patience after each hop, to shift one animal by one
  space. It must be uncounted and out of her reach, and can only shift once.
    c left     shift C left (or right, up, down)
    wait       save your patience

  Anyone can type: hint, routes, look, help, quit
    undo       take back the last move that was typed
    retry      go back to your last turn with a sure win
  """

pub const side_question = "Which side will you play: deer, crocodiles, or both (two people)?"
pub const not_understood = "I didn't understand that. Type help to see the rules."
pub const game_over_prompt = "Game over: undo, retry, quit"

const malay_numbers: List<Text> = [
  "Satu", "Dua", "Tiga", "Empat", "Lima", "Enam", "Tujuh", "Lapan", "Sembilan", "Sepuluh",
  "Sebelas", "Dua belas",
]

const warning = "That isn't a sure win. Type retry to go back to one."

const routes_listed = 5

pub fn introduce(start: Game, width: Width, number: u32, favorite: Player) -> Text {
  """
    This is {width.name} {number}, with {start.routes().size} complete routes.
    With the right moves, the {favorite.name} can win it.
    """
}

// Tells of a move that's about to be made in this game.
pub fn narrate(game: Game, move: Move) -> Text {
  match move {
    :hop(crocodile) => {
      count = game.counted.size + 1
      "Kancil hops onto {letter(crocodile)}. \"{malay_numbers[count - 1]}! That's {count}.\""
    }
    :hop_ashore => "Kancil springs onto the far bank. \"Thank you for the bridge!\""
    :order(crocodile) =>
      "\"Back in line, by order of the king!\" {letter(crocodile)} slinks back to its place."
    :shift(crocodile, direction) => "Splash! Crocodile {letter(crocodile)} shifts {direction.name}."
    :wait => "The crocodiles lie still."
  }
}

pub fn status(game: Game) -> Text {
  counted = "Counted: {game.counted.size} of {game.river.crocodile_count()}"
  "{counted}   Her orders: {game.orders}   Their patience: {game.patience}"
}

// Lists the allowed moves. A crocodile's shifts go together, as in "C up/left".
pub fn prompt(game: Game) -> Text {
  var text = if game.turn == :deer { "Deer's move:" } else { "Crocodiles' move:" }
  moves = game.moves()
  for i, move in moves {
    if i > 0
        and moves[i - 1] is :shift(previous, _)
        and move is :shift(crocodile, direction)
        and crocodile == previous {
      text.add("/{direction.name}")
    } else {
      spelling = spell(move)
      text.add("{if i > 0 { "," } else { "" }} {spelling.trim_prefix("shift ")}")
    }
  }

  text
}

pub table explain(refusal: Refusal) -> Str {
  :game_over         => "The game is over."
  :out_of_turn       => "That's a move for the other side."
  :no_such_crocodile => "No crocodile here has that letter."
  :already_counted   => "That crocodile has been counted already."
  :too_far           => "That's too far for one hop."
  :some_uncounted    => "Not yet! She has to count every crocodile first."
  :no_orders         => "She has no orders left."
  :in_line           => "That crocodile is in line already."
  :no_patience       => "The crocodiles have no patience left."
  :already_shifted   => "That crocodile has had its one shift."
  :watched           => "That crocodile is within her reach, and doesn't dare move."
  :no_room           => "There's no open water for it there."
}

pub fn tell_hint(hint: Hint) -> Text {
  moves = hint.moves
  last = moves.last() else return "No complete route is left, and no order can bring one back."
  others = moves[..moves.size - 1].map(move => spell(move)).join(", ")
  line = if others.is_empty() { "Hint: {spell(last)}" } else { "Hint: {others} or {spell(last)}" }
  if hint.has_warning { "{line}\n{warning}" } else { line }
}

fn back_before(move: Move) -> Text { "Back to before \"{spell(move)}\"." }

pub fn tell_undo(taken_back: Move?) -> Text {
  move = taken_back else return "There's no move to take back."
  back_before(move)
}

pub fn tell_retry(retry: Retry, side: Player) -> Text {
  match retry {
    :back_before(move) => "{back_before(move)} The {side.name} can win from here."
    :no_need => "No need: the {side.name} can still win from here."
    :no_sure_win => "The {side.name} had no sure win to go back to."
  }
}

// Lists the first few routes, without the hops that she has already made.
pub fn list_routes(game: Game) -> Text {
  routes = game.routes()
  if routes.is_empty() {
    return "No complete route survives as the crocodiles lie now."
  }

  words = if routes.size == 1 { "route survives" } else { "routes survive" }
  var text = "{routes.size} complete {words}:"
  for route in routes.first_items(routes_listed) { text.add("\n  {rest_of(route, game)}") }
  if routes.size > routes_listed { text.add("\n  and {routes.size - routes_listed} more") }
  text
}

pub fn rest_of(route: Route, game: Game) -> Text {
  "{letters(route[game.counted.size..])} bank".trim_start()
}

table verdict(winner: Player?) -> Str {
  some(:deer)       => "THE DEER WINS. Every crocodile was counted, and there never was a feast."
  some(:crocodiles) => "THE CROCODILES WIN. Kancil has nowhere to hop, and must swim for it."
  none              => "The count is called off."
}

pub fn tell_result(winner: Player?, second_chances: Size) -> Text {
  line = verdict(winner)
  if second_chances > 0 { "{line}\nSecond chances: {second_chances}" } else { line }
}

pub fn last_line(options: Str) -> Text { "For the same river again: {options}" }
