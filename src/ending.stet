// Looks back over a game: how many routes survived each move, and where the last one was lost.
import ./game { Game }
import ./history { History }
import ./lookahead { has_hope }
import ./notation { spell }
import ./picture
import ./story
import ./strategy { best_move }

const longest_bar = 30

pub fn look_back(history: History) -> Text {
  fatal = history.fatal_move()
  var text = "Complete routes after each move:\n{chart(history, fatal)}"
  if fatal is some(index) {
    text.add("\n\n{describe_loss(history, index)}")
  } else if not history.now().has_crossed {
    text.add("\n\n{story.list_routes(history.now())}")
  }

  text
}

fn chart(history: History, fatal: Size?) -> Text {
  counts = history.positions.map(position => position.routes().size)
  most = counts.max() else panic("a history has a first position")

  var lines: List<Text> = [chart_line("start", counts[0], most)]
  for index, move in history.moves {
    if move is :wait { continue }
    line = chart_line(spell(move), counts[index + 1], most)
    lines.push(if fatal == index { "{line}  <-- the last route was lost here" } else { line })
  }

  lines.join("\n")
}

fn chart_line(label: Str, routes: Size, most: Size) -> Text {
  length = if most <= longest_bar { routes } else { (routes * longest_bar).ceil_div(most) }
  line = "  {label.pad_end(13)} {"{routes}".pad_start(4)} {"=".repeat(length)}"
  line.trim_end()
}

fn describe_loss(history: History, index: Size) -> Text {
  before = history.positions[index]
  move = history.moves[index]
  who = if move.player() == :deer { "the deer" } else { "the crocodiles" }
  route = before.routes().first() else panic("there was a route before the fatal move")

  """
    The last route was lost here, when {who} chose "{spell(move)}":

    {picture.draw(before)}

    Until then, she could have gone: {story.rest_of(route, before)}
    """
    + missed_rescue(history.positions[index + 1..])
}

// She can only give orders on her turn, so the way back may not open until a later position.
fn missed_rescue(later: [Game]) -> Text {
  chance = later.first_where(position => has_hope(position)) else return ""
  rescue = best_move(chance) else panic("a deer with hope has a best move")
  "\nEven after that, there was a way back, beginning with \"{spell(rescue)}\"."
}
