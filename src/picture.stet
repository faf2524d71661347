// Draws the river in plain lines, with the far bank at the top.
import ./game { Game }
import ./notation { letter }
import ./river { Crocodile, Spot }

const cell_width = 8
const deer = "*DEER*"

pub fn draw(game: Game) -> Text {
  var lines: List<Text> = [bank(game, "far bank", has_deer: game.has_crossed), ""]
  for row in reverse 0..game.river.rows {
    var line = ""
    for column in 0..game.river.columns { line.add(" {cell(game, Spot { row, column })} ") }
    lines.push(line.trim_end())
    lines.push("")
  }

  lines.push(bank(game, "near bank", has_deer: game.counted.is_empty()))
  lines.join("\n")
}

fn bank(game: Game, name: Str, has_deer: Bool) -> Text {
  label = if has_deer { " {name} {deer} " } else { " {name} " }
  "####{label}".pad_end(game.river.columns * cell_width, '#')
}

fn cell(game: Game, spot: Spot) -> Text {
  if game.river.spots.find(spot) is some(index) {
    crocodile = Crocodile(index)
    position = game.counted.find(crocodile) else return "-=={letter(crocodile)}=<"
    count = position + 1
    if count == game.counted.size and not game.has_crossed { return deer }
    return "( {count} )".pad_end(6)
  }

  // Marks where an order would send a crocodile that's out of line.
  if game.homes.find(spot) is some(owner) and not game.counted.has(Crocodile(owner)) {
    return " ..{letter(owner).lower_ascii()}.."
  }

  " ~  ~ "
}
