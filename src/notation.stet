// What players type: a letter for each crocodile, and a line for each command.
import ./game { Move }
import ./river { Crocodile, Direction }

pub type Command = play(Move) | hint | routes | look | help | quit | undo | retry

pub fn letter(crocodile: Crocodile) -> Text { "{Char('A' + u8(crocodile))}" }

pub fn letters(crocodiles: [Crocodile]) -> Text {
  crocodiles.map(crocodile => letter(crocodile)).join(" ")
}

// Returns what to type to make this move.
pub fn spell(move: Move) -> Text {
  match move {
    :hop(crocodile) => "hop {letter(crocodile)}"
    :hop_ashore => "bank"
    :order(crocodile) => "order {letter(crocodile)}"
    :shift(crocodile, direction) => "shift {letter(crocodile)} {direction.name}"
    :wait => "wait"
  }
}

// Case and extra spaces don't matter, and an empty line asks for the river again.
pub fn parse_command(line: Str) -> Command? {
  lower = line.lower_ascii()
  match lower.words().list() {
    [] | ["look"] => :look
    ["hint"] => :hint
    ["routes"] => :routes
    ["help" | "?"] => :help
    ["quit"] => :quit
    ["undo"] => :undo
    ["retry"] => :retry
    ["wait"] => :play(:wait)
    ["bank"] | ["hop", "bank"] => :play(:hop_ashore)
    ["hop", name] | [name] => :play(:hop(try parse_crocodile(name)))
    ["order", name] => :play(:order(try parse_crocodile(name)))
    ["shift", name, way] | [name, way] =>
      :play(:shift(try parse_crocodile(name), try parse_direction(way)))
    else => none
  }
}

fn parse_crocodile(word: Str) -> Crocodile? {
  [name] = word.bytes else return none
  Crocodile.of(Int(name) - Int('a'))
}

fn parse_direction(word: Str) -> Direction? {
  Direction.all.first_where(direction => direction.name.starts_with(word))
}
