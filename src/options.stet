// What chooses a game: the command line, and the answer to the question about sides.
import cli
import ./computer { Temper }
import ./deal { Width }
import ./game { Player }

// What the people at the terminal play. The river is dealt so that the favorite can win.
pub table Seats | favorite: Player | computer: Player? {
  deer          | :deer            | :crocodiles
  crocodiles    | :crocodiles      | :deer
  both          | :deer            | none
}

// The first letter is enough.
pub fn parse_seats(word: Str) -> Seats? {
  if word.is_empty() { return none }
  if word == "crocs" { return :crocodiles }
  Seats.all.first_where(seats => seats.name.starts_with(word))
}

// A river duel. The mouse deer must step on every crocodile exactly once.
pub data Options {
  play: Seats?,             // your side, or both for two people
  computer: Temper = :sly,  // a gentle computer doesn't look ahead
  width: Width = :river,    // a creek has 7 crocodiles, a river 9 and a flood 12
  number: u32?,             // deal this numbered river, and not a random one
}

pub Options is cli.Cli {
  play as "--play", computer as "--computer", width as "--width", number as "--number N"
}

// The options that give the same river, side and opponent. A computer is sly without being told.
pub fn options_to_repeat(seats: Seats, temper: Temper, width: Width, number: u32) -> Text {
  options = "--play {seats.name} --width {width.name} --number {number}"
  has_gentle_computer = seats.computer is not none and temper == :gentle
  if has_gentle_computer { "{options} --computer gentle" } else { options }
}
