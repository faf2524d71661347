test "the options to repeat a game read back as its river, side and opponent" (number: u32) {
  (seats, temper, width) = (each(Seats.all), each(Temper.all), each(Width.all))
  line = options_to_repeat(seats, temper, width, number)
  again = cli.parse<Options>("crocodiles", line.words().list())
  expect again.play == seats and again.width == width and again.number == number
  expect seats == :both or again.computer == temper
}
