// Draws the park in plain text, three characters to a square.
import ./park { Park, Square, height, width }
import ./rules { Position }

const legend: List<Text> = [
  " S   the sulker",
  "A B  Abe and Bea",
  "(~)  the cloud",
  " :   where it goes next",
  "###  a tree",
]

pub fn draw(park: Park, position: Position) -> Text {
  fence = "+{"---".repeat(width)}+"
  var lines: List<Text> = [fence]
  for row in 0..height {
    squares = List.filled_by(width, column => draw_square(park, position, Square(column, row)))
    lines.push("|{squares.join("")}|  {legend[row]}")
  }

  lines.push(fence)
  lines.join("\n")
}

fn draw_square(park: Park, position: Position, square: Square) -> Text {
  if not park.is_grass(square) { return "###" }
  person = letter_at(position, square)
  if square == position.cloud { return "({person else "~"})" }
  ground = if square == position.footprint { ":" } else { "." }
  " {person else ground} "
}

fn letter_at(position: Position, square: Square) -> Str? {
  if square == position.sulker {
    return if position.is_hug() { "@" } else { "S" }
  }

  if square == position.abe { return "A" }
  if square == position.bea { return "B" }
  none
}
