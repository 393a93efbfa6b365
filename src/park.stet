// A park is a small grid of grass and trees.
part proofs/park

import random

pub const width = 7
pub const height = 5
const tree_count = 7

type Column = u8 where it < width
type Row = u8 where it < height

// Columns count from the west, and rows from the north.
pub data Square { column: Column, row: Row }

pub table Direction | across: Int | down: Int {
  north             | 0           | -1
  east              | 1           | 0
  south             | 0           | 1
  west              | -1          | 0
}

pub fn Square.new(column: Int, row: Int) -> Square {
  require 0 <= column < width, 0 <= row < height

  Square { column: u8(column), row: u8(row) }
}

// What each direction means. It doesn't read the table above, so that it can check it.
pub spec fn is_one_step(from: Square, direction: Direction, to: Square) -> Bool {
  match direction {
    :north => to.column == from.column and to.row + 1 == from.row
    :south => to.column == from.column and to.row == from.row + 1
    :west => to.row == from.row and to.column + 1 == from.column
    :east => to.row == from.row and to.column == from.column + 1
  }
}

// Returns the next square in that direction, or none at the fence.
pub fn Square.toward(self, direction: Direction) -> Square? {
  claim every other: Square { (result == other) == is_one_step(self, direction, other) }

  column = Int(@column) + direction.across
  row = Int(@row) + direction.down
  if 0 <= column < width and 0 <= row < height { Square(column, row) } else { none }
}

// Counts the steps between two squares, as if there were no trees.
pub fn Square.distance_to(self, other: Square) -> Int {
  claim (result == 0) == (self == other)
  claim (result == 1) == is_one_step(self, direction_between(self, other), other)

  (Int(@column) - Int(other.column)).abs() + (Int(@row) - Int(other.row)).abs()
}

// Which way to step to reach a neighboring square.
pub spec fn direction_between(from: Square, to: Square) -> Direction {
  if to.row < from.row { return :north }
  if to.row > from.row { return :south }
  if to.column < from.column { :west } else { :east }
}

pub data Park { trees: [[Bool; width]; height] }

// Plants trees at random. No two share a side, so there are many ways around them. They may still
// cut off a part of the park.
pub fn Park.random(edit rng: random.Rng) -> Park {
  var park = Park { trees: [[false; width]; height] }
  for planted in 0..tree_count {
    invariant spare_clearings(park) >= tree_count - planted

    clearings = park.grass().filter(square => not park.is_beside_tree(square))

    // Stet promises that `below` gives the same numbers in later releases, but not that `choice`
    // does.
    square = clearings[rng.below(clearings.size)]
    park.trees[square.row][square.column] = true
  }

  park
}

pub fn Park.is_grass(self, square: Square) -> Bool { not @trees[square.row][square.column] }

pub fn Park.grass(self) -> List<Square> {
  claim every square: Square { result.has(square) == @is_grass(square) }

  var squares = List<Square>()
  for row in 0..height {
    for column in 0..width {
      if @is_grass(Square(column, row)) { squares.push(Square(column, row)) }
    }
  }

  squares
}

// Says whether there are at least three ways off a square.
pub fn Park.is_crossing(self, square: Square) -> Bool {
  Direction.all.count(direction => square.toward(direction) is some(next) and @is_grass(next)) >= 3
}

fn Park.is_beside_tree(self, square: Square) -> Bool {
  Direction.all.any(direction => square.toward(direction) is some(next) and not @is_grass(next))
}
