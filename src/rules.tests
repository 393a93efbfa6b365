import ./helpers { heading_east, park_of }

fn lawn() -> Park {
  park_of([".......", "..#....", ".......", ".......", "......."])
}

fn Position.after(self, moves: [Move]) -> Position {
  var position = self
  for move in moves {
    :allowed(next) = position.attempt(lawn(), move) else panic("a move was refused")
    position = next
  }

  position
}

test "the cloud is where the sulker stood two moves earlier" (directions: List<Direction>) {
  var position = heading_east(Square(0, 4), Square(6, 4))
  var route: List<Square> = [Square(0, 0), Square(1, 0), Square(2, 0)]
  for direction in directions {
    :allowed(next) = position.attempt(lawn(), :step(:sulker, direction)) else continue
    route.push(next.sulker)
    position = if next.is_hug() { next } else { next.after([:wait]) }
    expect position.cloud == route[route.size - 3]
  }
}

test "doubling back shields the sulker" {
  position = heading_east(Square(1, 1), Square(6, 4)).after([:step(:sulker, :west)])
  expect position.cloud == position.sulker
  expect position.attempt(lawn(), :step(:abe, :north)) == :refused(:cloud)
}

test "doubling back traps the sulker if the friends close both ways out" {
  cornered = heading_east(Square(0, 2), Square(1, 2)).after([
    :step(:sulker, :west),
    :wait,
    :step(:sulker, :west),
    :step(:abe, :north),
    :step(:sulker, :east),
    :step(:bea, :north),
    :step(:sulker, :west),
    :step(:bea, :north),
  ])
  expect cornered.cloud == cornered.sulker and not cornered.is_hug()
  expect cornered.attempt(lawn(), :step(:sulker, each(:north, :west))) == :refused(:fence)
  expect cornered.after([:step(:sulker, each(:east, :south))]).is_hug()
}

test "a friend who steps onto the sulker hugs him, and that ends the chase" {
  hug = heading_east(Square(4, 0), Square(6, 4)).after([:step(:sulker, :east), :step(:abe, :west)])
  expect hug.is_hug()
  expect hug.attempt(lawn(), :step(:sulker, :east)) == :refused(:already_hugged)
}

test "a friend whom the cloud drifts over may stay or leave" {
  wet = heading_east(Square(1, 0), Square(6, 4)).after([:step(:sulker, :east)])
  expect wet.after([:wait]).abe == wet.cloud
  expect wet.after([:step(:abe, :east)]).abe == Square(2, 0)
}

test "a forbidden move is refused with its reason" {
  his_turn = heading_east(Square(0, 0), Square(0, 1))
  expect his_turn.attempt(lawn(), :wait) == :refused(:sulker_must_step)
  expect his_turn.attempt(lawn(), :step(:sulker, :north)) == :refused(:fence)
  expect his_turn.attempt(lawn(), :step(:sulker, :south)) == :refused(:tree)
  expect his_turn.attempt(lawn(), :step(:abe, :east)) == :refused(:wrong_side)

  their_turn = his_turn.after([:step(:sulker, :east)])
  expect their_turn.attempt(lawn(), :step(:abe, :east)) == :refused(:cloud)
  expect their_turn.attempt(lawn(), :step(:abe, :south)) == :refused(:other_friend)
  expect their_turn.attempt(lawn(), :step(:bea, :north)) == :refused(:other_friend)
  expect their_turn.attempt(lawn(), :step(:sulker, :east)) == :refused(:wrong_side)
}
