import ./helpers { park_of }

test "a path of three squares has 72 positions" {
  // That's 6 routes of two steps, times 6 places for the friends, times 2 turns.
  positions = all_positions(park_of(["..."]))
  expect positions.size == 72 and Set.of(positions).size == 72
}

test "walking backward finds exactly the turns that walking forward does" {
  garden = park_of(["....", ".#..", "...#"])
  var forward = Set<(Position, Position)>(), backward = Set<(Position, Position)>()
  for position in all_positions(garden) {
    for next in successors(garden, position) { forward.add((position, next)) }
    for earlier in predecessors(garden, position) { backward.add((earlier, position)) }
    expect successors(garden, position).is_empty() == position.is_hug()
  }

  expect forward == backward
}
