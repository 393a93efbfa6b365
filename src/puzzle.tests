test "a seed gives a chase of at least ten moves for either side" {
  set_time_limit(120s)
  puzzle = Puzzle(each(u64(0), 2, 7, 17, u64.max_value()))
  expect is_open_start(puzzle.solution.park, puzzle.start)
  expect puzzle.solution.turns_left(puzzle.start) >= 20
  expect puzzle.solution.turns_left(Position { ..puzzle.start, turn: :friends }) >= 20
}

test "a park that's cut in two is replaced" {
  set_time_limit(120s)
  var rng = random.new(1)
  first = Park.random(edit rng)
  expect solver.solve(first) is none
  expect Puzzle(1).solution.park != first
}
