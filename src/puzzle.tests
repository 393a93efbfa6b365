// Counts steps from the squares' own numbers, so that it shares nothing with `is_open_start`.
fn gap(one: Square, other: Square) -> Int {
  (Int(one.column) - Int(other.column)).abs() + (Int(one.row) - Int(other.row)).abs()
}

test "a seed gives a fair start, and a chase of at least ten moves for either side" {
  set_time_limit(120s)
  puzzle = Puzzle(each(u64(0), 2, 7, 17, u64.max_value()))
  start = puzzle.start
  expect start.turn == :sulker and start.cloud != start.sulker
  expect gap(start.sulker, start.abe) >= 3 and gap(start.sulker, start.bea) >= 3
  for square in [start.sulker, start.abe, start.bea] {
    expect puzzle.solution.park.grass().count(next => gap(square, next) == 1) >= 3
  }

  expect puzzle.solution.turns_left(puzzle.start) >= 20
  expect puzzle.solution.turns_left(Position { ..puzzle.start, turn: :friends }) >= 20
}

test "a park that's cut in two is replaced" {
  set_time_limit(120s)
  var rng = random.new(1)
  first = Park.random(edit rng)
  expect solver.solve(first) is none
  expect Puzzle(1).solution.park != first
}

// These are the lowest numbers whose first park is just under the limit, and just on it.
test "a park whose chase is too short is replaced, and one that's just long enough is kept" {
  set_time_limit(120s)
  (seed, turns, is_kept) = each((u64(38_768), 19, false), (u64(16_145), 20, true))
  var rng = random.new(seed)
  first = solver.solve(Park.random(edit rng)) else panic("this park is in one piece")
  start = hardest_start(first) else panic("this park has a fair start")
  expect chase_turns(first, start) == turns
  expect (Puzzle(seed).solution.park == first.park) == is_kept
}
