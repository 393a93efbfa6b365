// Turns a seed into a solved park, and a start that makes a good chase.
import random
import ./graph
import ./park { Park, Square }
import ./rules { Position, Side }
import ./solver { Solution, hug_within }

// The friends start at least this many steps from the sulker.
const head_start = 3

// This makes par at least ten moves.
const min_chase_turns = 20

pub type Puzzle {
  pub readonly seed: u64,
  pub readonly solution: Frozen<Solution>,  // It's large, so the games in a park share it.
  pub readonly start: Position,
}
  claim @start.fits(@solution.park) and not @start.is_hug()
  claim is_fair_start(@solution.park, @start)
  // Whoever goes first, the hug can't be forced in nine moves, which is 18 turns.
  claim every turn: Side {
    not hug_within(@solution.park, Position { ..@start, turn }, 18)
  }

// The sulker isn't under his cloud, the friends are three steps away or more, and everyone has
// three ways to go or more. This shares no function or constant with `is_open_start`, which it
// checks.
spec fn is_fair_start(park: Park, start: Position) -> Bool {
  start.cloud != start.sulker
    and steps_apart(start.sulker, start.abe) >= 3
    and steps_apart(start.sulker, start.bea) >= 3
    and ways_off(park, start.sulker) >= 3
    and ways_off(park, start.abe) >= 3
    and ways_off(park, start.bea) >= 3
}

spec fn steps_apart(one: Square, other: Square) -> Int {
  max(one.column, other.column)
    - min(one.column, other.column)
    + max(one.row, other.row)
    - min(one.row, other.row)
}

spec fn ways_off(park: Park, square: Square) -> Int {
  grass_at(park, square.column, square.row - 1)
    + grass_at(park, square.column, square.row + 1)
    + grass_at(park, square.column - 1, square.row)
    + grass_at(park, square.column + 1, square.row)
}

// Counts 1 for grass, and 0 for a tree or a place beyond the fence.
spec fn grass_at(park: Park, column: Int, row: Int) -> Int {
  if 0 <= column < 7 and 0 <= row < 5 and not park.trees[row][column] { 1 } else { 0 }
}

pub fn Puzzle.new(seed: u64) -> Puzzle {
  claim result.seed == seed

  var rng = random.new(seed)
  loop {
    solution = solver.solve(Park.random(edit rng)) else continue
    start = hardest_start(solution) else continue
    if chase_turns(solution, start) < min_chase_turns { continue }
    proof solver.more_time_never_hurts(solution.park, 18, chase_turns(solution, start) - 1)
    return Puzzle { seed, solution: Frozen.of(solution), start }
  }
}

// The parks form a ring, so park 0 follows the last.
pub fn Puzzle.next(self) -> Puzzle { Puzzle(@seed +% 1) }

// The longest chase of all tends to open with a dull walk across the park, so distance counts
// against a start.
fn hardest_start(solution: Solution) -> Position? {
  claim if result is some(start) { start.fits(solution.park) and not start.is_hug() }
  claim if result is some(start) { is_fair_start(solution.park, start) }

  starts = graph.all_positions(solution.park).filter(start => is_open_start(solution.park, start))
  starts.max_by(start => {
    chase_turns(solution, start)
      - start.sulker.distance_to(start.abe)
      - start.sulker.distance_to(start.bea)
  })
}

// Either side may go first, so a start is only as good as the shorter of its two chases.
fn chase_turns(solution: Solution, start: Position) -> Int {
  proved require start.fits(solution.park)
  claim every turn: Side {
    not hug_within(solution.park, Position { ..start, turn }, result - 1)
  } by {
    solver.more_time_never_hurts(
      solution.park,
      result - 1,
      solution.turns_left(Position { ..start, turn }) - 1,
    )
  }

  min(
    solution.turns_left(Position { ..start, turn: :sulker }),
    solution.turns_left(Position { ..start, turn: :friends }),
  )
}

// Everyone starts apart and at a crossing. Otherwise the hardest start has the friends at the far
// end of an alley, and the sulker has nothing to do until they come out.
fn is_open_start(park: Park, start: Position) -> Bool {
  claim result == (start.turn == :sulker and is_fair_start(park, start))

  start.turn == :sulker
    and start.cloud != start.sulker
    and start.sulker.distance_to(start.abe) >= head_start
    and start.sulker.distance_to(start.bea) >= head_start
    and [start.sulker, start.abe, start.bea].all(square => park.is_crossing(square))
}
