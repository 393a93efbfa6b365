// Turns a seed into a solved park, and a start that makes a good chase.
import random
import ./graph
import ./park { Park }
import ./rules { Position }
import ./solver { Solution }

// The friends start at least this many steps from the sulker.
const head_start = 3

// This makes par at least ten moves.
const min_chase_turns = 20

pub type Puzzle {
  pub readonly seed: u64,
  pub readonly solution: Solution,
  pub readonly start: Position,
}
  claim @start.fits(@solution.park) and not @start.is_hug()

pub fn Puzzle.new(seed: u64) -> Puzzle {
  claim result.seed == seed

  var rng = random.new(seed)
  loop {
    solution = solver.solve(Park.random(edit rng)) else continue
    start = hardest_start(solution) else continue
    if chase_turns(solution, start) < min_chase_turns { continue }
    return Puzzle { seed, solution, start }
  }
}

// The parks form a ring, so park 0 follows the last.
pub fn Puzzle.next(self) -> Puzzle { Puzzle(@seed +% 1) }

// The longest chase of all tends to open with a dull walk across the park, so distance counts
// against a start.
fn hardest_start(solution: Solution) -> Position? {
  claim if result is some(start) { start.fits(solution.park) and not start.is_hug() }

  starts = graph.all_positions(solution.park).filter(start => is_open_start(solution.park, start))
  starts.max_by(start => {
    chase_turns(solution, start)
      - start.sulker.distance_to(start.abe)
      - start.sulker.distance_to(start.bea)
  })
}

// Either side may go first, so a start is only as good as the shorter of its two chases.
fn chase_turns(solution: Solution, start: Position) -> Int {
  proved require start.fits(solution.park)

  min(
    solution.turns_left(Position { ..start, turn: :sulker }),
    solution.turns_left(Position { ..start, turn: :friends }),
  )
}

// Everyone starts apart and at a crossing. Otherwise the hardest start has the friends at the far
// end of an alley, and the sulker has nothing to do until they come out.
fn is_open_start(park: Park, start: Position) -> Bool {
  start.turn == :sulker
    and start.cloud != start.sulker
    and start.sulker.distance_to(start.abe) >= head_start
    and start.sulker.distance_to(start.bea) >= head_start
    and [start.sulker, start.abe, start.bea].all(square => park.is_crossing(square))
}
