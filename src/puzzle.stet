// Turns a seed into a solved park, and a start that makes a good chase.
import random
import ./graph
import ./park { Park }
import ./rules { Position }
import ./solver { Solution }

// The friends start at least this many steps from the sulker.
const head_start = 3

pub type Puzzle {
  pub readonly seed: u64,
  pub readonly solution: Solution,
  pub readonly start: Position,
}
  claim @start.fits(@solution.park) and not @start.is_hug()

pub fn Puzzle.new(seed: u64) -> Puzzle {
  claim result.seed == seed

  var rng = random.new(seed)
  loop {
    solution = solver.solve(Park.random(edit rng)) else continue
    start = hardest_start(solution) else continue
    return Puzzle { seed, solution, start }
  }
}

// The longest chase of all tends to open with a dull walk across the park, so distance counts
// against a start.
fn hardest_start(solution: Solution) -> Position? {
  claim if result is some(start) { start.fits(solution.park) and not start.is_hug() }

  graph.all_positions(solution.park).filter(is_clear_start).max_by(start => {
    solution.turns_left(start)
      - start.sulker.distance_to(start.abe)
      - start.sulker.distance_to(start.bea)
  })
}

// Everything has a square of its own, so that a new player can see it all.
fn is_clear_start(position: Position) -> Bool {
  position.turn == :sulker
    and position.cloud != position.sulker
    and position.sulker.distance_to(position.abe) >= head_start
    and position.sulker.distance_to(position.bea) >= head_start
}
