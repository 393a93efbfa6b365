// Solves a park by working backward from every hug.
part proofs/solver

import ./graph
import ./park { Park, direction_between }
import ./rules { Move, Position, leads_to }

// Says whether the friends can force a hug within this many turns, whatever the sulker does. Both
// sides' turns count.
pub spec fn hug_within(park: Park, position: Position, turns: Int) -> Bool {
  decreases turns

  if turns < 0 { return false }
  if position.is_hug() { return true }
  if turns == 0 { return false }
  match position.turn {
    :friends => any next: Position {
      leads_to(park, position, next) and hug_within(park, next, turns - 1)
    }
    :sulker => every next: Position {
      if leads_to(park, position, next) { hug_within(park, next, turns - 1) }
    }
  }
}

// The friends can force a hug in this many turns, and the sulker can put it off until then.
pub spec fn hug_takes(park: Park, position: Position, turns: Int) -> Bool {
  hug_within(park, position, turns) and not hug_within(park, position, turns - 1)
}

pub type Solution { pub readonly park: Park, turns: Map<Position, Size> }
  claim every position: Position {
    if position.fits(@park) {
      @turns.get(position) is some(turns) and hug_takes(@park, position, turns)
    }
  }

// Returns none if there's a position from which the sulker can stay away forever, as there is when
// trees cut the park in two.
pub fn solve(park: Park) -> Solution? {
  claim terminates
  claim if result is some(solution) { solution.park == park }
  claim if result is none {
    any position: Position {
      position.fits(park) and every turns: Size { not hug_within(park, position, turns) }
    }
  }

  positions = graph.all_positions(park)
  var solved = Map<Position, Size>()

  // Each layer holds the positions that are exactly `turns` from a hug.
  var layer = Set.of(positions.filter(position => position.is_hug()))
  var turns: Size = 0
  while not layer.is_empty() {
    invariant is_layer(park, layer, turns)
    invariant is_solved_within(park, solved, turns - 1)
    invariant every position, count in solved { hug_takes(park, position, count) }
    decreases unsolved_count(positions, solved)

    spec before = solved
    for position in layer {
      invariant every other: Position {
        solved.get(other)
          == if layer.has(other) and not _rest.has(other) { turns } else { before.get(other) }
      }

      solved[position] = turns
    }

    proof more_time_never_hurts(park, turns - 1, turns)
    prove unsolved_count(positions, solved) < unsolved_count(positions, before) by {
      prove any position: Position { layer.has(position) }
      prove every position in layer {
        positions.has(position) and solved.has(position) and not before.has(position)
      }

      solving_leaves_fewer(positions, before, solved)
    }

    layer = one_turn_earlier(park, solved, layer, turns)
    turns += 1
  }

  proof nothing_follows_an_empty_layer(park, turns)
  if positions.any(position => not solved.has(position)) { return none }
  Solution { park, turns: solved }
}

// Returns the next layer: the positions that the last layer has just made into forced hugs.
fn one_turn_earlier(
  park: Park,
  solved: Map<Position, Size>,
  layer: Set<Position>,
  turns: Size,
) -> Set<Position> {
  proved require is_layer(park, layer, turns), is_solved_within(park, solved, turns)
  claim is_layer(park, result, turns + 1)

  proof layers_are_linked(park, turns)
  var found = Set<Position>()
  for position in layer {
    invariant every p in found { p.fits(park) and hug_takes(park, p, turns + 1) }
    invariant every p: Position {
      every next: Position {
        if layer.has(next)
            and not _rest.has(next)
            and p.fits(park)
            and leads_to(park, p, next)
            and hug_takes(park, p, turns + 1) {
          found.has(p)
        }
      }
    }

    spec before = found
    candidates = graph.predecessors(park, position)
    for at, earlier in candidates {
      invariant every p in found { p.fits(park) and hug_takes(park, p, turns + 1) }
      invariant every p in before { found.has(p) }
      invariant every p in candidates[..at] {
        if hug_takes(park, p, turns + 1) { found.has(p) }
      }

      if solved.has(earlier) { continue }

      // The friends need only one good move, but the sulker has to have run out of them.
      is_forced =
        earlier.turn == :friends or graph.successors(park, earlier).all(next => solved.has(next))
      proof turns_keep_fitting(park, earlier)
      prove is_forced == hug_within(park, earlier, turns + 1)
      if is_forced { found.add(earlier) }
    }
  }

  found
}

// Counts the turns to the hug if both sides play their best.
pub fn Solution.turns_left(self, position: Position) -> Size {
  proved require position.fits(@park)
  claim hug_takes(@park, position, result)

  @turns[position]
}

// Returns the quickest move for the friends, or the most stubborn one for the sulker. Ties go to
// the first that's listed, so the friends wait only when every step would be worse.
pub fn Solution.best_move(self, position: Position) -> Move {
  proved require position.fits(@park) and not position.is_hug()
  claim never panics
  claim position.attempt(@park, result) is :allowed(next)
    and hug_takes(@park, next, @turns_left(position) - 1)

  turns = @turns_left(position)
  proof layers_are_linked(@park, turns - 1)
  proof turns_keep_fitting(@park, position)
  moves = graph.moves_of(position.turn)
  for at, move in moves {
    invariant every tried in moves[..at] {
      not (position.attempt(@park, tried) is :allowed(next) and hug_takes(@park, next, turns - 1))
    }

    :allowed(next) = position.attempt(@park, move) else continue
    prove leads_to(@park, position, next)
    proof count_is_unique(@park, next, @turns_left(next), turns - 1)
    if @turns_left(next) == turns - 1 { return move }
  }

  panic("every count comes from some move")
}

// No move beats the best one: the sulker can't gain time, and the friends can't save any.
pub proof fn no_move_is_better(park: Park, from: Position, before: Int, to: Position, after: Int) {
  require from.fits(park), leads_to(park, from, to)
  require hug_takes(park, from, before), hug_takes(park, to, after)
  claim if from.turn == :sulker { after <= before - 1 } else { after >= before - 1 }

  if after > before - 1 { more_time_never_hurts(park, before - 1, after - 1) }
  if after < before - 1 { more_time_never_hurts(park, after, before - 2) }
}

pub proof fn count_is_unique(park: Park, position: Position, one: Int, other: Int) {
  claim if hug_takes(park, position, one) and hug_takes(park, position, other) { one == other }

  if one < other { more_time_never_hurts(park, one, other - 1) }
  if other < one { more_time_never_hurts(park, other, one - 1) }
}
