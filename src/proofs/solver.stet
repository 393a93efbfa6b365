// Why the layers that grow from the hugs give exact counts.
part of solver

spec fn is_layer(park: Park, layer: Set<Position>, turns: Int) -> Bool {
  every position: Position {
    layer.has(position) == (position.fits(park) and hug_takes(park, position, turns))
  }
}

spec fn is_solved_within(park: Park, solved: Map<Position, Size>, turns: Int) -> Bool {
  every position: Position {
    solved.has(position) == (position.fits(park) and hug_within(park, position, turns))
  }
}

proof fn turns_keep_fitting(park: Park, position: Position) {
  require position.fits(park)
  claim every next: Position {
    if leads_to(park, position, next) { next.fits(park) and not position.is_hug() }
  }
}

pub proof fn more_time_never_hurts(park: Park, fewer: Int, more: Int) {
  require fewer <= more
  decreases fewer
  claim every position: Position {
    if hug_within(park, position, fewer) { hug_within(park, position, more) }
  }

  if fewer > 0 { more_time_never_hurts(park, fewer - 1, more - 1) }
}

proof fn layers_are_linked(park: Park, turns: Int) {
  require turns >= 0
  claim every position: Position {
    if position.fits(park) and hug_takes(park, position, turns + 1) {
      any next: Position {
        leads_to(park, position, next) and next.fits(park) and hug_takes(park, next, turns)
      }
    }
  } by {
    sulker_can_double_back(park, position)
  }
}

proof fn sulker_can_double_back(park: Park, position: Position) {
  require position.fits(park), not position.is_hug()
  claim if position.turn == :sulker {
    any next: Position { leads_to(park, position, next) }
  }

  back = Position {
    ..position,
    sulker: position.footprint,
    footprint: position.sulker,
    cloud: position.footprint,
    turn: :friends,
  }

  if position.turn == :sulker {
    prove position.attempt(
      park,
      :step(:sulker, direction_between(position.sulker, position.footprint)),
    ) == :allowed(back)
  }
}

proof fn nothing_follows_an_empty_layer(park: Park, turns: Int) {
  require turns >= 0
  require every position: Position {
    not (position.fits(park) and hug_takes(park, position, turns))
  }

  claim every later: Size {
    every position: Position {
      if position.fits(park) and hug_within(park, position, later) {
        hug_within(park, position, turns - 1)
      }
    }
  } by {
    stays_empty(park, turns, later)
  }
}

proof fn stays_empty(park: Park, turns: Int, later: Int) {
  require turns >= 0
  require every position: Position {
    not (position.fits(park) and hug_takes(park, position, turns))
  }

  decreases later
  claim every position: Position {
    if position.fits(park) and hug_within(park, position, later) {
      hug_within(park, position, turns - 1)
    }
  }

  if later < turns { more_time_never_hurts(park, later, turns - 1) }
  if later > turns {
    stays_empty(park, turns, later - 1)
    layers_are_linked(park, later - 1)
    more_time_never_hurts(park, turns - 1, later - 2)
  }
}

spec fn unsolved_count(positions: [Position], solved: Map<Position, Size>) -> Int {
  positions.count(position => not solved.has(position))
}

// Each layer solves a position that wasn't solved before, so the layers run out.
proof fn solving_leaves_fewer(
  positions: [Position],
  before: Map<Position, Size>,
  after: Map<Position, Size>,
) {
  require every position in positions {
    if before.has(position) { after.has(position) }
  }

  decreases positions.size
  claim unsolved_count(positions, after) <= unsolved_count(positions, before)
  claim if any position in positions { after.has(position) and not before.has(position) } {
    unsolved_count(positions, after) < unsolved_count(positions, before)
  }

  if positions.size > 0 {
    solving_leaves_fewer(positions[..positions.size - 1], before, after)
  }
}
