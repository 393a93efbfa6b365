// Why rewinding a turn finds exactly the positions that it could have been played from.
part of graph

proof fn way_back_is_real(park: Park, position: Position, back: Move, earlier: Position) {
  require position.fits(park), moves_of(position.turn.other()).has(back)
  require step_back(park, position, back) == earlier
  claim earlier.fits(park) and leads_to(park, earlier, position)

  // The move that leads here is the step from where that person was to where they are.
  forward: Move = match back {
    :step(person, _) =>
      :step(person, direction_between(earlier.square_of(person), position.square_of(person)))
    :wait => :wait
  }

  // The prover can find this move by itself, but naming it shows why the claim holds.
  prove earlier.attempt(park, forward) == :allowed(position)
}

spec fn way_back(position: Position, earlier: Position) -> Move {
  if earlier.turn == :sulker {
    return :step(:sulker, direction_between(position.cloud, earlier.cloud))
  }

  if earlier.abe != position.abe {
    return :step(:abe, direction_between(position.abe, earlier.abe))
  }

  if earlier.bea != position.bea {
    return :step(:bea, direction_between(position.bea, earlier.bea))
  }

  :wait
}

proof fn no_way_back_is_missed(park: Park, position: Position) {
  claim every earlier: Position {
    if earlier.fits(park) and leads_to(park, earlier, position) {
      moves_of(position.turn.other()).has(way_back(position, earlier))
        and step_back(park, position, way_back(position, earlier)) == earlier
    }
  }
}
