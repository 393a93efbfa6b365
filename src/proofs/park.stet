// Why there's always room for another tree.
part of park

// These seven squares are at least three steps apart, so a tree rules out at most one of them.
spec fn spare_clearings(park: Park) -> Int {
  clearing_at(park, Square(0, 0))
    + clearing_at(park, Square(5, 0))
    + clearing_at(park, Square(3, 1))
    + clearing_at(park, Square(1, 2))
    + clearing_at(park, Square(6, 2))
    + clearing_at(park, Square(4, 3))
    + clearing_at(park, Square(2, 4))
}

spec fn clearing_at(park: Park, square: Square) -> Int {
  if park.is_grass(square) and not park.is_beside_tree(square) { 1 } else { 0 }
}
