// How hard a game is. Practice has no sunset, and no limit on hints and undos.
pub table Level | spare_moves: u8? | lifelines: u8? {
  practice      | none             | none
  easy          | 4                | 5
  medium        | 2                | 2
  hard          | 0                | 0
}
