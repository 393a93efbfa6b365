// How hard a game is. Practice has no sunset, and no limit on hints and undos.
pub table Level | spare_moves: u8? | lifelines: u8? {
  practice      | none             | none
  easy          | 4                | 5
  medium        | 2                | 2
  hard          | 0                | 0
}

// These two don't read the table above, so that claims can check it.
pub spec fn spare_moves_at(level: Level) -> Int {
  if level == :easy { 4 } else if level == :medium { 2 } else { 0 }
}

pub spec fn lifelines_at(level: Level) -> Int {
  if level == :easy { 5 } else if level == :medium { 2 } else { 0 }
}
