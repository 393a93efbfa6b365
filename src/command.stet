// Reads the lines that the player types.
import ./level { Level }
import ./park { Direction }
import ./rules { Move, Person }

pub type Command =
  | move(Move)
  | hint
  | undo
  | again
  | swap
  | next
  | park(u64)
  | level(Level)
  | list_levels
  | review
  | retry(Int?)  // This has none unless just one number was given.
  | score
  | look
  | help
  | quit

// Returns none if the line makes no sense. Case and extra spaces don't matter.
pub fn parse(line: Str) -> Command? {
  lower = line.lower_ascii()
  match lower.words().list() {
    [] | ["look"] => :look
    ["hint" | "h"] => :hint
    ["undo"] => :undo
    ["again"] => :again
    ["swap"] => :swap
    ["next"] => :next
    ["park", number] => :park(try number.to_u64())
    ["level", name] if Level.from_name(name) is some(level) => :level(level)
    ["level", ..] => :list_levels
    ["review"] => :review
    ["retry", number] => :retry(number.parse_digits(10))
    ["retry", ..] => :retry(none)
    ["score"] => :score
    ["help" | "?"] => :help
    ["quit" | "q"] => :quit
    ["wait"] => :move(:wait)
    [who, way] => :move(:step(try friend_named(who), try direction_named(way)))
    [word] => :move(try one_word_step(word))
    else => none
  }
}

// Returns a short line that makes this move.
pub fn spelling(move: Move) -> Text {
  :step(person, direction) = move else return "wait"
  way = direction.name.first_bytes(1)
  if person == :sulker { way } else { "{person.name.first_bytes(1)} {way}" }
}

// Reads a sulker's step, such as "n", or a friend's that's run together, such as "an".
fn one_word_step(word: Str) -> Move? {
  if direction_named(word) is some(direction) { return :step(:sulker, direction) }
  initial = word.first_bytes(1)
  :step(try friend_named(initial), try direction_named(word.trim_prefix(initial)))
}

table friend_named(word: Str) -> Person? {
  "a" or "abe" => :abe
  "b" or "bea" => :bea
  else         => none
}

table direction_named(word: Str) -> Direction? {
  "n" or "north" or "up"   => :north
  "e" or "east" or "right" => :east
  "s" or "south" or "down" => :south
  "w" or "west" or "left"  => :west
  else                     => none
}
