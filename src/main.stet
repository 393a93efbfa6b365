// Leave Me and My Cloud: a sulker, his raincloud and two friends with a hug to deliver.
must not panic

import cli
import io
import ./conversation { converse }
import ./level { Level }
import ./puzzle { Puzzle }
import ./rules { Side }
import ./session { Session }

// A park that's picked at random has a short number, which is easy to pass on.
const random_park_count = 10_000

// Leave Me and My Cloud: dodge a hug, or deliver one. Type help in the game for the rules.
data Options {
  side: Side = :sulker,      // the side that you play
  park: u64?,                // the park's number, or else a random one
  level: Level = :practice,  // how hard it is to win; practice has no sunset
}

Options is cli.Cli { side as "--side", park as "--park N", level as "--level" }

fn main() -> u8 {
  options = cli.read<Options>("cloud") catch e { return cli.report(e) }
  seed = options.park else random_park_number()
  session = Session(Puzzle(seed), options.side, options.level)
  converse(session) catch e { return io.report(1, "cloud: {e}") }
  0
}

fn random_park_number() -> u64 {
  claim result < 10_000

  u64(Random.below(random_park_count))
}
