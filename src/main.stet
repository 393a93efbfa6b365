// Leave Me and My Cloud: a sulker, his raincloud and two friends with a hug to deliver.
import cli
import random
import ./park { Park }

// Draws a park.
data Options {
  park: u64,  // the number of the park
}

Options is cli.Cli { park as "--park N" }

fn main() -> u8 {
  options = cli.read<Options>("cloud") catch e { return cli.report(e) }
  var rng = random.new(options.park)
  for row in Park.random(edit rng).trees {
    Console.print(row.map(is_tree => if is_tree { "#" } else { "." }).join(""))
  }

  0
}
