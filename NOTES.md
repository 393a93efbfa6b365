# Notes

## Open questions about the spec
- **Can the sulker stand still?** Here he can't. After two moves the cloud would settle on him, and no hug could ever arrive.
- **Do both friends move at once?** Here one of them steps, or both wait. That's when the cloud matters: in trials it made a chase up to twice as long, and added only a move or two when both friends stepped.
- **Can the sulker be left alone for good?** Not here. In every park that was tried, unless trees cut it in two, two friends could force a hug from anywhere. So each side plays against par, which is how long the chase lasts if nobody slips.
- **Should the game stop as soon as it can't print?** Here, on a full disk, it reads on until `quit` or the end of the input, and only then reports the lost output. It could stop at the first answer that's lost.

## Rules that must always hold
1. The cloud is always exactly where the sulker stood two moves earlier.
2. A friend never walks under the cloud, and nobody walks through a tree or out of the park.
3. When the computer promises a hug within some number of moves, it delivers.
4. The computer sulker always holds out as long as possible.
5. The count of moves to the finish is exact, and a hint is never worse than another move.
6. The same seed always gives the same park, and a game that can be finished.
7. A mistyped or forbidden move costs me nothing.

## Other rules that a player would notice
- A park is 7 by 5 with seven trees. Its number is from 0 to 2^64 - 1, and `next` goes from the last to 0. A random one is below 10,000.
- Both sides get the same starting squares. The player always goes first, so their pars can differ.
- Every count is in the player's own moves.
- The cloud may drift over a friend, who may stay or leave. That's no shelter for the sulker: stepping onto a friend is a hug, even under the cloud.
- The friends can't share a square.
- The computer always makes the same move in the same position.
- Hints and undos are free, and friends who dawdle are never sent home.
- Case and extra spaces don't matter in a command. An empty line is `look`, and `h`, `u`, `q` and `?` are `hint`, `undo`, `quit` and `help`.
- `again`, `swap`, `next` and `park` start a new game, even in the same park, and `undo` can't bring the old one back. `next` and `park` keep your side.
- The program goes on after a hug, until `quit` or the end of the input. It then exits with 0. A bad option exits with 2, unreadable input with 1, lost output with 101, and a closed pipe with 141.
