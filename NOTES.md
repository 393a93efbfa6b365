# Notes

## Rules that must always hold
1. The cloud is always exactly where the sulker stood two moves earlier.
2. A friend never walks under the cloud, and nobody walks through a tree or out of the park.
3. When the computer promises a hug within some number of moves, it delivers, so it never promises one that sunset could prevent.
4. The computer sulker always holds out as long as possible.
5. The count of moves to the finish is exact, and a hint is never worse than another move.
6. The same seed always gives the same park, and a game that can be finished.
7. A mistyped or forbidden move costs me nothing. In particular, no shortening of a direction's name takes back a move or spends a lifeline.
8. I can win every game with a sunset, retries included, on either side, without a lifeline. Played to its end, I win exactly when the slips that I haven't undone cost no more than the spare moves in all.
9. No move is played after sunset.
10. I never get more lifelines in a game than its level gives.
11. A retried game goes on from exactly the position that I had before that move, cloud and all.
12. Retrying never changes my score, however I move between retries.
13. A retry remembers the finished game that it came from, and no earlier one. While the retry is unfinished, I can still review and retry that game exactly as when it ended, and a retry that I start then comes from that same game.

## Other rules that a player would notice
- A park is 7 by 5 with seven trees. Its number is from 0 to 2^64 - 1, and `next` goes from the last to 0.
- Every count is in the player's own moves, and the two sides' pars in a park can differ.
- The cloud may drift over a friend, who may stay or leave.
- The computer always makes the same move in the same position.
- Only sunset saves the sulker: in every park, the friends can force a hug from anywhere.
- A slip is a move that costs at least one move, and not just any that differs from the hint.
- A refused move, hint or undo, or an undo with nothing to take back, counts for nothing. A repeated hint stays free after it, the game can still be perfect, and it doesn't make leaving the game a loss.
- A hint after an undo spends a lifeline, even in a position that had a hint before.
- `again`, `swap`, `next`, `park`, `level` and `retry` start a new game, even in the same park or at the same level, and `undo` can't bring the old one back. `next` and `park` keep your side.
- A retried game stays a retry even at move 1, whether by `retry 1` or by undos.
- `retry` takes one number, in digits alone. In an ordinary game that isn't over, its refusal says that the game isn't over, whatever follows the word.
- `level` with no name, an unknown one or more than one lists the levels, and starts no game.
- Case and extra spaces don't matter in a command. An empty line is `look`, and `h`, `q` and `?` are `hint`, `quit` and `help`. `u`, `d`, `l` and `r` aren't commands.
- The program goes on after a game ends, until `quit` or the end of the input. It then exits with 0. A bad option exits with 2, unreadable input with 1, and a closed pipe with 141. Lost output exits with 101, though perhaps not until `quit` or the end of the input.
