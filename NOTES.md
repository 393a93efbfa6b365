# Notes

## Open questions about the spec
None.

## Rules that must always hold
1. The cloud is always exactly where the sulker stood two moves earlier.
2. A friend never walks under the cloud, and nobody walks through a tree or out of the park.
3. When the computer promises a hug within some number of moves, it delivers.
4. The computer sulker always holds out as long as possible.
5. The count of moves to the finish is exact, and a hint is never worse than another move.
6. The same seed always gives the same park, and a game that can be finished.
7. A mistyped or forbidden move costs me nothing.
8. I can win every game with a sunset, retries included, on either side, without a lifeline. Played to its end, I win exactly when the slips that I haven't undone cost no more than the spare moves in all.
9. The computer never promises a hug that sunset could prevent, and no move is played after sunset.
10. I never get more lifelines in a game than its level gives.
11. A retried game goes on from exactly the position that I had before that move, cloud and all.
12. Retrying never changes my score, however I move between retries.
13. No shortening of a direction's name takes back a move or spends a lifeline.
14. While a retry is unfinished, I can still review and retry the game that it came from, exactly as when that game ended.

## Other rules that a player would notice
- A park is 7 by 5 with seven trees. Its number is from 0 to 2^64 - 1, and `next` goes from the last to 0. A random one is below 10,000.
- Both sides get the same starting squares. The player always goes first, so their pars can differ.
- Every count is in the player's own moves.
- The cloud may drift over a friend, who may stay or leave.
- The friends can't share a square.
- The computer always makes the same move in the same position.
- Only sunset saves the sulker: in every park, the friends can force a hug from anywhere.
- A refused move, hint or undo, or an undo with nothing to take back, counts for nothing. A repeated hint stays free after it, the game can still be perfect, and it doesn't make leaving the game a loss.
- A hint after an undo spends a lifeline, even in a position that had a hint before.
- A slip is a move that costs at least one move, and not just any that differs from the hint.
- A practice game is never lost, so its review marks no slip.
- `level` with no name, or with more than one, lists the levels as an unknown one does.
- `retry` takes one number, in digits alone. In an ordinary game that isn't over, that's the reason given for refusing it, whatever follows the word.
- A retried game stays a retry even at move 1, whether by `retry 1` or by undos.
- A retry remembers only the game that it came from, and not the one before that. A retry that's started during an unfinished one comes from the same finished game.
- Case and extra spaces don't matter in a command. An empty line is `look`, and `h`, `q` and `?` are `hint`, `quit` and `help`. `u`, `d`, `l` and `r` aren't commands.
- `again`, `swap`, `next`, `park`, `level` and `retry` start a new game, even in the same park or at the same level, and `undo` can't bring the old one back. `next` and `park` keep your side.
- The program goes on after a game ends, until `quit` or the end of the input. It then exits with 0. A bad option exits with 2, unreadable input with 1, lost output with 101, and a closed pipe with 141.
- Lost output may not be reported until `quit` or the end of the input.
